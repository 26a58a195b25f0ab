// Keeps the cheaper of two groupings.

import ./grouping { Bundle, saving_of }

// Which of two groupings to keep if they save the same. Either gives the same total, and no rule
// asks for one of them. But they can differ in their bundles and shares, so changing the choice at
// any call would change quotes that callers get today.
pub type Tie = keep_old | take_new

// Returns what the new grouping saves, whether or not it's kept.
pub fn keep_cheaper(edit kept: List<Bundle>, take found: List<Bundle>, on_tie: Tie) -> Int {
  claim kept == old kept or kept == old found
  claim result == saving_of(old found) and saving_of(kept) == max(result, saving_of(old kept))

  saving = found.sum(bundle => bundle.saving)
  to_beat = kept.sum(bundle => bundle.saving)
  if saving > to_beat or (saving == to_beat and on_tie is :take_new) { kept = found }
  saving
}
