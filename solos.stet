// Lets each rule have first choice of a contest's units. The greedy answer can be far worse than
// that, and the search of a few rules together can be far longer than that of any one. So without
// this, adding an offer could raise the total by a lot.

import ./budget { Budget, steps_per_pick, steps_to_read }
import ./contests { Contest }
import ./greedy
import ./grouping { Bundle, is_allowed, listed_once, passes_check, pick_count }
import ./solo/alone

// The work grows with the rules times the lines, so a larger contest is left to the search.
const max_rules = 8
const max_slots_in_contest = 256
const max_rules_by_lines = 5000

// Even the smallest contest takes the work of a few lines, so each counts as having this many more.
const padding_lines = 20

// What a rule may take for each line and slot, and what all of a contest's rules may take. A rule
// gets no more alone than it does among four, so that it finds the same.
const steps_per_choice = 10_000
const max_steps = 72_000_000

// With only fixed prices, the search is quick on this many different lists of categories.
const few_kinds = 200

pub fn are_worth_trying(contest: Contest) -> Bool {
  if contest.rules.size > max_rules
      or contest.rules.sum(rule => rule.slots.size) > max_slots_in_contest
      or contest.rules.size * padded_line_count(contest) > max_rules_by_lines {
    return false
  }

  contest.rules.any(rule => rule.offer() is not :price(_))
    or Set.of(contest.items.map(item => item.categories)).size > few_kinds
}

fn padded_line_count(contest: Contest) -> Int { padding_lines + contest.items.size }

// The rule saves as much as it can be seen to, and the others have what it leaves. Only the check
// at the end is proved, and a grouping that it turned down would just be lost.
pub fn led_by(contest: Contest, leader: Size, edit budget: Budget) -> List<Bundle> {
  claim budget.left <= old budget.left
  claim if succeeds { is_allowed(contest.items, contest.rules, result) }
  claim if succeeds { pick_count(result) <= old budget.left - budget.left }

  found = proposal(contest, leader, edit budget)
  budget.spend(steps_per_pick * found.sum(bundle => bundle.picks.size))
  if passes_check(contest.items, contest.rules, found) { found } else { [] }
}

fn proposal(contest: Contest, leader: Size, edit budget: Budget) -> List<Bundle> {
  claim budget.left <= old budget.left

  budget.spend(4 * contest.items.sum(item => steps_to_read(item.categories)))
  var own = with_rules(contest, at => at == leader), first = List<Bundle>()
  choices = padded_line_count(contest) * contest.rules[leader].slots.size
  limit = min(steps_per_choice * choices, max_steps / max(contest.rules.size, 4))
  _ = budget.within(limit, (edit share) => {
    greedy.add_bundles(own, edit first, edit share)
    alone.improve(contest, leader, edit first, edit share)
  })

  var left = contest.items.map(item => Int(item.quantity))
  for bundle in first { bundle.take_from(edit left) }

  var others = with_rules(contest, at => at != leader), rest = List<Bundle>()
  for at, edit item in others.items { item.quantity = left[at] }

  greedy.add_bundles(others, edit rest, edit budget)
  listed_once(first + rest, contest.items, contest.rules)
}

// The other rules keep their places, but can't be used.
fn with_rules(contest: Contest, is_kept: fn(Size) -> Bool) -> Contest {
  var rules = copy contest.rules
  for at, edit rule in rules {
    if not is_kept(at) { rule.limit = 0 }
  }

  Contest { items: contest.items, rules }
}
