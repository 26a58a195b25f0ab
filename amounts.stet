// The tiers of an amount off. A use saves either the amount or the price of its units, and it can
// take a vast number of tiers to say which for every use. So a tier may be rough, and take all of
// its uses to be of one kind. That can only overstate a saving, so no grouping is missed. A rough
// tier is split once the search has been misled by it.
//
// Most of the functions here only take `items` for their claims.

part of tiers

// About how many tiers a rough one is split into. Each round of splitting restarts the search.
const pieces_per_round = 16

// Of the two ways to count a saving, this chooses the one that can overstate it least.
fn is_nearer_amount(portions: [Portion], amount: Money) -> Bool {
  (least, most) = price_range(portions)
  amount - least <= most - amount
}

fn tier_for_amount(
  rule: Size,
  portions: [Portion],
  amount: Money,
  saves_amount: Bool,
  items: [Item],
) -> Tier {
  claim result.rule == rule and result.portions == portions
  claim every picks: List<Pick> {
    if are_filled(portions, picks, items) { result.covers(:amount_off(amount), picks, items) }
  }

  if saves_amount {
    Tier { rule, portions, base: amount }
  } else {
    Tier { rule, portions, percent: 100 }
  }
}

fn price_range(portions: [Portion]) -> (i128, i128) {
  least = portions.sum(portion => i128(portion.band.low) * portion.count)
  most = portions.sum(portion => i128(portion.band.high) * portion.count)
  (least, most)
}

fn is_rough(portions: [Portion], amount: Money) -> Bool {
  (least, most) = price_range(portions)
  least < amount < most
}

// Splits the rough tiers that a solution used. `uses` begins with the times that it used each tier.
pub fn finer_tiers(
  tiers: [Tier],
  uses: [Int],
  items: [Item],
  rules: [Rule],
  edit budget: Budget,
) -> List<Tier> {
  proved require are_tiers_for(tiers, items, rules)
  claim budget.left <= old budget.left
  claim if succeeds { are_tiers_for(result, items, rules) }

  var finer = List<Tier>()
  for at, tier in tiers {
    invariant every each in finer { each.is_of(rules) }
    invariant every done in 0..at {
      can_replace(finer, tiers[done], rules[tiers[done].rule], items)
    }

    pieces = tier.pieces(uses[at], rules[tier.rule], items, edit budget)
    finer.append(pieces)
  }

  finer
}

fn Tier.pieces(self, uses: Int, rule: Rule, items: [Item], edit budget: Budget) -> List<Tier> {
  claim budget.left <= old budget.left
  claim if succeeds {
    are_pieces_of(result, self) and can_replace(result, self, rule, items)
  }

  :amount_off(amount) = rule.offer() else return [self]
  if uses == 0 or not is_rough(@portions, amount) { return [self] }
  prices = prices_by_slot(rule.slots, items, edit budget)
  @split_into(pieces_per_round, amount, prices, items, edit budget)
}

fn Tier.split_into(
  self,
  pieces: Size,
  amount: Money,
  prices: [List<Money>],
  items: [Item],
  edit budget: Budget,
) -> List<Tier> {
  spec offer = Offer.amount_off(amount)

  decreases pieces
  claim budget.left <= old budget.left
  claim if succeeds { are_pieces_of(result, self) }
  claim if succeeds {
    every picks: List<Pick> {
      if @covers(offer, picks, items) and is_use_of(@portions, picks, prices, items) {
        any_covers(result, @rule, offer, picks, items)
      }
    }
  }

  if pieces <= 1 or not is_rough(@portions, amount) { return [self] }
  mixes = split_widest(@portions, prices, items, edit budget)
  var tiers = List<Tier>()
  for done, portions in mixes {
    invariant every picks: List<Pick> {
      every at in 0..done {
        if is_use_of(mixes[at], picks, prices, items) {
          any_covers(tiers, @rule, offer, picks, items)
        }
      }
    }

    // One that's still rough counts as its parent did, so splitting never overstates a use by more.
    saves_amount = if is_rough(portions, amount) {
      @percent == 0
    } else {
      is_nearer_amount(portions, amount)
    }

    tier = tier_for_amount(@rule, portions, amount, saves_amount, items)
    tiers.append(tier.split_into(pieces / mixes.size, amount, prices, items, edit budget))
  }

  tiers
}

// Halves the band that leaves most doubt about the price, and returns each way to share its units
// between the halves.
fn split_widest(
  portions: [Portion],
  prices: [List<Money>],
  items: [Item],
  edit budget: Budget,
) -> List<List<Portion>> {
  claim budget.left <= old budget.left
  claim if succeeds { result.size >= 2 }
  claim if succeeds {
    every mix in result { count_alike(mix, portions) }
  }

  claim if succeeds {
    every picks: List<Pick> {
      if is_use_of(portions, picks, prices, items) {
        any mix in result { are_filled(mix, picks, items) }
      }
    }
  }

  at = portions.find_max_by(each => i128(each.band.high - each.band.low) * each.count)
    else panic("a rough tier has a portion")
  widest = portions[at]
  budget.spend(2 * prices[widest.slot].size)
  (dear, cheap) = widest.band.halves(prices[widest.slot])

  // With a very large count, no budget is enough.
  steps = Int.of((i128(widest.count) + 1) * (portions.size + 1) * steps_to_build)
    else fail OutOfBudget { steps: Int.max_value() }
  budget.spend(steps)

  spec dear_half = Portion { ..widest, band: dear }
  var mixes = List<List<Portion>>()
  for dear_count in 0..widest.count + 1 {
    invariant every picks: List<Pick> {
      if is_use_of(portions, picks, prices, items)
          and dear_half.units_of(picks, items) < dear_count {
        any mix in mixes { are_filled(mix, picks, items) }
      }
    }

    halves = widest.shared_between(dear, cheap, dear_count, prices, items)
    mixes.push(replaced(portions, at, halves, items))
  }

  mixes
}

// The dearer half comes first. A band's ends are prices of its slot, so neither half is empty.
fn Band.halves(self, prices: [Money]) -> (Band, Band) {
  claim are_halves(result.0, result.1, self, prices)

  middle = @low + (@high - @low) / 2
  dear = Band { ..self, low: middle + 1 }.shrunk_to(prices) else panic("it ends at a price")
  cheap = Band { ..self, high: middle }.shrunk_to(prices) else panic("it starts at a price")
  (dear, cheap)
}

fn Portion.shared_between(
  self,
  dear: Band,
  cheap: Band,
  dear_count: Int,
  prices: [List<Money>],
  items: [Item],
) -> List<Portion> {
  proved require 0 <= dear_count <= @count,
    @slot < prices.size,
    are_halves(dear, cheap, @band, prices[@slot])
  claim count_alike(result, [self])
  claim every picks: List<Pick> {
    if are_listed(picks, prices, items)
        and @units_of(picks, items) == @count
        and Portion { ..self, band: dear }.units_of(picks, items) == dear_count {
      stand_in_for(result, self, picks, items)
    }
  }

  if dear_count == 0 { return [Portion { ..self, band: cheap }] }
  if dear_count == @count { return [Portion { ..self, band: dear }] }
  [
    Portion { ..self, count: dear_count, band: dear },
    Portion { ..self, count: @count - dear_count, band: cheap },
  ]
}

fn replaced(portions: [Portion], at: Size, halves: [Portion], items: [Item]) -> List<Portion> {
  proved require at < portions.size, count_alike(halves, [portions[at]])
  claim count_alike(result, portions)
  claim every picks: List<Pick> {
    if are_filled(portions, picks, items) and stand_in_for(halves, portions[at], picks, items) {
      are_filled(result, picks, items)
    }
  }

  portions[..at] + halves + portions[at + 1..]
}
