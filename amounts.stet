// The tiers of an amount off. A use saves either the amount or the price of its units, and it can
// take a vast number of tiers to say which for every use. So a tier may be rough, and take all of
// its uses to be of one kind. That can only overstate a saving, so no grouping is missed. A rough
// tier is split once the search has been misled by it.

part of tiers

// About how many tiers a rough one is split into. Each round of splitting restarts the search.
const pieces_per_round = 16

// Of the two ways to count a saving, this chooses the one that can overstate it least.
fn tier_for_amount(rule: Size, take portions: List<Portion>, amount: Money) -> Tier {
  (least, most) = price_range(portions)
  if amount - least <= most - amount {
    Tier { rule, portions, base: amount }
  } else {
    Tier { rule, portions, percent: 100 }
  }
}

fn price_range(portions: [Portion]) -> (i128, i128) {
  least = portions.sum(portion => i128(portion.band.low) * portion.count)
  most = portions.sum(portion => i128(portion.band.high) * portion.count)
  (least, most)
}

fn Tier.is_rough(self, amount: Money) -> Bool {
  (least, most) = price_range(@portions)
  least < amount < most
}

// Splits the rough tiers that a solution used. `uses` begins with the times that it used each tier.
pub fn finer_tiers(
  tiers: [Tier],
  uses: [Int],
  items: [Item],
  rules: [Rule],
  edit budget: Budget,
) -> List<Tier> {
  var finer = List<Tier>()
  for at, tier in tiers {
    rule = rules[tier.rule]
    if uses[at] > 0 and rule.offer() is :amount_off(amount) and tier.is_rough(amount) {
      prices = prices_by_slot(rule.slots, items, edit budget)
      finer.append(tier.split_into(pieces_per_round, amount, prices, edit budget))
    } else {
      finer.push(tier)
    }
  }

  finer
}

fn Tier.split_into(
  self,
  pieces: Size,
  amount: Money,
  prices: [List<Money>],
  edit budget: Budget,
) -> List<Tier> {
  if pieces <= 1 or not @is_rough(amount) { return [self] }
  mixes = split_widest(@portions, prices, edit budget)
  var tiers = List<Tier>()
  for portions in mixes {
    // One that's still rough counts as its parent did, so splitting never overstates a use by more.
    fresh = tier_for_amount(@rule, portions, amount)
    tier = if fresh.is_rough(amount) { Tier { ..self, portions } } else { fresh }
    tiers.append(tier.split_into(pieces / mixes.size, amount, prices, edit budget))
  }

  tiers
}

// Halves the band that leaves most doubt about the price, and returns each way to share its units
// between the halves. A band's ends are prices of its slot, so neither half is empty.
fn split_widest(
  portions: [Portion],
  prices: [List<Money>],
  edit budget: Budget,
) -> List<List<Portion>> {
  at = portions.find_max_by(each => i128(each.band.high - each.band.low) * each.count)
    else panic("a rough tier has a portion")
  Portion { slot, count, band } = portions[at]
  middle = band.low + (band.high - band.low) / 2
  budget.spend(2 * prices[slot].size)
  dear = Band { ..band, low: middle + 1 }.shrunk_to(prices[slot]) else panic("it ends at a price")
  cheap = Band { ..band, high: middle }.shrunk_to(prices[slot]) else panic("it starts at a price")

  // With a very large count, no budget is enough.
  steps = Int.of((i128(count) + 1) * (portions.size + 1) * steps_to_build) else fail OutOfBudget {}
  budget.spend(steps)
  var mixes = List<List<Portion>>()
  for dear_count in 0..count + 1 {
    var halves = List<Portion>()
    if dear_count > 0 { halves.push(Portion { slot, count: dear_count, band: dear }) }
    if dear_count < count {
      halves.push(Portion { slot, count: count - dear_count, band: cheap })
    }

    mixes.push(portions[..at] + halves + portions[at + 1..])
  }

  mixes
}
