// What a bundle usually costs, and what its offer saves on that.

part of grouping

// Returns none if the rule saves nothing on these picks.
pub fn bundle_if_cheaper(
  items: [Item],
  rules: [Rule],
  rule: Size,
  times: Count,
  take picks: List<Pick>,
) -> Bundle? {
  spec total = saving_on(old picks, items, rules[rule].offer()) * times

  claim (result is none) == (total <= 0)
  claim if result is some(bundle) {
    bundle.rule == rule
      and bundle.times == times
      and bundle.picks == old picks
      and bundle.saving == total
  }

  saving = saving_for_use(picks, items, rules[rule].offer())
  if saving > 0 { Bundle { rule, times, picks, saving: saving * times } } else { none }
}

// What one use of an offer saves on these picks. With a fixed price, that may be less than nothing.
pub spec fn saving_on(picks: [Pick], items: [Item], offer: Offer) -> Int {
  match offer {
    :price(price) => usual_price_of(picks, 1, items) - price
    :amount_off(amount) => min(amount, usual_price_of(picks, 1, items))
    :percent_off(percent) => percent_of_each(picks, items, percent)
    :percent_off_cheapest(percent) => lowest_price(picks, items) * percent / 100
  }
}

pub spec fn percent_of_each(picks: [Pick], items: [Item], percent: Int) -> Int {
  picks.sum(pick => pick.price(items) * percent / 100 * pick.units)
}

// A rule with no slots has no picks, and saves nothing.
pub spec fn lowest_price(picks: [Pick], items: [Item]) -> Int {
  claim every pick in picks { result <= pick.price(items) }
  claim if picks.is_empty() {
    result == 0
  } else {
    any pick in picks { result == pick.price(items) }
  }

  last = picks.last() else return 0
  if picks.size == 1 { return last.price(items) }
  min(lowest_price(picks[..picks.size - 1], items), last.price(items))
}

// The usual price of one of its units.
pub spec fn Pick.price(self, items: [Item]) -> Int { items.get(@item)?.price else 0 }

fn saving_for_use(picks: [Pick], items: [Item], offer: Offer) -> Int {
  claim result == saving_on(picks, items, offer)

  usual = picks.sum(pick => items[pick.item].price * pick.units)
  match offer {
    :price(price) => usual - price
    :amount_off(amount) => min(amount, usual)
    :percent_off(percent) =>
      picks.sum(pick => percent_of(items[pick.item].price, percent) * pick.units)
    :percent_off_cheapest(percent) =>
      percent_of(picks.map(pick => items[pick.item].price).min() else 0, percent)
  }
}

pub spec fn usual_price_of(picks: [Pick], times: Int, items: [Item]) -> Int {
  claim if times >= 0 { result >= 0 }

  picks.sum(pick => (items.get(pick.item)?.price else 0) * pick.units * times)
}

// What each pick would cost with no bundles, over all the times that this one is used.
pub fn Bundle.usual_prices(self, items: [Item]) -> List<Int> {
  @picks.map(pick => items[pick.item].price * pick.units * @times)
}
