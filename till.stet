// What a grouping costs when it's rung up at a till. This is only for claims. It never reads what a
// bundle says that it saves, so a mistake in working out savings can't hide an overcharge.

import ./basket { Item, Offer, Rule, usual_price }
import ./grouping {
  Bundle, Pick, fills, is_allowed, lowest_price, none_saves_more, prices_repeat, saving_of,
  saving_on, times_used, units_bundled, units_picked, usual_price_of,
}

// The bundles' prices, plus the usual price of every unit that's left over.
pub spec fn till_total(items: [Item], rules: [Rule], bundles: [Bundle]) -> Int {
  bundles.sum(bundle => charge(bundle, items, rules)) + price_of_rest(items, bundles)
}

pub spec fn charge(bundle: Bundle, items: [Item], rules: [Rule]) -> Int {
  rule = rules.get(bundle.rule) else return 0
  charge_for_use(bundle.picks, items, rule.offer()) * bundle.times
}

pub spec fn charge_for_use(picks: [Pick], items: [Item], offer: Offer) -> Int {
  match offer {
    :price(price) => price
    :amount_off(amount) => max(usual_price_of(picks, 1, items) - amount, 0)
    :percent_off(percent) => picks.sum(pick => reduced(pick.price(items), percent) * pick.units)
    :percent_off_cheapest(percent) => {
      cheapest = lowest_price(picks, items)
      usual_price_of(picks, 1, items) - cheapest + reduced(cheapest, percent)
    }
  }
}

pub spec fn reduced(price: Int, percent: Int) -> Int { price - price * percent / 100 }

pub spec fn price_of_rest(items: [Item], bundles: [Bundle]) -> Int {
  item = items.last() else return 0
  last = items.size - 1
  price_of_rest(items[..last], bundles)
    + item.price * (item.quantity - units_bundled(bundles, last))
}

// A customer could ask for these bundles, whether or not they save anything.
pub spec fn can_be_bought(items: [Item], rules: [Rule], bundles: [Bundle]) -> Bool {
  (every at, item in items { units_bundled(bundles, at) <= item.quantity })
    and (every bundle in bundles {
      rules.get(bundle.rule) is some(rule) and fills(bundle.picks, items, rule.slots)
    })
    and every at, rule in rules {
      if rule.limit is some(limit) { times_used(bundles, at) <= limit }
    }
}

pub spec fn none_costs_less(items: [Item], rules: [Rule], total: Int) -> Bool {
  every other: List<Bundle> {
    if can_be_bought(items, rules, other) { total <= till_total(items, rules, other) }
  }
}

proof fn charge_is_usual_less_saving(bundle: Bundle, items: [Item], rules: [Rule]) {
  require bundle.rule < rules.size

  spec offer = rules[bundle.rule].offer()
  claim charge(bundle, items, rules)
    == usual_price_of(bundle.picks, bundle.times, items)
      - saving_on(bundle.picks, items, offer) * bundle.times

  prices_repeat(bundle.picks, bundle.times, items)
  prove charge_for_use(bundle.picks, items, offer)
    == usual_price_of(bundle.picks, 1, items) - saving_on(bundle.picks, items, offer)
}

pub proof fn savings_come_off_total(items: [Item], rules: [Rule], bundles: [Bundle]) {
  require is_allowed(items, rules, bundles)
  claim till_total(items, rules, bundles) == usual_price(items) - saving_of(bundles)

  prove every bundle in bundles {
    charge(bundle, items, rules)
      == usual_price_of(bundle.picks, bundle.times, items) - bundle.saving
  } by {
    charge_is_usual_less_saving(bundle, items, rules)
  }

  rest_is_what_is_not_bundled(items, bundles)
}

pub proof fn most_saved_is_least_paid(items: [Item], rules: [Rule], saving: Int) {
  require usual_price(items) <= Int.max_value(), none_saves_more(items, rules, saving)
  claim none_costs_less(items, rules, usual_price(items) - saving)

  prove every other: List<Bundle> {
    if can_be_bought(items, rules, other) {
      usual_price(items) - saving <= till_total(items, rules, other)
    }
  } by {
    rest_is_what_is_not_bundled(items, other)
    rest_is_not_negative(items, other)
    spec better = worthwhile(items, rules, other)
    prove is_allowed(items, rules, better)
    prove saving_of(better) <= saving
  }
}

// Those of the bundles that save something, with their savings worked out.
spec fn worthwhile(items: [Item], rules: [Rule], bundles: [Bundle]) -> List<Bundle> {
  require price_of_bundled(items, bundles) <= Int.max_value()
  require every bundle in bundles {
    rules.get(bundle.rule) is some(rule) and fills(bundle.picks, items, rule.slots)
  }

  claim result.size <= bundles.size and every bundle in result { bundle.is_complete(items, rules) }
  claim every at in 0..items.size { units_bundled(result, at) <= units_bundled(bundles, at) }
  claim every at in 0..rules.size { times_used(result, at) <= times_used(bundles, at) }
  claim saving_of(result)
    >= price_of_bundled(items, bundles) - bundles.sum(bundle => charge(bundle, items, rules))

  last = bundles.last() else return []
  usual = usual_price_of(last.picks, last.times, items)
  prove 0 <= usual <= price_of_bundled(items, bundles)
  earlier = worthwhile(items, rules, bundles[..bundles.size - 1])
  saving = usual - charge(last, items, rules)
  proof charge_is_usual_less_saving(last, items, rules)
  if saving > 0 { earlier + [Bundle { ..last, saving }] } else { earlier }
}

spec fn price_of_bundled(items: [Item], bundles: [Bundle]) -> Int {
  claim result >= 0

  bundles.sum(bundle => usual_price_of(bundle.picks, bundle.times, items))
}

proof fn rest_is_not_negative(items: [Item], bundles: [Bundle]) {
  require every at, item in items { units_bundled(bundles, at) <= item.quantity }
  claim price_of_rest(items, bundles) >= 0

  if items.size > 0 { rest_is_not_negative(items[..items.size - 1], bundles) }
}

proof fn rest_is_what_is_not_bundled(items: [Item], bundles: [Bundle]) {
  claim price_of_rest(items, bundles) == usual_price(items) - price_of_bundled(items, bundles)

  if items.size > 0 {
    rest_is_what_is_not_bundled(items[..items.size - 1], bundles)
    last_item_in_bundles(items, bundles)
  }
}

proof fn last_item_in_bundles(items: [Item], bundles: [Bundle]) {
  require items.size > 0

  spec last = items.size - 1
  claim price_of_bundled(items, bundles)
    == price_of_bundled(items[..last], bundles) + items[last].price * units_bundled(bundles, last)

  if bundles.last() is some(bundle) {
    last_item_in_bundles(items, bundles[..bundles.size - 1])
    last_item_in_picks(items, bundle.picks, bundle.times)
  }
}

proof fn last_item_in_picks(items: [Item], picks: [Pick], times: Int) {
  require items.size > 0

  spec last = items.size - 1
  claim usual_price_of(picks, times, items)
    == usual_price_of(picks, times, items[..last])
      + items[last].price * units_picked(picks, times, last)

  if picks.size > 0 { last_item_in_picks(items, picks[..picks.size - 1], times) }
}
