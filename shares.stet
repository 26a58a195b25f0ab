// Divides the bundles' savings among the items that are in them.

import ./basket { Item, Money, Rule, usual_price }
import ./grouping {
  Bundle, Pick, is_allowed, saves_no_more_than_usual, units_bundled, units_picked, usual_price_of,
}

// One item's part of a quote, for all of its units together.
pub data Share { saving: Money, to_pay: Money }

type WholeUnits = Decimal(0)

// Returns a share for each item.
pub fn share_out(items: [Item], rules: [Rule], bundles: [Bundle]) -> List<Share> {
  proved require is_allowed(items, rules, bundles)
  claim result.sum(share => share.saving) == bundles.sum(bundle => bundle.saving)
  claim result.sum(share => share.to_pay)
    == usual_price(items) - bundles.sum(bundle => bundle.saving)
  claim is_share_for_each(result, items, bundles)
  claim is_in_proportion(result, items, bundles)

  var savings = List.filled(items.size, 0)
  for done, bundle in bundles {
    invariant savings.sum() == bundles[..done].sum(each => each.saving)
    invariant every at, item in items {
      0 <= savings[at] <= item.price * units_bundled(bundles[..done], at)
    }

    invariant every at in 0..items.size { is_fair(savings[at], bundles[..done], items, at) }

    proof saves_no_more_than_usual(bundle.picks, bundle.times, items, rules[bundle.rule].offer())
    add_saving(edit savings, bundle, items)
  }

  var shares = List<Share>()
  for at, item in items {
    shares.push(Share { saving: savings[at], to_pay: item.price * item.quantity - savings[at] })
  }

  shares
}

// What an item pays and what it saves make up its usual price, and only bundled units save
// anything.
pub spec fn is_share_for_each(shares: [Share], items: [Item], bundles: [Bundle]) -> Bool {
  shares.size == items.size and every at, item in items {
    shares[at].to_pay + shares[at].saving == item.price * item.quantity
      and shares[at].saving <= item.price * units_bundled(bundles, at)
  }
}

// Each item saves what its picks are due, with each of those rounded up or down to a whole unit.
pub spec fn is_in_proportion(shares: [Share], items: [Item], bundles: [Bundle]) -> Bool {
  every at, share in shares { is_fair(share.saving, bundles, items, at) }
}

pub spec fn is_fair(saving: Int, bundles: [Bundle], items: [Item], item: Int) -> Bool {
  bundles.sum(bundle => due(bundle.picks, bundle, items, item, :down))
    <= saving
    <= bundles.sum(bundle => due(bundle.picks, bundle, items, item, :up))
}

pub type Rounding = down | up

// What an item is due for these picks of a bundle. A pick is due the same fraction of the bundle's
// saving as it has of the bundle's usual price.
pub spec fn due(
  picks: [Pick],
  bundle: Bundle,
  items: [Item],
  item: Int,
  rounding: Rounding,
) -> Int {
  whole = usual_price_of(bundle.picks, bundle.times, items)
  price = items.get(item)?.price else 0
  picks.sum(pick => {
    if pick.item == item {
      fraction_of(bundle.saving, price * pick.units * bundle.times, whole, rounding)
    } else {
      0
    }
  })
}

pub spec fn fraction_of(amount: Int, part: Int, whole: Int, rounding: Rounding) -> Int {
  if whole <= 0 { return 0 }
  match rounding {
    :down => amount * part / whole
    :up => (amount * part + whole - 1) / whole
  }
}

// Splits a bundle's saving in proportion to its picks' usual prices. Identical bundles are split as
// one amount, since rounding each of them the same way would add up to a large error.
fn add_saving(edit savings: [Int], bundle: Bundle, items: [Item]) {
  require savings.size == items.size
  proved require 0 < bundle.saving <= usual_price_of(bundle.picks, bundle.times, items)
  claim savings.sum() == (old savings).sum() + bundle.saving
  claim every at, item in items {
    0
      <= savings[at] - (old savings)[at]
      <= item.price * units_picked(bundle.picks, bundle.times, at)
  }

  claim every at in 0..items.size {
    due(bundle.picks, bundle, items, at, :down)
      <= savings[at] - (old savings)[at]
      <= due(bundle.picks, bundle, items, at, :up)
  }

  parts = split(bundle.saving, bundle.usual_prices(items))
  for done, pick in bundle.picks {
    invariant every at, item in items {
      0
        <= savings[at] - (old savings)[at]
        <= item.price * units_picked(bundle.picks[..done], bundle.times, at)
    }

    invariant every at in 0..items.size {
      due(bundle.picks[..done], bundle, items, at, :down)
        <= savings[at] - (old savings)[at]
        <= due(bundle.picks[..done], bundle, items, at, :up)
    }

    savings[pick.item] += parts[done]
  }
}

fn split(saving: Money, prices: [Int]) -> List<Int> {
  proved require 0 < saving <= prices.sum(), prices.all(price => price >= 0)
  claim result.size == prices.size and result.sum() == saving
  claim every at, price in prices { 0 <= result[at] <= price }
  claim every at, price in prices {
    fraction_of(saving, price, prices.sum(), :down)
      <= result[at]
      <= fraction_of(saving, price, prices.sum(), :up)
  }

  parts = WholeUnits.units(saving).split_by_weights(prices) else panic("some price is over 0")
  parts.map(part => part.units)
}
