// Divides the bundles' savings among the items that are in them.

import ./basket { Item, Money, Rule, usual_price }
import ./grouping { Bundle, is_allowed, units_bundled, units_picked, usual_price_of }

// One item's part of a quote, for all of its units together.
pub data Share { saving: Money, to_pay: Money }

type WholeUnits = Decimal(0)

// Returns a share for each item.
pub fn share_out(items: [Item], rules: [Rule], bundles: [Bundle]) -> List<Share> {
  proved require is_allowed(items, rules, bundles)
  claim result.sum(share => share.saving) == bundles.sum(bundle => bundle.saving)
  claim result.sum(share => share.to_pay)
    == usual_price(items) - bundles.sum(bundle => bundle.saving)
  claim is_share_for_each(result, items, bundles)

  var savings = List.filled(items.size, 0)
  for done, bundle in bundles {
    invariant savings.sum() == bundles[..done].sum(each => each.saving)
    invariant every at, item in items {
      0 <= savings[at] <= item.price * units_bundled(bundles[..done], at)
    }

    add_saving(edit savings, bundle, items)
  }

  var shares = List<Share>()
  for at, item in items {
    shares.push(Share { saving: savings[at], to_pay: item.price * item.quantity - savings[at] })
  }

  shares
}

// What an item pays and what it saves make up its usual price, and only bundled units save
// anything.
pub spec fn is_share_for_each(shares: [Share], items: [Item], bundles: [Bundle]) -> Bool {
  shares.size == items.size and every at, item in items {
    shares[at].to_pay + shares[at].saving == item.price * item.quantity
      and shares[at].saving <= item.price * units_bundled(bundles, at)
  }
}

// Splits a bundle's saving in proportion to its picks' usual prices. Identical bundles are split as
// one amount, since rounding each of them the same way would add up to a large error.
fn add_saving(edit savings: [Int], bundle: Bundle, items: [Item]) {
  require savings.size == items.size
  proved require 0 < bundle.saving <= usual_price_of(bundle.picks, bundle.times, items)
  claim savings.sum() == (old savings).sum() + bundle.saving
  claim every at, item in items {
    0
      <= savings[at] - (old savings)[at]
      <= item.price * units_picked(bundle.picks, bundle.times, at)
  }

  parts = split(bundle.saving, bundle.usual_prices(items))
  for done, pick in bundle.picks {
    invariant every at, item in items {
      0
        <= savings[at] - (old savings)[at]
        <= item.price * units_picked(bundle.picks[..done], bundle.times, at)
    }

    savings[pick.item] += parts[done]
  }
}

fn split(saving: Money, prices: [Int]) -> List<Int> {
  proved require 0 < saving <= prices.sum(), prices.all(price => price >= 0)
  claim result.size == prices.size and result.sum() == saving
  claim every at, price in prices { 0 <= result[at] <= price }

  parts = WholeUnits.units(saving).split_by_weights(prices) else panic("some price is over 0")
  parts.map(part => part.units)
}
