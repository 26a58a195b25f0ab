// Fills a use with units that cost about as much as an amount off, so that little of the amount is
// lost, and little of their price.

import ../basket { Slot }
import ../budget { Budget }
import ../grouping { Pick }
import ./supply { Supply }

// The picks for one use, and the most times that it should be made.
pub data Use { picks: List<Pick>, max_times: Int }

// The supply has to have just the units for `uses` more uses. The dearest unit is the hardest to
// place, so it's always taken, and the others start as the cheapest and are traded up.
pub fn use_near(
  amount: Int,
  uses: Int,
  slots: [Slot],
  edit supply: Supply,
  edit budget: Budget,
) -> Use {
  surplus = supply.worth - i128(amount) * uses
  first = pick_dearest(slots, edit supply, edit budget)
  cheap = pick_cheapest(slots, first, edit supply, edit budget)
  var short = amount - (cheap + [first]).sum(pick => supply.items[pick.item].price * pick.units)
  var picks = List<Pick>()
  for pick in reverse cheap {
    trade_up(pick, edit short, edit picks, edit supply, edit budget)
  }

  // To go over the amount costs nothing if the later uses can spare that much.
  var max_times = uses
  if short > 0
      and least_over(picks, short, edit supply, edit budget) is some(Trade { over, at, item })
      and over <= surplus {
    pick = picks.remove(at)
    supply.put_back(Pick { ..pick, units: 1 })
    if pick.units > 1 { picks.push(Pick { ..pick, units: pick.units - 1 }) }
    picks.push(supply.pick(item, pick.slot, 1))
    if over > 0 { max_times = Int(min(surplus / over, i128(uses))) }
  }

  Use { picks: picks + [first], max_times }
}

fn pick_dearest(slots: [Slot], edit supply: Supply, edit budget: Budget) -> Pick {
  var choice = List<(Size, Size)>()
  for slot in 0..slots.size {
    for item in supply.nearest(:at_most(Int.max_value()), slot, edit budget) {
      choice.push((item, slot))
    }
  }

  (item, slot) = choice.min() else panic("units are kept for every use")
  supply.pick(item, slot, 1)
}

fn pick_cheapest(
  slots: [Slot],
  first: Pick,
  edit supply: Supply,
  edit budget: Budget,
) -> List<Pick> {
  var picks = List<Pick>()
  for at, slot in slots {
    var missing = slot.count - Int(at == first.slot)
    while missing > 0 {
      item = supply.nearest(:at_least(0), at, edit budget).max()
        else panic("units are kept for every use")
      pick = supply.pick(item, at, missing)
      missing -= pick.units
      picks.push(pick)
    }
  }

  picks
}

// Trades a pick's units for the dearest that cost at most `short` more, and adds what's picked
// then.
fn trade_up(
  pick: Pick,
  edit short: Int,
  edit picks: List<Pick>,
  edit supply: Supply,
  edit budget: Budget,
) {
  price = supply.items[pick.item].price
  var missing: Int = pick.units
  supply.put_back(pick)
  while missing > 0 {
    item = supply.nearest(:at_most(price + max(short, 0)), pick.slot, edit budget).min()
      else panic("units are kept for every use")
    rise = supply.items[item].price - price
    traded =
      supply.pick(item, pick.slot, if rise > 0 { min(missing, short / rise) } else { missing })
    missing -= traded.units
    short -= rise * traded.units
    picks.push(traded)
  }
}

// Swapping one unit of the pick at position `at` for one of `item` takes a use this far `over` its
// amount.
data Trade { over: Int, at: Size, item: Size }

Trade is Ordered

// Finds the trade that makes up for what's short with least over.
fn least_over(picks: [Pick], short: Int, edit supply: Supply, edit budget: Budget) -> Trade? {
  var trades = List<Trade>()
  for at, pick in picks {
    wanted = supply.items[pick.item].price + short
    supply.put_back(Pick { ..pick, units: 1 })
    for item in supply.nearest(:at_least(wanted), pick.slot, edit budget) {
      trades.push(Trade { over: supply.items[item].price - wanted, at, item })
    }

    _ = supply.pick(pick.item, pick.slot, 1)
  }

  trades.min()
}
