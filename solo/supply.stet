// The units that are left for one rule. It only lets a unit go in a slot if that leaves enough for
// the uses that it was told to keep units for.

import ../basket { Item }
import ../budget { Budget }
import ../grouping { Pick }
import ./fits { Fits, SlotSet, is_within, only }

// A shelf has the items that fit the same slots, dearest first.
pub type Supply {
  pub readonly items: [Item],
  pub readonly left: List<Int>,
  pub readonly worth: Int,
  fits: read Fits,
  shelves: Map<SlotSet, List<Size>>,
  spares: List<Int>,
}

// `spares` is from `Fits.spares`.
pub fn Supply.new(
  items: [Item],
  fits: Fits,
  take units: List<Int>,
  take spares: List<Int>,
  edit budget: Budget,
) -> Supply {
  budget.spend(10 * items.size)
  var shelves = Map<SlotSet, List<Size>>(), worth = 0
  for item, count in units {
    if count > 0 { shelves.get_or_insert(fits.by_item[item], []).push(item) }
    worth += items[item].price * count
  }

  Supply { items, left: units, worth, fits, shelves, spares }
}

// How many units that fit these slots could go in this one.
fn Supply.room_for(self, fitting: SlotSet, slot: Size) -> Int {
  var most = Int.max_value()
  for at, group in @fits.groups {
    if group.would_keep(fitting, slot) { most = min(most, @spares[at]) }
  }

  most
}

// Puts as many units in the slot as it can, up to `wanted`. The item has to be one that can go
// there.
pub fn Supply.pick(edit self, item: Size, slot: Size, wanted: Int) -> Pick {
  units = min(wanted, min(@left[item], @room_for(@fits.by_item[item], slot)))
  @move(item, slot, units)
  Pick { slot, item, units }
}

pub fn Supply.put_back(edit self, pick: Pick) { @move(pick.item, pick.slot, -pick.units) }

fn Supply.move(edit self, item: Size, slot: Size, units: Int) {
  @left[item] -= units
  @worth -= @items[item].price * units
  for at, group in @fits.groups {
    if group.would_keep(@fits.by_item[item], slot) { @spares[at] -= units }
  }
}

// The prices that an item is wanted at.
pub type Bound = at_most(Int) | at_least(Int)

// For each shelf that can go in the slot, its item that's nearest to the bound and within it. This
// is where a solo spends its time, and inlining it settles the kind of bound at each call.
pub inline fn Supply.nearest(self, bound: Bound, slot: Size, edit budget: Budget) -> List<Size> {
  var found = List<Size>()
  widest = @widest_fit(slot, edit budget)
  for fitting, shelf in @shelves {
    if not (is_within(only(slot), fitting) and is_within(fitting, widest)) { continue }
    budget.spend(steps_per_shelf)
    if @nearest_on(shelf, bound, edit budget) is some(item) { found.push(item) }
  }

  found
}

inline fn Supply.nearest_on(self, shelf: [Size], bound: Bound, edit budget: Budget) -> Size? {
  match bound {
    :at_most(price) => {
      within = shelf[shelf.partition_point(at => @items[at].price > price)..]
      within.first_where(item => @has_units(item, edit budget))
    }
    :at_least(price) => {
      within = shelf[..shelf.partition_point(at => @items[at].price >= price)]
      within.last_where(item => @has_units(item, edit budget))
    }
  }
}

fn Supply.has_units(self, item: Size, edit budget: Budget) -> Bool {
  budget.spend(1)
  @left[item] != 0
}

const steps_per_shelf = 16

// A unit that fits any slot but these has to be kept for the others, and can't go in this one.
fn Supply.widest_fit(self, slot: Size, edit budget: Budget) -> SlotSet {
  budget.spend(@spares.size + @shelves.size)
  var widest = SlotSet.max_value()
  for at, group in @fits.groups {
    if @spares[at] == 0 and is_within(only(slot), group.slots) { widest &= group.slots }
  }

  widest
}

pub fn Supply.slots_fitted(self, item: Size) -> Int { @fits.by_item[item].count_ones() }

// Makes a bundle's picks final, and makes them again as often as it can, up to `most` more times.
pub fn Supply.repeat(edit self, picks: [Pick], most: Int, edit budget: Budget) -> Int {
  budget.spend(picks.size * (40 + 2 * @spares.size))
  var times = most, picked = Map<Size, Int>()
  for pick in picks { picked.get_or_insert(pick.item, 0) += pick.units }

  for item, units in picked { times = min(times, @left[item] / units) }

  for at, group in @fits.groups {
    kept = picks.sum(pick => if group.would_keep(@fits.by_item[pick.item], pick.slot) {
      pick.units
    } else {
      0
    })

    if kept > 0 { times = min(times, @spares[at] / kept) }
  }

  for pick in picks { @move(pick.item, pick.slot, pick.units * times) }

  for item, _ in picked {
    if @left[item] > 0 { continue }
    edit shelf = @shelves[@fits.by_item[item]]
    budget.spend(shelf.size / 32)
    _ = shelf.remove(shelf.partition_point(at => at < item))
  }

  times
}
