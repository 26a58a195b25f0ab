// Works out which units could fill the slots of one rule, for any number of uses.
//
// Units can all be placed just if no set of slots has too little room for those that fit nowhere
// else (Hall's theorem). So it's enough to count the units for each such set.

import ../basket { Item, Slot }
import ../budget { Budget, steps_to_read }

// Some of a rule's slots, with a bit for each.
pub type SlotSet = u64
const slot_set_bits = 64

// Every pick has to look at each group, and there can be one for each combination of the slots.
const max_groups = 1024

pub fn only(slot: Size) -> SlotSet { u64(1) << slot }
pub fn is_within(inner: SlotSet, outer: SlotSet) -> Bool { (inner & ~outer) == 0 }

// A set of slots, and the units that they take in one use.
pub data Group { slots: SlotSet, count: Int }

// Whether it would take a unit from the slots outside it, if one with this fit were put in the
// slot.
pub fn Group.would_keep(self, fitting: SlotSet, slot: Size) -> Bool {
  is_within(only(slot), @slots) and not is_within(fitting, @slots)
}

// The slots that each item fits, and a group for each set that some items are confined to.
pub type Fits {
  pub readonly by_item: List<SlotSet>,
  pub readonly groups: List<Group>,
  units_per_use: Int,
}

// Returns none if there are no slots, or too many sets of them to count.
pub fn Fits.of(items: [Item], slots: [Slot], edit budget: Budget) -> Fits? {
  if not (1 <= slots.size <= slot_set_bits) { return none }

  var by_category = Map<Str, SlotSet>()
  for at, slot in slots {
    budget.spend(steps_to_read(slot.accepts))
    for category in slot.accepts { by_category.get_or_insert(category, 0) |= only(at) }
  }

  var by_item = List<SlotSet>(), sets = Set.of([SlotSet(0)])
  for item in items {
    budget.spend(steps_to_read(item.categories))
    var fitting: SlotSet = 0
    for category in item.categories { fitting |= by_category.get(category) else 0 }

    by_item.push(fitting)
    if sets.has(fitting) { continue }
    budget.spend(sets.size * (20 + slots.size))
    sets.extend(sets.map(set => set | fitting))
    if sets.size > max_groups { return none }
  }

  groups = sets.map(set => Group { slots: set, count: count_in(set, slots) })
  Fits { by_item, groups, units_per_use: slots.sum(slot => slot.count) }
}

fn count_in(set: SlotSet, slots: [Slot]) -> Int {
  var count = 0
  for at, slot in slots {
    if is_within(only(at), set) { count += slot.count }
  }

  count
}

// Whether one slot could take units that another needs, when they have a different choice.
pub fn Fits.has_overlaps(self) -> Bool {
  kinds = Set.of(@by_item).keys()
  kinds.any(kind => kinds.any(other => other != kind and (other & kind) != 0))
}

// Here and below, `units` has a number for each of the first items, or for all of them.
pub fn Fits.most_uses(self, units: [Int], edit budget: Budget) -> Int {
  budget.spend(units.size * @groups.size)
  var most = Int.max_value()
  for group in @groups {
    if group.count == @units_per_use { continue }
    most = min(most, @units_beyond(group, units) / (@units_per_use - group.count))
  }

  most
}

// For each group, how many of the units that also fit elsewhere the other slots could do without.
pub fn Fits.spares(self, units: [Int], uses: Int, edit budget: Budget) -> List<Int> {
  budget.spend(units.size * @groups.size)
  @groups.map(group => @units_beyond(group, units) - (@units_per_use - group.count) * uses)
}

fn Fits.units_beyond(self, group: Group, units: [Int]) -> Int {
  var beyond = 0
  for item, count in units {
    if not is_within(@by_item[item], group.slots) { beyond += count }
  }

  beyond
}

// The dearest of the units that just fill the slots, which there have to be enough for. A contest's
// dearest items come first, and no unit that has been chosen ever has to make way for a cheaper
// one.
pub fn Fits.dearest(self, units: [Int], uses: Int, edit budget: Budget) -> List<Int> {
  budget.spend(2 * units.size * @groups.size)
  var rooms = @groups.map(group => group.count * uses), chosen = copy units
  for item, edit count in chosen {
    for at, group in @groups {
      if is_within(@by_item[item], group.slots) { count = min(count, rooms[at]) }
    }

    for at, group in @groups {
      if is_within(@by_item[item], group.slots) { rooms[at] -= count }
    }
  }

  chosen
}
