// Writes a contest as an integer program, and reads a solution back as bundles.
//
// Units flow through pools, and each pool is a row: as many units leave it as enter. There's a pool
// for each category. An item with several categories has a pool that feeds each of theirs, and a
// slot that accepts several has one that each of theirs feeds. Items or slots with the same
// categories share a pool, so the program's size doesn't depend on how many ways they can combine.

import ./basket { Rule }
import ./contests { Contest }
import ./grouping { Bundle }
import ./lots { Lot, deal, dearest_last, take_units }
import ./solver/program { Column, Entry, Program, Range }

// Links into a category's pool come before the links out of it.
pub type Network {
  pool_count: Size,
  item_pools: List<Size>,
  slot_pools: List<List<Size>>,
  links: List<Link>,
}

data Link { from: Size, to: Size }

pub fn Network.new(contest: Contest) -> Network {
  var pools = Pools {}
  var item_pools = List<Size>(), slot_pools = List<List<Size>>()
  for item in contest.items { item_pools.push(pools.find_or_add(:supply, item.categories)) }
  for rule in contest.rules {
    slot_pools.push(rule.slots.map(slot => pools.find_or_add(:demand, slot.accepts)))
  }

  Network { pool_count: pools.numbers.size, item_pools, slot_pools, links: pools.links }
}

type Role = supply | category | demand
data Pools { numbers: Map<(Role, List<Text>), Size> = Map(), links: List<Link> = [] }

fn Pools.find_or_add(edit self, role: Role, categories: [Text]) -> Size {
  if categories is [only] { return @of_category(only) }
  key = (role, copy categories)
  if @numbers.get(key) is some(known) { return known }

  pool = @numbers.size
  @numbers[key] = pool
  for category in categories {
    other = @of_category(category)
    @links.push(
      if role is :supply { Link { from: pool, to: other } } else { Link { from: other, to: pool } }
    )
  }

  pool
}

fn Pools.of_category(edit self, category: Str) -> Size {
  next = @numbers.size
  @numbers.get_or_insert((:category, [category]), next)
}

// The gain is the saving. There's a column for the times that each rule is used, then one for each
// item's units that are bundled, and then one for the units that cross each link.
pub fn Network.program(self, contest: Contest) -> Program {
  var columns = List<Column>(), ranges = List<Range>()
  capacities = @capacities(contest)
  for at, rule in contest.rules {
    entries = rule_entries(rule, @slot_pools[at])
    var most: Int = rule.limit else Int.max_value()
    for entry in entries { most = min(most, capacities[entry.row] / -entry.factor) }
    columns.push(Column { gain: -rule.price, entries })
    ranges.push(Range { low: 0, high: most })
  }

  for at, item in contest.items {
    columns.push(Column { gain: item.price, entries: [Entry { row: @item_pools[at], factor: 1 }] })
    ranges.push(Range { low: 0, high: item.quantity })
  }

  for link in @links {
    entries: List<Entry> = [Entry { row: link.from, factor: -1 }, Entry { row: link.to, factor: 1 }]
    columns.push(Column { gain: 0, entries })
    ranges.push(Range { low: 0, high: capacities[link.from] })
  }

  Program { row_count: @pool_count, columns, ranges, decision_count: contest.rules.size }
}

// For each pool, a number of units that can't be exceeded.
fn Network.capacities(self, contest: Contest) -> List<Int> {
  var capacities = List.filled(@pool_count, 0)
  for at, item in contest.items { capacities[@item_pools[at]] += item.quantity }

  // A unit that can reach a pool by two routes is counted twice, but there are only so many in all.
  all_units = capacities.sum()
  for link in @links {
    capacities[link.to] += min(capacities[link.from], all_units - capacities[link.to])
  }

  capacities
}

// What one use of a rule takes from each pool.
fn rule_entries(rule: Rule, pools: [Size]) -> List<Entry> {
  var taken = Map<Size, Int>()
  for at, slot in rule.slots { taken.get_or_insert(pools[at], 0) += slot.count }
  taken.map((row, units) => Entry { row, factor: -units })
}

// Follows a solution's units from the items to the slots. Any bundle that saves nothing is left
// out, which can only lower the total.
pub fn Network.bundles(self, contest: Contest, solution: [Int]) -> List<Bundle> {
  first_item = contest.rules.size
  first_link = first_item + contest.items.size

  var piles = List.filled(@pool_count, List<Lot>())
  for item, units in solution[first_item..first_link] {
    if units > 0 { piles[@item_pools[item]].push(Lot { item, units }) }
  }

  for at, link in @links {
    moved = take_units(edit piles[link.from], solution[first_link + at])
    piles[link.to].append(moved)
  }

  var bundles = List<Bundle>()
  for at, rule in contest.rules {
    uses = solution[at]
    var slots = List<List<Lot>>()
    for slot, pool in @slot_pools[at] {
      slots.push(dearest_last(take_units(edit piles[pool], rule.slots[slot].count * uses)))
    }

    bundles.append(deal(contest.items, contest.rules, at, uses, slots))
  }

  bundles
}
