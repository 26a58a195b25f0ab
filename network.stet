// Writes a contest as an integer program, and reads a solution back as bundles.
//
// Units flow through pools, and each pool is a row: as many units leave it as enter.

part proofs/capacities, proofs/flows, proofs/limits, proofs/routes, proofs/shortages

import ./basket { Item, Quantity, Slot }
import ./budget { Budget, steps_per_pick, steps_to_read }
import ./contests { Contest }
import ./grouping {
  Bundle, Pick, is_allowed, listed_once, none_saves_more, percent_of_each, pick_count, picks_repeat,
  saving_of, times_used, units_bundled, units_in_slot, units_picked, usual_price_of,
}
import ./lots {
  Lot, are_divided, are_ready, deal, dearest_last, empty_piles_are_worthless, take_units,
  total_units_of, total_worth, units_in, units_of,
}
import ./pools {
  Link, Pool, Pools, all_feed, are_connected, are_in_order, has_no_demand, is_fed, is_linked,
  is_pool_for,
}
import ./solver/program {
  Column, Entry, Limit, Multiple, Program, Range, factor_in, is_inside, row_sum, total_gain,
  value_of, with_sums,
}
import ./tiers { Band, Portion, Tier, any_covers, any_price, are_tiers_for }

// Pools are given by number. Only the proofs need `pools`, which says what each one is for, and
// `priced`, which has the categories whose items are told apart by price.
pub type Network {
  pub readonly tiers: List<Tier>,
  pool_count: Size,
  pools: ProofOnly<List<Pool>>,
  priced: ProofOnly<Set<Text>>,
  item_pools: List<Size>,
  portion_pools: List<List<Size>>,
  links: List<Link>,
}
  claim @pools.size == @pool_count and all_feed(@links, @pools) and are_in_order(@links)

// An item's units can get to a portion's pool just if the portion accepts them.
pub spec fn Network.is_for(self, contest: Contest) -> Bool {
  are_tiers_for(@tiers, contest.items, contest.rules)
    and are_item_pools(@item_pools, contest.items, @pools, @priced)
    and (every tier in @tiers { has_prices(tier, contest, @priced) })
    and @portion_pools.size == @tiers.size
    and (every at, tier in @tiers { are_portion_pools(@portion_pools[at], tier, contest, @pools) })
    and are_connected(@pools, @links)
}

pub spec fn are_item_pools(numbers: [Size], items: [Item], all: [Pool], priced: Set<Text>) -> Bool {
  numbers.size == items.size and every at, item in items {
    is_pool_for(all, numbers[at], :supply, item.categories, band_for(item, priced))
  }
}

pub spec fn has_prices(tier: Tier, contest: Contest, priced: Set<Text>) -> Bool {
  if tells_prices_apart(tier) and contest.rules.get(tier.rule) is some(rule) {
    every slot in rule.slots {
      every category in slot.accepts { priced.has(category) }
    }
  } else {
    true
  }
}

pub spec fn are_portion_pools(numbers: [Size], tier: Tier, contest: Contest, all: [Pool]) -> Bool {
  tier.is_of(contest.rules)
    and numbers.size == tier.portions.size
    and every at, portion in tier.portions {
      is_portion_pool(all, numbers[at], tier, portion, contest.rules[tier.rule].slots[portion.slot])
    }
}

pub spec fn is_portion_pool(
  all: [Pool],
  number: Size,
  tier: Tier,
  portion: Portion,
  slot: Slot,
) -> Bool {
  if not tells_prices_apart(tier) {
    return is_pool_for(all, number, :demand, slot.accepts, any_price)
  }

  all.get(number) is some(pool)
    and pool.role is :offer
    and pool.categories == slot.accepts
    and pool.band == portion.band
    and pool.percent == tier.percent
}

pub fn Network.new(contest: Contest, take tiers: List<Tier>, edit budget: Budget) -> Network {
  proved require are_tiers_for(tiers, contest.items, contest.rules)
  claim budget.left <= old budget.left
  claim if succeeds { result.is_for(contest) }

  priced = priced_categories(contest, tiers, edit budget)
  var known = Pools.new()
  var item_pools = List<Size>(), portion_pools = List<List<Size>>()
  for done, item in contest.items {
    invariant are_item_pools(item_pools, contest.items[..done], known.all, priced)
      and has_no_demand(known.all)

    item_pools.push(known.find_or_add(:supply, item.categories, band_for(item, priced)))
  }

  for done, tier in tiers {
    invariant are_item_pools(item_pools, contest.items, known.all, priced)
    invariant portion_pools.size == done and every at in 0..done {
      are_portion_pools(portion_pools[at], tiers[at], contest, known.all)
    }

    previous = if done > 0 { tiers[done - 1].portions[..] } else { [] }
    portion_pools.push(pools_for(tier, previous, contest, edit known, edit budget))
  }

  Network {
    tiers,
    pool_count: known.count(),
    pools: proof_only(known.all),
    priced: proof_only(priced),
    item_pools,
    portion_pools,
    links: known.links,
  }
}

// Whether it matters to the tier which units it gets, beyond what they cost in all.
fn tells_prices_apart(tier: Tier) -> Bool {
  tier.percent != 100 or tier.portions.any(portion => portion.band != any_price)
}

// Whether any of its tiers does. This is about the network's shape, and not the kind of offer: a
// fixed price never tells prices apart, but neither does 100% off.
pub fn Network.tells_prices_apart(self) -> Bool { @tiers.any(tier => tells_prices_apart(tier)) }

// The categories whose items have to be told apart by price.
fn priced_categories(contest: Contest, tiers: [Tier], edit budget: Budget) -> Set<Text> {
  claim budget.left <= old budget.left
  claim if succeeds {
    every tier in tiers { has_prices(tier, contest, result) }
  }

  var priced = Set<Text>()
  for tier in tiers {
    if not tells_prices_apart(tier) { continue }
    for slot in contest.rules[tier.rule].slots {
      budget.spend(steps_to_read(slot.accepts))
      priced.extend(slot.accepts)
    }
  }

  priced
}

pub fn band_for(item: Item, priced: Set<Text>) -> Band {
  is_priced = item.categories.any(category => priced.has(category))
  if is_priced { Band { low: item.price, high: item.price } } else { any_price }
}

fn pools_for(
  tier: Tier,
  previous: [Portion],
  contest: Contest,
  edit known: Pools,
  edit budget: Budget,
) -> List<Size> {
  proved require tier.is_of(contest.rules)
  claim budget.left <= old budget.left
  claim (old known.all).is_prefix_of(known.all)
  claim if succeeds { are_portion_pools(result, tier, contest, known.all) }

  slots = contest.rules[tier.rule].slots
  is_priced = tells_prices_apart(tier)
  var numbers = List<Size>()
  for at, portion in tier.portions {
    invariant (old known.all).is_prefix_of(known.all) and numbers.size == at

    categories = slots[portion.slot].accepts
    if is_priced {
      pool = Pool { role: :offer, categories, band: portion.band, percent: tier.percent }
      numbers.push(known.find_or_add_offer(pool, previous.get(at)?.band, edit budget))
    } else {
      numbers.push(known.find_or_add(:demand, categories))
    }
  }

  numbers
}

// The gain is the saving. There's a column for the times that each tier is used, then one for each
// item's units that are bundled, and then one for the units that cross each link.
pub fn Network.program(self, contest: Contest) -> Program {
  proved require @is_for(contest)
  claim @is_written_as(contest, result) and @are_wide_enough(contest, result.ranges)

  var columns = List<Column>(), ranges = List<Range>()
  capacities = @capacities(contest)
  for at, tier in @tiers {
    invariant columns.size == at and @are_columns(contest, columns, ranges)

    entries = tier_entries(tier, @portion_pools[at])
    var most: Int = contest.rules[tier.rule].limit else Int.max_value()
    for entry in entries {
      invariant most <= limit_of(contest, tier.rule)
        and @is_most_uses(contest, tier, @portion_pools[at], most)

      most = min(most, capacities[entry.row] / -entry.factor)
    }

    columns.push(Column { gain: tier.base, entries })
    ranges.push(Range { low: 0, high: most })
  }

  for at, item in contest.items {
    invariant columns.size == @tiers.size + at and @are_columns(contest, columns, ranges)

    columns.push(Column { gain: item.price, entries: [Entry { row: @item_pools[at], factor: 1 }] })
    ranges.push(Range { low: 0, high: item.quantity })
  }

  for at, link in @links {
    invariant columns.size == @tiers.size + contest.items.size + at
      and @are_columns(contest, columns, ranges)
    invariant @are_wide_enough(contest, ranges)

    entries: List<Entry> = [Entry { row: link.from, factor: -1 }, Entry { row: link.to, factor: 1 }]
    columns.push(Column { gain: link.gain, entries })
    ranges.push(Range { low: 0, high: capacities[link.from] })
  }

  Program { row_count: @pool_count, columns, ranges, decision_count: @tiers.size }
}

// A tier's range keeps it within its rule's limit. This adds sums that do so for a rule's tiers
// together.
pub fn Network.limited_program(self, contest: Contest, edit budget: Budget) -> Program {
  proved require @is_for(contest)
  claim budget.left <= old budget.left
  claim if succeeds { @is_solved_by(contest, result) }

  var written = @program(contest)
  spec unlimited = written
  limits = @shared_limits(contest)
  budget.spend(limits.size * written.entry_count())
  written.add_limits(limits)
  proof limits_are_enough(self, contest, unlimited, limits, written)
  written
}

// How many of a solution's values aren't sums.
pub fn Network.column_count(self) -> Int { @tiers.size + @item_pools.size + @links.size }

fn Network.shared_limits(self, contest: Contest) -> List<Limit> {
  claim @are_shared_limits(contest, result, contest.rules.size)

  var limits = List<Limit>()
  for rule, terms in @uses_by_rule(contest) {
    if terms.size > 1 and contest.rules[rule].limit is some(most) {
      limits.push(Limit { terms, most })
    }
  }

  limits
}

// A cut in one tier is made up for by another, so the search should cut these totals. There's one
// for each rule with several tiers, and for a percentage off the cheapest, one for its uses at each
// price or more. They will be the columns from `first_column` on.
pub fn Network.totals(self, contest: Contest, first_column: Size) -> List<List<Multiple>> {
  var totals = List<List<Multiple>>()
  for rule, terms in @uses_by_rule(contest) {
    if terms.size <= 1 { continue }
    if contest.rules[rule].offer() is not :percent_off_cheapest(_) {
      totals.push(terms)
      continue
    }

    var so_far = terms[0]
    for term in terms[1..] {
      totals.push([so_far, term])
      so_far = Multiple { column: first_column + totals.size - 1, factor: 1 }
    }
  }

  totals
}

// The columns that add up to the times that each rule is used.
fn Network.uses_by_rule(self, contest: Contest) -> List<List<Multiple>> {
  claim result.size == contest.rules.size
  claim every rule, terms in result { @are_uses_of(terms, rule, @tiers.size) }

  var sums = List.filled(contest.rules.size, List<Multiple>())
  for column, tier in @tiers {
    invariant every rule, terms in sums { @are_uses_of(terms, rule, column) }

    sums[tier.rule].push(Multiple { column, factor: 1 })
  }

  sums
}

// For each pool, a number of units that can't be exceeded.
fn Network.capacities(self, contest: Contest) -> List<Int> {
  require @item_pools.size == contest.items.size
  claim result.size == @pool_count and quantities(contest).sum() <= Int.max_value()
  claim every pool, units in result { units == @capacity(contest, pool, @links.size) }

  var capacities = List.filled(@pool_count, 0)
  for at, item in contest.items {
    invariant every pool, units in capacities {
      units == at_pool(@item_pools, quantities(contest), pool, at)
    }

    invariant capacities.sum() == quantities(contest)[..at].sum()

    capacities[@item_pools[at]] += item.quantity
  }

  // A unit that can reach a pool by two routes is counted twice, but there are only so many in all.
  all_units = capacities.sum()
  for done, link in @links {
    invariant every pool, units in capacities { units == @capacity(contest, pool, done) }

    capacities[link.to] += min(capacities[link.from], all_units - capacities[link.to])
  }

  capacities
}

// What one use of a tier takes from each pool.
fn tier_entries(tier: Tier, owners: [Size]) -> List<Entry> {
  claim every pool: Size {
    factor_in(result, pool) == -need(tier.portions, owners, pool)
  }

  claim every entry in result {
    entry.factor == -need(tier.portions, owners, entry.row) and entry.factor < 0
  }

  var taken = Map<Size, Int>()
  for at, portion in tier.portions {
    invariant every pool: Size {
      (taken.get(pool) else 0) == at_pool(owners, counts(tier.portions), pool, at)
    }

    invariant every _, units in taken { units > 0 }

    taken.get_or_insert(owners[at], 0) += portion.count
  }

  var entries = List<Entry>()
  for row, units in taken {
    invariant every pool: Size {
      factor_in(entries, pool) == if _rest.has(pool) { 0 } else { -(taken.get(pool) else 0) }
    }

    invariant every entry in entries {
      entry.factor == -need(tier.portions, owners, entry.row) and entry.factor < 0
    }

    entries.push(Entry { row, factor: -units })
  }

  entries
}

// Follows a solution's units from the items to the slots. Any bundle that saves nothing is left
// out, which can only lower the total.
pub fn Network.bundles(
  self,
  contest: Contest,
  solution: [Int],
  edit budget: Budget,
) -> List<Bundle> {
  proved require @is_for(contest), @is_flow(contest, solution)
  claim budget.left <= old budget.left
  claim if succeeds { is_allowed(contest.items, contest.rules, result) }
  claim if succeeds and @has_only_fixed_price_rules(contest) {
    saving_of(result) >= @gain_of_flow(contest, solution)
  }

  claim if succeeds { pick_count(result) <= old budget.left - budget.left }

  spec flow = @flow_in(contest, solution)
  var piles = @supply(contest, solution)
  spec supplied = piles
  @cross_links(edit piles, contest, solution)

  var bundles = List<Bundle>()
  for at in 0..@tiers.size {
    invariant every pool, pile in piles {
      units_in(pile) == @surplus(flow, pool, @links.size) - weighted(@needs(pool), flow.uses, at)
    }

    invariant every rule in 0..contest.rules.size {
      times_used(bundles, rule) <= at_pool(@rules(), flow.uses, rule, at)
    }

    invariant every item, units in flow.supplied {
      units_bundled(bundles, item) + total_units_of(piles, item) <= units
    }

    invariant if @has_only_fixed_price_rules(contest) {
      saving_of(bundles) + total_worth(piles, contest.items)
        >= total_worth(supplied, contest.items) + weighted(@bases(), flow.uses, at)
    }

    prove every pool, pile in piles { @needs(pool)[at] * flow.uses[at] <= units_in(pile) } by {
      tiers_have_enough(self, contest, solution, pool, at + 1)
    }

    budget.spend(steps_per_pick * @tiers[at].portions.size)
    taken = @take_for_portions(edit piles, contest, at, solution[at])
    dealt = deal(contest.items, contest.rules, @tiers[at], solution[at], taken, edit budget)
    bundles.append(dealt)
  }

  proof empty_piles_are_worthless(piles, contest.items)
  prove if @has_only_fixed_price_rules(contest) {
    weighted(@link_gains(), flow.crossing, @links.size) == 0
  }

  // Two tiers of a rule may have been dealt the same items.
  if @tells_prices_apart() { listed_once(bundles, contest.items, contest.rules) } else { bundles }
}

// There's a pile for each pool, which only has items of that pool's categories.
spec fn Network.may_hold(self, piles: [List<Lot>], items: [Item]) -> Bool {
  piles.size == @pools.size and every at, pool in @pools { may_be_in(piles[at], pool, items) }
}

spec fn may_be_in(pile: [Lot], pool: Pool, items: [Item]) -> Bool {
  every item: Size {
    if units_of(pile, item) > 0 { item < items.size and pool.may_hold(items[item]) }
  }
}

// Returns a pile for each pool, with the bundled units of its items.
fn Network.supply(self, contest: Contest, solution: [Int]) -> List<List<Lot>> {
  spec flow = @flow_in(contest, solution)

  proved require @is_for(contest), @has_shape(contest, flow), @keeps_limits(contest, flow)
  claim @may_hold(result, contest.items)
  claim every pool, pile in result { units_in(pile) == @surplus(flow, pool, 0) }
  claim every item, units in flow.supplied { total_units_of(result, item) == units }
  claim total_worth(result, contest.items)
    == weighted(item_prices(contest), flow.supplied, contest.items.size)

  var piles = List.filled(@pool_count, List<Lot>())
  for item, owner in @item_pools {
    invariant @may_hold(piles, contest.items)
    invariant every pool, pile in piles {
      units_in(pile) == at_pool(@item_pools, flow.supplied, pool, item)
    }

    invariant every other, amount in flow.supplied {
      total_units_of(piles, other) == if other < item { amount } else { 0 }
    }

    invariant total_worth(piles, contest.items)
      == weighted(item_prices(contest), flow.supplied, item)

    units = solution[@tiers.size + item]
    if units > 0 { piles[owner].push(Lot { item, units }) }
  }

  piles
}

fn Network.cross_links(self, edit piles: [List<Lot>], contest: Contest, solution: [Int]) {
  spec flow = @flow_in(contest, solution)

  proved require @is_for(contest), @is_flow(contest, solution), @may_hold(piles, contest.items)
  proved require every pool, pile in piles { units_in(pile) == @surplus(flow, pool, 0) }
  claim @may_hold(piles, contest.items) and are_divided(old piles, piles, [], contest.items)
  claim every pool, pile in piles { units_in(pile) == @surplus(flow, pool, @links.size) }

  first_link = @tiers.size + contest.items.size
  for at, link in @links {
    invariant @may_hold(piles, contest.items) and are_divided(old piles, piles, [], contest.items)
    invariant every pool, pile in piles { units_in(pile) == @surplus(flow, pool, at) }

    proof link_has_enough(self, contest, solution, at)
    moved = take_units(edit piles[link.from], solution[first_link + at])
    prove may_be_in(moved, @pools[link.from], contest.items)
    prove may_be_in(moved, @pools[link.to], contest.items)
    piles[link.to].append(moved)
  }
}

// Returns a pile for each of a tier's portions.
fn Network.take_for_portions(
  self,
  edit piles: [List<Lot>],
  contest: Contest,
  tier: Size,
  uses: Quantity,
) -> List<List<Lot>> {
  spec portions = @tiers[tier].portions
  spec slots = contest.rules[@tiers[tier].rule].slots

  proved require @is_for(contest), tier < @tiers.size, @may_hold(piles, contest.items)
  proved require every pool, pile in piles {
    need(portions, @portion_pools[tier], pool) * uses <= units_in(pile)
  }

  claim @may_hold(piles, contest.items) and are_divided(old piles, piles, result, contest.items)
  claim are_ready(result, contest.items, slots, portions, uses)
  claim every pool, pile in old piles {
    units_in(piles[pool]) == units_in(pile) - need(portions, @portion_pools[tier], pool) * uses
  }

  var taken = List<List<Lot>>()
  for at, portion in @tiers[tier].portions {
    invariant @may_hold(piles, contest.items)
      and are_divided(old piles, piles, taken, contest.items)
    invariant are_ready(taken, contest.items, slots, portions[..at], uses)
    invariant every pool, pile in old piles {
      units_in(piles[pool])
        == units_in(pile) - at_pool(@portion_pools[tier], counts(portions), pool, at) * uses
    }

    proof portion_is_within_need(portions, @portion_pools[tier], at, uses)
    taken.push(dearest_last(take_units(edit piles[@portion_pools[tier][at]], portion.count * uses)))
  }

  taken
}
