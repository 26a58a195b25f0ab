// Why a contest's program misses no grouping. Sending each pick's units from its item to its slot
// gives a solution, which gains what the grouping saves.

part of network

spec fn increased(amounts: [Int], at: Int, extra: Int) -> List<Int> {
  if 0 <= at < amounts.size { amounts.with_item_at(at, amounts[at] + extra) } else { amounts }
}

proof fn at_pool_increased(
  owners: [Size],
  amounts: [Int],
  at: Int,
  extra: Int,
  pool: Int,
  count: Int,
) {
  require 0 <= at < amounts.size, owners.size == amounts.size
  claim at_pool(owners, increased(amounts, at, extra), pool, count)
    == at_pool(owners, amounts, pool, count)
      + if at < count and owners[at] == pool { extra } else { 0 }

  if count > 0 {
    at_pool_increased(owners, amounts, at, extra, pool, count - 1)
  }
}

proof fn weighted_increased(weights: [Int], amounts: [Int], at: Int, extra: Int, count: Int) {
  require 0 <= at < amounts.size, weights.size == amounts.size
  claim weighted(weights, increased(amounts, at, extra), count)
    == weighted(weights, amounts, count) + if at < count { weights[at] * extra } else { 0 }

  if count > 0 { weighted_increased(weights, amounts, at, extra, count - 1) }
}

spec fn Network.is_step(self, from: Int, to: Int) -> Bool {
  from == to or any link in @links { link.from == from and link.to == to }
}

// The pool of one of this pool's categories.
spec fn Network.category_pool(self, number: Int, category: Text) -> Int {
  require are_connected(@pools, @links),
    0 <= number < @pools.size,
    @pools[number].categories.has(category)
  require @pools[number].role is not :category or @pools[number].categories.size == 1
  claim 0 <= result < @pools.size and @pools[result].is_of(category)
  claim @pools[number].role is :demand or @is_step(number, result)
  claim @pools[number].role is :supply or @is_step(result, number)

  prove @pools[number].is_of(category) or is_linked(@pools, @links, number, category)

  @pools.find_where(pool => pool.is_of(category)) else 0
}

// Sends units across the link between two pools, unless they're the same pool.
spec fn Network.crossed(self, flow: Flow, from: Int, to: Int, units: Int) -> Flow {
  opaque

  require @is_step(from, to),
    units >= 0,
    flow.crossing.size == @links.size,
    flow.crossing.all(amount => amount >= 0)
  claim result.uses == flow.uses and result.supplied == flow.supplied
  claim result.crossing.size == @links.size and result.crossing.all(amount => amount >= 0)
  claim every pool in 0..@pool_count {
    @has_passed(
      flow,
      result,
      pool,
      if from != to and pool == to { units } else { 0 },
      if from != to and pool == from { units } else { 0 },
    )
  }

  if from == to { return flow }
  at = @links.find_where(link => link.from == from and link.to == to) else return flow
  after = Flow { ..flow, crossing: increased(flow.crossing, at, units) }
  prove every pool in 0..@pool_count {
    @has_passed(
      flow,
      after,
      pool,
      if pool == to { units } else { 0 },
      if pool == from { units } else { 0 },
    )
  } by {
    at_pool_increased(@starts(), flow.crossing, at, units, pool, @links.size)
    at_pool_increased(@ends(), flow.crossing, at, units, pool, @links.size)
  }

  after
}

// This many more units enter the pool than before, and this many more leave it by a link.
spec fn Network.has_passed(
  self,
  before: Flow,
  after: Flow,
  pool: Int,
  entered: Int,
  left: Int,
) -> Bool {
  @entering(after, pool, @links.size) == @entering(before, pool, @links.size) + entered
    and @surplus(after, pool, @links.size) == @surplus(before, pool, @links.size) + entered - left
}

// Sends an item's units to a slot's pool, by way of a category that they share.
spec fn Network.sent(
  self,
  contest: Contest,
  flow: Flow,
  item: Int,
  middle: Int,
  end: Int,
  units: Int,
) -> Flow {
  opaque

  require @has_shape(contest, flow), @is_direct(flow), units >= 0
  require @item_pools.size == contest.items.size, 0 <= item < contest.items.size
  require @is_step(@item_pools[item], middle), @is_step(middle, end)
  claim @has_shape(contest, result) and @is_direct(result)
  claim result.uses == flow.uses and result.supplied == increased(flow.supplied, item, units)
  claim every pool in 0..@pool_count {
    @surplus(result, pool, @links.size)
      == @surplus(flow, pool, @links.size) + if pool == end { units } else { 0 }
  }

  start = @item_pools[item]
  supplied = Flow { ..flow, supplied: increased(flow.supplied, item, units) }
  prove every pool in 0..@pool_count {
    @has_passed(flow, supplied, pool, if pool == start { units } else { 0 }, 0)
  } by {
    at_pool_increased(@item_pools, flow.supplied, item, units, pool, @item_pools.size)
  }

  // The links are in order, so the route can't be a loop.
  prove start != end or start == middle
  prove supplied.supplied.sum() == flow.supplied.sum() + units
  @crossed(@crossed(supplied, start, middle, units), middle, end, units)
}

// The pool of a category by which a pick's slot accepts its item.
spec fn Network.middle_of(self, contest: Contest, rule: Size, pick: Pick) -> Int {
  opaque

  require @is_for(contest), rule < @tiers.size, pick.fits(contest.items, contest.rules[rule].slots)
  claim @is_step(@item_pools[pick.item], result)
    and @is_step(result, @portion_pools[rule][pick.slot])

  accepts = contest.rules[rule].slots[pick.slot].accepts
  category =
    contest.items[pick.item].categories.first_where(each => accepts.has(each)) else return 0
  middle = @category_pool(@item_pools[pick.item], category)
  other = @category_pool(@portion_pools[rule][pick.slot], category)
  prove @pools[middle] == @pools[other]
  prove middle == other
  middle
}

// The units of a bundle's picks that are for this pool, in its first `count` slots.
spec fn picked_from(picks: [Pick], owners: [Size], pool: Int, count: Int) -> Int {
  picks.sum(
    pick => if pick.slot < count and owners.get(pick.slot) is some(owner) and owner == pool {
      pick.units
    } else {
      0
    }
  )
}

proof fn picks_meet_need(picks: [Pick], slots: [Portion], owners: [Size], pool: Int, count: Int) {
  require owners.size == slots.size, 0 <= count <= slots.size
  require every at, slot in slots { units_in_slot(picks, at) == slot.count }
  claim picked_from(picks, owners, pool, count) == at_pool(owners, counts(slots), pool, count)

  if count > 0 { picks_meet_need(picks, slots, owners, pool, count - 1) }
}

spec fn Network.with_picks(
  self,
  contest: Contest,
  flow: Flow,
  rule: Size,
  times: Int,
  picks: [Pick],
) -> Flow {
  require @is_for(contest),
    @has_shape(contest, flow),
    @is_direct(flow),
    rule < @tiers.size,
    times >= 0
  require every pick in picks { pick.fits(contest.items, contest.rules[rule].slots) }
  claim @has_shape(contest, result) and @is_direct(result) and result.uses == flow.uses
  claim every item, units in flow.supplied {
    result.supplied[item] == units + units_picked(picks, times, item)
  }

  claim result.supplied.sum() >= flow.supplied.sum() + if picks.size > 0 { times } else { 0 }
  claim @gain(contest, result) == @gain(contest, flow) + usual_price_of(picks, times, contest.items)
  claim every pool in 0..@pool_count {
    @surplus(result, pool, @links.size)
      == @surplus(flow, pool, @links.size)
        + picked_from(picks, @portion_pools[rule], pool, @portion_pools[rule].size) * times
  }

  pick = picks.last() else return flow
  before = @with_picks(contest, flow, rule, times, picks[..picks.size - 1])
  units = pick.units * times
  proof weighted_increased(
    item_prices(contest),
    before.supplied,
    pick.item,
    units,
    contest.items.size,
  )
  @sent(
    contest,
    before,
    pick.item,
    @middle_of(contest, rule, pick),
    @portion_pools[rule][pick.slot],
    units,
  )
}

// The flow balances, and has just these bundles' units, uses and saving.
spec fn Network.carries(self, contest: Contest, flow: Flow, bundles: [Bundle]) -> Bool {
  @has_shape(contest, flow)
    and @is_direct(flow)
    and @balances(flow)
    and @gain(contest, flow) == saving_of(bundles)
    and (every item, units in flow.supplied {
      units == units_bundled(bundles, item) and units >= 0
    })
    and every rule, uses in flow.uses {
      uses == times_used(bundles, rule) and 0 <= uses <= flow.supplied.sum()
    }
}

spec fn zeros(size: Int) -> List<Int> { range_list(0, size).map(_ => 0) }

proof fn zeros_add_nothing(owners: [Size], weights: [Int], size: Int, pool: Int, count: Int) {
  claim at_pool(owners, zeros(size), pool, count) == 0
    and weighted(weights, zeros(size), count) == 0

  if count > 0 { zeros_add_nothing(owners, weights, size, pool, count - 1) }
}

spec fn Network.empty_flow(self, contest: Contest) -> Flow {
  opaque

  claim @carries(contest, result, [])

  (rules, items, links) = (@tiers.size, contest.items.size, @links.size)
  flow = Flow { uses: zeros(rules), supplied: zeros(items), crossing: zeros(links) }
  proof zeros_add_nothing([], item_prices(contest), items, 0, items)
  proof zeros_add_nothing([], @bases(), rules, 0, rules)
  prove every pool in 0..@pool_count {
    @entering(flow, pool, links) == 0
      and @surplus(flow, pool, links) == 0
      and weighted(@needs(pool), flow.uses, rules) == 0
  } by {
    zeros_add_nothing(@item_pools, [], items, pool, @item_pools.size)
    zeros_add_nothing(@starts(), [], links, pool, links)
    zeros_add_nothing(@ends(), [], links, pool, links)
    zeros_add_nothing([], @needs(pool), rules, pool, rules)
  }

  flow
}

spec fn Network.flow_of(self, contest: Contest, bundles: [Bundle]) -> Flow {
  require @is_for(contest),
    every bundle in bundles { bundle.is_complete(contest.items, contest.rules) }
  claim @carries(contest, result, bundles)

  bundle = bundles.last() else return @empty_flow(contest)
  before = @flow_of(contest, bundles[..bundles.size - 1])
  filled = @with_picks(contest, before, bundle.rule, bundle.times, bundle.picks)
  flow = Flow { ..filled, uses: increased(before.uses, bundle.rule, bundle.times) }
  slots = @tiers[bundle.rule].portions
  proof weighted_increased(@bases(), before.uses, bundle.rule, bundle.times, @tiers.size)
  prove every pool in 0..@pool_count {
    @surplus(flow, pool, @links.size) == weighted(@needs(pool), flow.uses, @tiers.size)
  } by {
    picks_meet_need(bundle.picks, slots, @portion_pools[bundle.rule], pool, slots.size)
    weighted_increased(@needs(pool), before.uses, bundle.rule, bundle.times, @tiers.size)
  }

  flow
}

pub proof fn program_misses_no_grouping(
  network: Network,
  contest: Contest,
  written: Program,
  gain: Int,
) {
  require network.is_for(contest),
    network.is_written_as(contest, written),
    network.are_wide_enough(contest, written.ranges)
  require written.cannot_beat(gain)
  claim none_saves_more(contest.items, contest.rules, gain)

  prove every other: List<Bundle> {
    if is_allowed(contest.items, contest.rules, other) { saving_of(other) <= gain }
  } by {
    spec flow = network.flow_of(contest, other)

    // Each use takes a unit, so even the uses of a rule with no limit fit in an Int.
    smaller_amounts([], flow.supplied, quantities(contest), 0, contest.items.size)
    flow_is_solution(network, contest, written, flow)
  }
}
