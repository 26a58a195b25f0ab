// Why a contest's program misses no grouping. Sending each pick's units from its item to its
// portion gives a flow, which gains at least what the grouping saves.

part of network

spec fn increased(amounts: [Int], at: Int, extra: Int) -> List<Int> {
  if 0 <= at < amounts.size { amounts.with_item_at(at, amounts[at] + extra) } else { amounts }
}

proof fn at_pool_increased(
  owners: [Size],
  amounts: [Int],
  at: Int,
  extra: Int,
  pool: Int,
  count: Int,
) {
  require 0 <= at < amounts.size, owners.size == amounts.size
  claim at_pool(owners, increased(amounts, at, extra), pool, count)
    == at_pool(owners, amounts, pool, count)
      + if at < count and owners[at] == pool { extra } else { 0 }

  if count > 0 {
    at_pool_increased(owners, amounts, at, extra, pool, count - 1)
  }
}

proof fn weighted_increased(weights: [Int], amounts: [Int], at: Int, extra: Int, count: Int) {
  require 0 <= at < amounts.size, weights.size == amounts.size
  claim weighted(weights, increased(amounts, at, extra), count)
    == weighted(weights, amounts, count) + if at < count { weights[at] * extra } else { 0 }

  if count > 0 { weighted_increased(weights, amounts, at, extra, count - 1) }
}

spec fn Network.is_step(self, from: Int, to: Int) -> Bool {
  from == to or any link in @links { link.from == from and link.to == to }
}

// The pool of one of this pool's categories.
spec fn Network.category_pool(self, number: Int, category: Text) -> Int {
  require are_connected(@pools, @links),
    0 <= number < @pools.size,
    @pools[number].categories.has(category)
  require @pools[number].role is :supply | :demand or @pools[number].is_of(category)
  claim 0 <= result < @pools.size and @pools[result].is_of(category)
  claim @pools[number].role is :demand or @is_step(number, result)
  claim @pools[number].role is :supply or @is_step(result, number)

  prove @pools[number].is_of(category) or is_linked(@pools, @links, number, category)

  @pools.find_where(pool => pool.is_of(category)) else 0
}

spec fn Network.link_gain(self, flow: Flow) -> Int {
  weighted(@link_gains(), flow.crossing, @links.size)
}

spec fn Network.step_gain(self, from: Int, to: Int) -> Int {
  if @pools.get(from) is some(first) and @pools.get(to) is some(next) {
    first.gain_to(next)
  } else {
    0
  }
}

// Sends units across the link between two pools, unless they're the same pool.
spec fn Network.crossed(self, flow: Flow, from: Int, to: Int, units: Int) -> Flow {
  opaque

  require @is_step(from, to),
    units >= 0,
    flow.crossing.size == @links.size,
    flow.crossing.all(amount => amount >= 0)
  claim result.uses == flow.uses and result.supplied == flow.supplied
  claim @link_gain(result) == @link_gain(flow) + @step_gain(from, to) * units
  claim result.crossing.size == @links.size and result.crossing.all(amount => amount >= 0)
  claim every pool in 0..@pool_count {
    @has_passed(
      flow,
      result,
      pool,
      if from != to and pool == to { units } else { 0 },
      if from != to and pool == from { units } else { 0 },
    )
  }

  if from == to { return flow }
  at = @links.find_where(link => link.from == from and link.to == to) else return flow
  after = Flow { ..flow, crossing: increased(flow.crossing, at, units) }
  prove every pool in 0..@pool_count {
    @has_passed(
      flow,
      after,
      pool,
      if pool == to { units } else { 0 },
      if pool == from { units } else { 0 },
    )
  } by {
    at_pool_increased(@starts(), flow.crossing, at, units, pool, @links.size)
    at_pool_increased(@ends(), flow.crossing, at, units, pool, @links.size)
  }

  proof weighted_increased(@link_gains(), flow.crossing, at, units, @links.size)
  after
}

// This many more units enter the pool than before, and this many more leave it by a link.
spec fn Network.has_passed(
  self,
  before: Flow,
  after: Flow,
  pool: Int,
  entered: Int,
  left: Int,
) -> Bool {
  @entering(after, pool, @links.size) == @entering(before, pool, @links.size) + entered
    and @surplus(after, pool, @links.size) == @surplus(before, pool, @links.size) + entered - left
}

// Units have gone from one pool to another, and haven't entered any twice.
spec fn Network.has_moved(
  self,
  before: Flow,
  after: Flow,
  start: Int,
  end: Int,
  units: Int,
) -> Bool {
  after.uses == before.uses
    and after.supplied == before.supplied
    and after.crossing.size == @links.size
    and after.crossing.all(amount => amount >= 0)
    and every pool in 0..@pool_count {
      @entering(after, pool, @links.size)
          <= @entering(before, pool, @links.size) + (if pool == start { 0 } else { units })
        and @surplus(after, pool, @links.size)
          == @surplus(before, pool, @links.size)
            + (if pool == end { units } else { 0 })
            - (if pool == start { units } else { 0 })
    }
}

// Every link into the pool is among the first `count`.
spec fn Network.is_filled_by(self, pool: Int, count: Int) -> Bool {
  every at, link in @links { at < count or link.to != pool }
}

// Sends units to an offer's pool, by way of any with narrower bands.
spec fn Network.fed(self, flow: Flow, start: Int, end: Int, units: Int, count: Int) -> Flow {
  opaque

  require are_connected(@pools, @links), 0 <= start < @pool_count, 0 <= end < @pool_count
  require @pools[end].draws_on(@pools[start]), count >= 0, @is_filled_by(end, count)
  require units >= 0, flow.crossing.size == @links.size, flow.crossing.all(amount => amount >= 0)
  decreases count
  claim @has_moved(flow, result, start, end, units)
  claim @link_gain(result) == @link_gain(flow) + @step_gain(start, end) * units
  claim every pool in 0..@pool_count {
    @is_filled_by(pool, count)
      or @entering(result, pool, @links.size) == @entering(flow, pool, @links.size)
  }

  prove is_fed(@pools, @links, end, start)

  at = @links.find_where(link => link.to == end and link.brings(@pools, start)) else return flow
  from = @links[at].from
  if from == start { return @crossed(flow, start, end, units) }
  prove from != end and not @is_filled_by(end, at)
  prove @step_gain(start, from) == @step_gain(start, end) and @step_gain(from, end) == 0
  @crossed(@fed(flow, start, from, units, at), from, end, units)
}

// Sends units to the pool of a fixed price's slot, by way of a category that it accepts.
spec fn Network.sent_by_category(
  self,
  flow: Flow,
  start: Size,
  end: Size,
  units: Int,
  item: Item,
  slot: Slot,
  band: Band,
) -> Flow {
  opaque

  require are_connected(@pools, @links), slot.takes(item)
  require is_pool_for(@pools, start, :supply, item.categories, band),
    is_pool_for(@pools, end, :demand, slot.accepts, any_price)
  require units >= 0, flow.crossing.size == @links.size, flow.crossing.all(amount => amount >= 0)
  claim @has_moved(flow, result, start, end, units) and @link_gain(result) == @link_gain(flow)

  category = item.categories.first_where(each => slot.accepts.has(each)) else return flow
  middle = @category_pool(start, category)
  other = @category_pool(end, category)
  prove @pools[middle] == @pools[other]
  prove middle == other

  // The links are in order, so the route can't be a loop.
  prove start != end or start == middle
  prove @step_gain(start, middle) == 0 and @step_gain(middle, end) == 0
  @crossed(@crossed(flow, start, middle, units), middle, end, units)
}

// The pick's `slot` is the position of one of the tier's portions, which accepts its item.
spec fn suits(pick: Pick, tier: Tier, contest: Contest) -> Bool {
  tier.portions.get(pick.slot) is some(portion)
    and contest.items.get(pick.item) is some(item)
    and contest.rules.get(tier.rule) is some(rule)
    and rule.slots.get(portion.slot) is some(slot)
    and slot.takes(item)
    and portion.band.has(item.price)
}

// Sends units from a pick's item's pool to its portion's.
spec fn Network.routed(
  self,
  contest: Contest,
  flow: Flow,
  tier: Size,
  pick: Pick,
  units: Int,
) -> Flow {
  opaque

  require @is_for(contest), tier < @tiers.size, suits(pick, @tiers[tier], contest)
  require units >= 0, flow.crossing.size == @links.size, flow.crossing.all(amount => amount >= 0)

  spec price = pick.price(contest.items)
  claim @has_moved(flow, result, @item_pools[pick.item], @portion_pools[tier][pick.slot], units)
  claim @link_gain(result)
    == @link_gain(flow) + (price * @tiers[tier].percent / 100 - price) * units

  (start, end) = (@item_pools[pick.item], @portion_pools[tier][pick.slot])
  item = contest.items[pick.item]
  portion = @tiers[tier].portions[pick.slot]
  slot = contest.rules[@tiers[tier].rule].slots[portion.slot]
  prove is_portion_pool(@pools, end, @tiers[tier], portion, slot)
  if not tells_prices_apart(@tiers[tier]) {
    return @sent_by_category(flow, start, end, units, item, slot, band_for(item, @priced))
  }

  prove item.categories.any(category => @priced.has(category))
  prove @step_gain(start, end) == price * @tiers[tier].percent / 100 - price
  @fed(flow, start, end, units, @links.size)
}

// Adds units of a pick's item, and sends them to its portion's pool.
spec fn Network.sent(
  self,
  contest: Contest,
  flow: Flow,
  tier: Size,
  pick: Pick,
  units: Int,
) -> Flow {
  opaque

  require @is_for(contest), tier < @tiers.size, suits(pick, @tiers[tier], contest)
  require @has_shape(contest, flow), @is_direct(flow), units >= 0
  claim @has_shape(contest, result) and @is_direct(result)
  claim result.uses == flow.uses and result.supplied == increased(flow.supplied, pick.item, units)
  claim @gain(contest, result)
    == @gain(contest, flow) + pick.price(contest.items) * @tiers[tier].percent / 100 * units
  claim every pool in 0..@pool_count {
    @surplus(result, pool, @links.size)
      == @surplus(flow, pool, @links.size)
        + if pool == @portion_pools[tier][pick.slot] { units } else { 0 }
  }

  start = @item_pools[pick.item]
  supplied = Flow { ..flow, supplied: increased(flow.supplied, pick.item, units) }
  prove every pool in 0..@pool_count {
    @has_passed(flow, supplied, pool, if pool == start { units } else { 0 }, 0)
  } by {
    at_pool_increased(@item_pools, flow.supplied, pick.item, units, pool, @item_pools.size)
  }

  proof weighted_increased(
    item_prices(contest),
    flow.supplied,
    pick.item,
    units,
    contest.items.size,
  )
  prove supplied.supplied.sum() == flow.supplied.sum() + units
  @routed(contest, supplied, tier, pick, units)
}

// The units of a bundle's picks that are for this pool, in its first `count` portions.
spec fn picked_from(picks: [Pick], owners: [Size], pool: Int, count: Int) -> Int {
  picks.sum(
    pick => if pick.slot < count and owners.get(pick.slot) is some(owner) and owner == pool {
      pick.units
    } else {
      0
    }
  )
}

proof fn picks_meet_need(
  picks: [Pick],
  portions: [Portion],
  owners: [Size],
  pool: Int,
  count: Int,
) {
  require owners.size == portions.size, 0 <= count <= portions.size
  require every at, portion in portions { units_in_slot(picks, at) == portion.count }
  claim picked_from(picks, owners, pool, count) == at_pool(owners, counts(portions), pool, count)

  if count > 0 { picks_meet_need(picks, portions, owners, pool, count - 1) }
}

spec fn Network.with_picks(
  self,
  contest: Contest,
  flow: Flow,
  tier: Size,
  times: Int,
  picks: [Pick],
) -> Flow {
  require @is_for(contest),
    @has_shape(contest, flow),
    @is_direct(flow),
    tier < @tiers.size,
    times >= 0
  require every pick in picks { suits(pick, @tiers[tier], contest) }
  claim @has_shape(contest, result) and @is_direct(result) and result.uses == flow.uses
  claim every item, units in flow.supplied {
    result.supplied[item] == units + units_picked(picks, times, item)
  }

  claim result.supplied.sum() >= flow.supplied.sum() + if picks.size > 0 { times } else { 0 }
  claim @gain(contest, result)
    == @gain(contest, flow) + percent_of_each(picks, contest.items, @tiers[tier].percent) * times
  claim every pool in 0..@pool_count {
    @surplus(result, pool, @links.size)
      == @surplus(flow, pool, @links.size)
        + picked_from(picks, @portion_pools[tier], pool, @portion_pools[tier].size) * times
  }

  pick = picks.last() else return flow
  before = @with_picks(contest, flow, tier, times, picks[..picks.size - 1])
  @sent(contest, before, tier, pick, pick.units * times)
}

// The flow balances, has just these bundles' units and uses, and gains at least what they save.
spec fn Network.carries(self, contest: Contest, flow: Flow, bundles: [Bundle]) -> Bool {
  @has_shape(contest, flow)
    and @is_direct(flow)
    and @balances(flow)
    and @gain(contest, flow) >= saving_of(bundles)
    and (every item, units in flow.supplied {
      units == units_bundled(bundles, item) and units >= 0
    })
    and (every uses in flow.uses { 0 <= uses <= flow.supplied.sum() })
    and every rule in 0..contest.rules.size {
      at_pool(@rules(), flow.uses, rule, @tiers.size) == times_used(bundles, rule)
    }
}

spec fn zeros(size: Int) -> List<Int> { range_list(0, size).map(_ => 0) }

proof fn zeros_add_nothing(owners: [Size], weights: [Int], size: Int, pool: Int, count: Int) {
  claim at_pool(owners, zeros(size), pool, count) == 0
    and weighted(weights, zeros(size), count) == 0

  if count > 0 { zeros_add_nothing(owners, weights, size, pool, count - 1) }
}

spec fn Network.empty_flow(self, contest: Contest) -> Flow {
  opaque

  claim @carries(contest, result, [])

  (tiers, items, links) = (@tiers.size, contest.items.size, @links.size)
  flow = Flow { uses: zeros(tiers), supplied: zeros(items), crossing: zeros(links) }
  proof zeros_add_nothing([], item_prices(contest), items, 0, items)
  proof zeros_add_nothing([], @bases(), tiers, 0, tiers)
  proof zeros_add_nothing([], @link_gains(), links, 0, links)
  prove every pool in 0..@pool_count {
    @entering(flow, pool, links) == 0
      and @surplus(flow, pool, links) == 0
      and weighted(@needs(pool), flow.uses, tiers) == 0
  } by {
    zeros_add_nothing(@item_pools, [], items, pool, @item_pools.size)
    zeros_add_nothing(@starts(), [], links, pool, links)
    zeros_add_nothing(@ends(), [], links, pool, links)
    zeros_add_nothing([], @needs(pool), tiers, pool, tiers)
  }

  flow
}

// Adds a bundle, as uses of a tier that covers it.
spec fn Network.with_bundle(
  self,
  contest: Contest,
  before: Flow,
  tier: Size,
  bundle: Bundle,
) -> Flow {
  opaque

  require @is_for(contest), @has_shape(contest, before), @is_direct(before), @balances(before)
  require bundle.is_complete(contest.items, contest.rules), bundle.picks.size > 0
  require tier < @tiers.size, @tiers[tier].rule == bundle.rule
  require @tiers[tier].covers(contest.rules[bundle.rule].offer(), bundle.picks, contest.items)
  claim @has_shape(contest, result) and @is_direct(result) and @balances(result)
  claim @gain(contest, result) >= @gain(contest, before) + bundle.saving
  claim result.uses == increased(before.uses, tier, bundle.times)
  claim result.supplied.sum() >= before.supplied.sum() + bundle.times
  claim every item, units in before.supplied {
    result.supplied[item] == units + units_picked(bundle.picks, bundle.times, item)
  }

  placed = @tiers[tier].placed(bundle.picks, contest.items)
  filled = @with_picks(contest, before, tier, bundle.times, placed)
  flow = Flow { ..filled, uses: increased(before.uses, tier, bundle.times) }
  portions = @tiers[tier].portions
  proof weighted_increased(@bases(), before.uses, tier, bundle.times, @tiers.size)
  prove bundle.saving
    <= (@tiers[tier].base + percent_of_each(placed, contest.items, @tiers[tier].percent))
      * bundle.times
  prove every item in 0..contest.items.size {
    units_picked(placed, bundle.times, item) == units_picked(bundle.picks, bundle.times, item)
  } by {
    picks_repeat(placed, bundle.times, item)
    picks_repeat(bundle.picks, bundle.times, item)
  }

  prove every pool in 0..@pool_count {
    @surplus(flow, pool, @links.size) == weighted(@needs(pool), flow.uses, @tiers.size)
  } by {
    picks_meet_need(placed, portions, @portion_pools[tier], pool, portions.size)
    weighted_increased(@needs(pool), before.uses, tier, bundle.times, @tiers.size)
  }

  flow
}

spec fn Network.flow_of(self, contest: Contest, bundles: [Bundle]) -> Flow {
  require @is_for(contest),
    every bundle in bundles { bundle.is_complete(contest.items, contest.rules) }
  claim @carries(contest, result, bundles)

  bundle = bundles.last() else return @empty_flow(contest)
  before = @flow_of(contest, bundles[..bundles.size - 1])
  offer = contest.rules[bundle.rule].offer()
  prove bundle.picks.size > 0
  prove any_covers(@tiers, bundle.rule, offer, bundle.picks, contest.items)
  tier = @tiers.find_where(
    each => each.rule == bundle.rule and each.covers(offer, bundle.picks, contest.items)
  ) else return before
  flow = @with_bundle(contest, before, tier, bundle)
  prove every rule in 0..contest.rules.size {
    at_pool(@rules(), flow.uses, rule, @tiers.size) == times_used(bundles, rule)
  } by {
    at_pool_increased(@rules(), before.uses, tier, bundle.times, rule, @tiers.size)
  }

  flow
}
