// Why the ranges of a contest's program rule out no flow that a grouping could have.

part of network

spec fn quantities(contest: Contest) -> List<Int> { contest.items.map(item => Int(item.quantity)) }

// The most units that can enter a pool from its items, and by the first `count` links.
pub spec fn Network.capacity(self, contest: Contest, pool: Int, count: Int) -> Int {
  if count <= 0 {
    return at_pool(@item_pools, quantities(contest), pool, @item_pools.size)
  }

  earlier = @capacity(contest, pool, count - 1)
  link = @links.get(count - 1) else return earlier
  if link.to != pool { return earlier }
  min(earlier + @capacity(contest, link.from, count - 1), quantities(contest).sum())
}

// A tier's range only stops at its rule's limit, or where a pool would have too few units.
spec fn Network.is_most_uses(
  self,
  contest: Contest,
  tier: Tier,
  owners: [Size],
  most: Int,
) -> Bool {
  most == limit_of(contest, tier.rule) or any pool in 0..@pool_count {
    need(tier.portions, owners, pool) * (most + 1) > @capacity(contest, pool, @links.size)
  }
}

// These are the program's first ranges, or all of them.
pub spec fn Network.are_wide_enough(self, contest: Contest, ranges: [Range]) -> Bool {
  first_link = @link_column(0)
  @portion_pools.size == @tiers.size
    and quantities(contest).sum() <= Int.max_value()
    and ranges.size <= @column_count()
    and every at, range in ranges {
      if at < @tiers.size {
        @is_most_uses(contest, @tiers[at], @portion_pools[at], range.high)
      } else {
        at < first_link
          or range.high >= @capacity(contest, @links[at - first_link].from, @links.size)
      }
    }
}

// No units go backward, and none enters a pool twice.
spec fn Network.is_direct(self, flow: Flow) -> Bool {
  flow.crossing.all(units => units >= 0)
    and every pool in 0..@pool_count { @entering(flow, pool, @links.size) <= flow.supplied.sum() }
}

spec fn Network.is_possible(self, contest: Contest, flow: Flow) -> Bool {
  @item_pools.size == contest.items.size
    and @portion_pools.size == @tiers.size
    and @has_shape(contest, flow)
    and @balances(flow)
    and @keeps_limits(contest, flow)
    and @is_direct(flow)
}

proof fn at_pool_grows(owners: [Size], amounts: [Int], pool: Int, fewer: Int, count: Int) {
  require amounts.all(amount => amount >= 0), 0 <= fewer <= count
  claim 0 <= at_pool(owners, amounts, pool, fewer) <= at_pool(owners, amounts, pool, count)

  if count > 0 {
    at_pool_grows(owners, amounts, pool, min(fewer, count - 1), count - 1)
  }
}

proof fn at_pool_stays(owners: [Size], amounts: [Int], pool: Int, fewer: Int, count: Int) {
  require 0 <= fewer <= count <= owners.size, every at in fewer..count { owners[at] != pool }
  claim at_pool(owners, amounts, pool, fewer) == at_pool(owners, amounts, pool, count)

  if count > fewer { at_pool_stays(owners, amounts, pool, fewer, count - 1) }
}

proof fn smaller_amounts(owners: [Size], amounts: [Int], larger: [Int], pool: Int, count: Int) {
  require 0 <= count <= amounts.size,
    amounts.size == larger.size,
    every at, amount in amounts { amount <= larger[at] }
  claim at_pool(owners, amounts, pool, count) <= at_pool(owners, larger, pool, count)
  claim amounts[..count].sum() <= larger[..count].sum()

  if count > 0 { smaller_amounts(owners, amounts, larger, pool, count - 1) }
}

// No tier or link takes more from a pool than enters it.
proof fn leaves_no_more_than_enters(network: Network, contest: Contest, flow: Flow, pool: Int) {
  spec entering = network.entering(flow, pool, network.links.size)

  require network.is_possible(contest, flow), 0 <= pool < network.pool_count

  claim every at, weight in network.needs(pool) {
    weight >= 0 and weight * flow.uses[at] <= entering
  }

  claim every at, link in network.links {
    if link.from == pool { flow.crossing[at] <= entering }
  }

  prove every at, weight in network.needs(pool) { weight >= 0 } by {
    at_pool_grows(
      network.portion_pools[at],
      counts(network.tiers[at].portions),
      pool,
      0,
      network.tiers[at].portions.size,
    )
  }
}

proof fn is_within_capacity(network: Network, contest: Contest, flow: Flow, pool: Int, count: Int) {
  require network.is_possible(contest, flow),
    0 <= pool < network.pool_count,
    0 <= count <= network.links.size
  decreases count
  claim network.entering(flow, pool, count) <= network.capacity(contest, pool, count)

  smaller_amounts(network.item_pools, flow.supplied, quantities(contest), pool, contest.items.size)
  if count > 0 {
    last = count - 1
    from = network.links[last].from
    is_within_capacity(network, contest, flow, pool, last)
    is_within_capacity(network, contest, flow, from, last)

    // All that crosses the last link had entered its first pool by the earlier ones.
    leaves_no_more_than_enters(network, contest, flow, from)
    at_pool_stays(network.ends(), flow.crossing, from, last, network.links.size)
    at_pool_grows(network.ends(), flow.crossing, pool, count, network.links.size)
  }
}

proof fn uses_are_in_range(network: Network, contest: Contest, flow: Flow, tier: Int, most: Int) {
  require network.is_possible(contest, flow), 0 <= tier < network.tiers.size
  require network.is_most_uses(contest, network.tiers[tier], network.portion_pools[tier], most)
  claim flow.uses[tier] <= most

  prove every pool in 0..network.pool_count {
    if flow.uses[tier] > most {
      need(network.tiers[tier].portions, network.portion_pools[tier], pool) * (most + 1)
        <= network.capacity(contest, pool, network.links.size)
    }
  } by {
    leaves_no_more_than_enters(network, contest, flow, pool)
    is_within_capacity(network, contest, flow, pool, network.links.size)
  }
}

proof fn flow_is_solution(network: Network, contest: Contest, written: Program, flow: Flow) {
  require network.is_written_as(contest, written), network.are_wide_enough(contest, written.ranges)
  require network.is_possible(contest, flow)
  claim written.is_solution(flow.values())
    and total_gain(written.columns, flow.values()) == network.gain(contest, flow)

  program_describes_flow(network, contest, written, flow)
  prove every at, range in written.ranges { range.low <= flow.values()[at] <= range.high } by {
    value_is_in_range(network, contest, written, flow, at)
  }
}

proof fn value_is_in_range(
  network: Network,
  contest: Contest,
  written: Program,
  flow: Flow,
  at: Int,
) {
  require network.is_written_as(contest, written), network.are_wide_enough(contest, written.ranges)
  require network.is_possible(contest, flow), 0 <= at < written.ranges.size
  claim written.ranges[at].low <= flow.values()[at] <= written.ranges[at].high

  link = at - network.link_column(0)
  if at < network.tiers.size {
    uses_are_in_range(network, contest, flow, at, written.ranges[at].high)
  } else if link >= 0 {
    leaves_no_more_than_enters(network, contest, flow, network.links[link].from)
    is_within_capacity(network, contest, flow, network.links[link].from, network.links.size)
  }
}
