// What a contest's program means: its solutions are flows of units, and its gain is their saving.

part of network

// A solution's values, by tier, by item and by link.
spec data Flow { uses: List<Int>, supplied: List<Int>, crossing: List<Int> }

spec fn Flow.values(self) -> List<Int> { @uses + @supplied + @crossing }

// This says what the columns mean, so it's kept apart from the code's own way of finding them.
spec fn Network.flow_in(self, contest: Contest, values: [Int]) -> Flow {
  claim result.values() == values

  first_item = min(@tiers.size, values.size)
  first_link = min(first_item + contest.items.size, values.size)
  Flow {
    uses: values[..first_item],
    supplied: values[first_item..first_link],
    crossing: values[first_link..],
  }
}

// The total of those of the first `count` amounts that belong to this pool.
spec fn at_pool(owners: [Size], amounts: [Int], pool: Int, count: Int) -> Int {
  if count <= 0 { return 0 }
  last = count - 1
  at_pool(owners, amounts, pool, last)
    + if owners.get(last) is some(owner) and owner == pool { amounts.get(last) else 0 } else { 0 }
}

// The total of the first `count` amounts, each multiplied by its weight.
spec fn weighted(weights: [Int], amounts: [Int], count: Int) -> Int {
  if count <= 0 { return 0 }
  last = count - 1
  weighted(weights, amounts, last) + (weights.get(last) else 0) * (amounts.get(last) else 0)
}

spec fn item_prices(contest: Contest) -> List<Int> { contest.items.map(item => Int(item.price)) }
spec fn counts(portions: [Portion]) -> List<Int> { portions.map(portion => Int(portion.count)) }
spec fn Network.bases(self) -> List<Int> { @tiers.map(tier => tier.base) }
spec fn Network.rules(self) -> List<Size> { @tiers.map(tier => tier.rule) }
spec fn Network.link_gains(self) -> List<Int> { @links.map(link => link.gain) }
spec fn Network.starts(self) -> List<Size> { @links.map(link => link.from) }
spec fn Network.ends(self) -> List<Size> { @links.map(link => link.to) }

// What one use of a tier takes from a pool.
spec fn need(portions: [Portion], owners: [Size], pool: Int) -> Int {
  at_pool(owners, counts(portions), pool, portions.size)
}

spec fn Network.needs(self, pool: Int) -> List<Int> {
  claim result.size == @tiers.size
  claim every at, tier in @tiers {
    if at < @portion_pools.size { result[at] == need(tier.portions, @portion_pools[at], pool) }
  }

  range_list(0, @tiers.size).map(at => {
    if @tiers.get(at) is some(tier) and @portion_pools.get(at) is some(owners) {
      need(tier.portions, owners, pool)
    } else {
      0
    }
  })
}

// The units that enter a pool from its items, and by the first `count` links.
spec fn Network.entering(self, flow: Flow, pool: Int, count: Int) -> Int {
  at_pool(@item_pools, flow.supplied, pool, @item_pools.size)
    + at_pool(@ends(), flow.crossing, pool, count)
}

// What a pool has for its slots, once units have crossed the first `count` links.
spec fn Network.surplus(self, flow: Flow, pool: Int, count: Int) -> Int {
  @entering(flow, pool, count) - at_pool(@starts(), flow.crossing, pool, count)
}

spec fn Network.has_shape(self, contest: Contest, flow: Flow) -> Bool {
  flow.uses.size == @tiers.size
    and flow.supplied.size == contest.items.size
    and flow.crossing.size == @links.size
}

spec fn Network.balances(self, flow: Flow) -> Bool {
  every pool in 0..@pool_count {
    @surplus(flow, pool, @links.size) == weighted(@needs(pool), flow.uses, @tiers.size)
  }
}

spec fn limit_of(contest: Contest, rule: Size) -> Int {
  if contest.rules.get(rule) is some(found) and found.limit is some(limit) {
    limit
  } else {
    Int.max_value()
  }
}

spec fn Network.keeps_limits(self, contest: Contest, flow: Flow) -> Bool {
  (every at, item in contest.items { 0 <= (flow.supplied.get(at) else 0) <= item.quantity })
    and every at, tier in @tiers {
      0 <= (flow.uses.get(at) else 0) <= limit_of(contest, tier.rule)
    }
}

spec fn Network.keeps_shared_limits(self, contest: Contest, uses: [Int]) -> Bool {
  every at, rule in contest.rules {
    if rule.limit is some(limit) { at_pool(@rules(), uses, at, @tiers.size) <= limit }
  }
}

// Every offer is a fixed price, and the program counts just what it saves. A solution's bundles are
// then proved to save at least its gain. Unlike `tells_prices_apart`, this goes by the kind of
// offer, and only claims use it.
pub spec fn Network.has_only_fixed_price_rules(self, contest: Contest) -> Bool {
  (every link in @links { link.gain == 0 }) and every tier in @tiers {
    tier.rule < contest.rules.size
      and contest.rules[tier.rule].offer() is :price(price)
      and tier.base == -price
  }
}

spec fn Network.gain(self, contest: Contest, flow: Flow) -> Int {
  weighted(item_prices(contest), flow.supplied, contest.items.size)
    + weighted(@bases(), flow.uses, @tiers.size)
    + weighted(@link_gains(), flow.crossing, @links.size)
}

spec fn is_tier_column(
  column: Column,
  range: Range,
  contest: Contest,
  tier: Tier,
  owners: [Size],
) -> Bool {
  column.gain == tier.base
    and range.low == 0
    and range.high <= limit_of(contest, tier.rule)
    and every pool: Size {
      factor_in(column.entries, pool) == -need(tier.portions, owners, pool)
    }
}

spec fn is_item_column(column: Column, range: Range, item: Item, owner: Size) -> Bool {
  column.gain == item.price
    and range.low == 0
    and range.high == item.quantity
    and every pool: Size { factor_in(column.entries, pool) == Int(pool == owner) }
}

spec fn is_link_column(column: Column, range: Range, link: Link) -> Bool {
  column.gain == link.gain and range.low == 0 and every pool: Size {
    factor_in(column.entries, pool) == Int(pool == link.to) - Int(pool == link.from)
  }
}

// These are the program's first columns, or all of them.
pub spec fn Network.are_columns(
  self,
  contest: Contest,
  columns: [Column],
  ranges: [Range],
) -> Bool {
  first_item = @item_column(0)
  first_link = @link_column(0)
  @portion_pools.size == @tiers.size
    and @item_pools.size == contest.items.size
    and columns.size == ranges.size
    and columns.size <= @column_count()
    and every at, column in columns {
      if at < first_item {
        is_tier_column(column, ranges[at], contest, @tiers[at], @portion_pools[at])
      } else if at < first_link {
        is_item_column(
          column,
          ranges[at],
          contest.items[at - first_item],
          @item_pools[at - first_item],
        )
      } else {
        is_link_column(column, ranges[at], @links[at - first_link])
      }
    }
}

pub spec fn Network.is_written_as(self, contest: Contest, written: Program) -> Bool {
  written.row_count == @pool_count
    and written.columns.size == @column_count()
    and @are_columns(contest, written.columns, written.ranges)
}

proof fn first_columns_add_up(
  network: Network,
  contest: Contest,
  written: Program,
  flow: Flow,
  pool: Size,
  count: Int,
) {
  spec tiers = min(count, network.tiers.size)
  spec items = min(count - tiers, contest.items.size)
  spec links = count - tiers - items

  require network.is_written_as(contest, written),
    network.has_shape(contest, flow),
    0 <= count <= written.columns.size

  claim total_gain(written.columns[..count], flow.values())
    == weighted(item_prices(contest), flow.supplied, items)
      + weighted(network.bases(), flow.uses, tiers)
      + weighted(network.link_gains(), flow.crossing, links)
  claim row_sum(written.columns[..count], flow.values(), pool)
    == at_pool(network.item_pools, flow.supplied, pool, items)
      + at_pool(network.ends(), flow.crossing, pool, links)
      - at_pool(network.starts(), flow.crossing, pool, links)
      - weighted(network.needs(pool), flow.uses, tiers)

  if count > 0 {
    first_columns_add_up(network, contest, written, flow, pool, count - 1)
    prove written.columns[..count][..count - 1] == written.columns[..count - 1]
  }
}

proof fn program_describes_flow(network: Network, contest: Contest, written: Program, flow: Flow) {
  require network.is_written_as(contest, written), network.has_shape(contest, flow)
  claim written.balances(flow.values()) == network.balances(flow)
  claim total_gain(written.columns, flow.values()) == network.gain(contest, flow)

  first_columns_add_up(network, contest, written, flow, 0, written.columns.size)
  prove every pool in 0..network.pool_count {
    row_sum(written.columns, flow.values(), pool)
      == network.surplus(flow, pool, network.links.size)
        - weighted(network.needs(pool), flow.uses, network.tiers.size)
  } by {
    first_columns_add_up(network, contest, written, flow, pool, written.columns.size)
  }
}

pub spec fn Network.is_flow(self, contest: Contest, values: [Int]) -> Bool {
  flow = @flow_in(contest, values)
  @has_shape(contest, flow)
    and @balances(flow)
    and @keeps_limits(contest, flow)
    and @keeps_shared_limits(contest, flow.uses)
    and flow.crossing.all(units => units >= 0)
}

pub spec fn Network.gain_of_flow(self, contest: Contest, values: [Int]) -> Int {
  @gain(contest, @flow_in(contest, values))
}
