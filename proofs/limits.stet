// Why a contest's program, with its limits, has a solution for every grouping, and none that uses a
// rule too often.

part of network

pub spec fn Network.is_solved_by(self, contest: Contest, written: Program) -> Bool {
  (every values: List<Int> {
    if written.is_solution(values) { @starts_with_flow(contest, values) }
  })
    and every gain: i128 {
      if written.cannot_beat(gain) { none_saves_more(contest.items, contest.rules, gain) }
    }
}

pub spec fn Network.starts_with_flow(self, contest: Contest, values: [Int]) -> Bool {
  @column_count() <= values.size and @is_flow(contest, values[..@column_count()])
}

// The terms add up the uses of those of the first `count` tiers that are this rule's.
spec fn Network.are_uses_of(self, terms: [Multiple], rule: Int, count: Int) -> Bool {
  0 <= count <= @tiers.size
    and terms.size == @rules()[..count].count(each => each == rule)
    and (every term in terms { term.column < count })
    and every values: List<Int> {
      value_of(terms, values) == at_pool(@rules(), values, rule, count)
    }
}

spec fn Network.is_limit_of(self, contest: Contest, limit: Limit, rule: Int) -> Bool {
  contest.rules.get(rule) is some(found)
    and found.limit is some(most)
    and limit.most == most
    and @are_uses_of(limit.terms, rule, @tiers.size)
}

// There's one for each of the first `count` rules that has a limit and several tiers.
spec fn Network.are_shared_limits(self, contest: Contest, limits: [Limit], count: Int) -> Bool {
  count <= contest.rules.size
    and (every limit in limits {
      any rule in 0..count { @is_limit_of(contest, limit, rule) }
    })
    and every rule in 0..count {
      contest.rules[rule].limit is none
        or @rules().count(each => each == rule) <= 1
        or any limit in limits { @is_limit_of(contest, limit, rule) }
    }
}

proof fn at_pool_is_bounded(owners: [Size], amounts: [Int], pool: Int, most: Int, count: Int) {
  require 0 <= count <= owners.size, owners.size == amounts.size
  require every at, owner in owners { owner != pool or amounts[at] <= most }
  claim at_pool(owners, amounts, pool, count) <= owners[..count].count(each => each == pool) * most

  if count > 0 { at_pool_is_bounded(owners, amounts, pool, most, count - 1) }
}

proof fn later_amounts_are_unread(
  owners: [Size],
  amounts: [Int],
  longer: [Int],
  pool: Int,
  count: Int,
) {
  require count <= amounts.size, amounts.is_prefix_of(longer)
  claim at_pool(owners, amounts, pool, count) == at_pool(owners, longer, pool, count)

  if count > 0 {
    later_amounts_are_unread(owners, amounts, longer, pool, count - 1)
  }
}

proof fn solution_is_flow(
  network: Network,
  contest: Contest,
  written: Program,
  limits: [Limit],
  values: [Int],
) {
  require network.is_written_as(contest, written), written.is_solution_within(limits, values)
  require network.are_shared_limits(contest, limits, contest.rules.size)
  claim network.is_flow(contest, values)
    and network.gain_of_flow(contest, values) == total_gain(written.columns, values)

  flow = network.flow_in(contest, values)
  program_describes_flow(network, contest, written, flow)
  prove network.keeps_limits(contest, flow)
  prove every at, rule in contest.rules {
    if rule.limit is some(most) {
      at_pool(network.rules(), flow.uses, at, network.tiers.size) <= most
    }
  } by {
    later_amounts_are_unread(network.rules(), flow.uses, values, at, network.tiers.size)
    at_pool_is_bounded(network.rules(), flow.uses, at, limit_of(contest, at), network.tiers.size)
  }
}

proof fn grouping_is_solution(
  network: Network,
  contest: Contest,
  written: Program,
  limits: [Limit],
  bundles: [Bundle],
  flow: Flow,
) {
  require network.is_written_as(contest, written), network.are_wide_enough(contest, written.ranges)
  require network.are_shared_limits(contest, limits, contest.rules.size)
  require is_allowed(contest.items, contest.rules, bundles), network.carries(contest, flow, bundles)
  claim written.is_solution_within(limits, flow.values())
  claim total_gain(written.columns, flow.values()) >= saving_of(bundles)

  // Each use takes a unit, so even the uses of a rule with no limit fit in an Int.
  smaller_amounts([], flow.supplied, quantities(contest), 0, contest.items.size)
  prove every at, tier in network.tiers {
    flow.uses[at] <= at_pool(network.rules(), flow.uses, tier.rule, network.tiers.size)
  }

  flow_is_solution(network, contest, written, flow)
  prove every limit in limits {
    every rule in 0..contest.rules.size {
      if network.is_limit_of(contest, limit, rule) { limit.allows(flow.values()) }
    }
  } by {
    later_amounts_are_unread(network.rules(), flow.uses, flow.values(), rule, network.tiers.size)
  }
}

proof fn limits_are_enough(
  network: Network,
  contest: Contest,
  written: Program,
  limits: [Limit],
  limited: Program,
) {
  require network.is_for(contest),
    network.is_written_as(contest, written),
    network.are_wide_enough(contest, written.ranges)
  require network.are_shared_limits(contest, limits, contest.rules.size),
    limited.is_limited(written, limits)
  claim network.is_solved_by(contest, limited)

  prove every values: List<Int> {
    if limited.is_solution(values) { network.starts_with_flow(contest, values) }
  } by {
    solution_is_flow(network, contest, written, limits, values[..written.columns.size])
  }

  prove every gain: i128 {
    every other: List<Bundle> {
      if limited.cannot_beat(gain) and is_allowed(contest.items, contest.rules, other) {
        saving_of(other) <= gain
      }
    }
  } by {
    spec flow = network.flow_of(contest, other)
    grouping_is_solution(network, contest, written, limits, other, flow)
    spec longer = with_sums(flow.values(), limits)
    prove limited.is_solution(longer) and longer[..written.columns.size] == flow.values()
  }
}
