// Why no pool runs out while a solution's units are followed from the items to the slots.

part of network

proof fn link_has_enough(network: Network, contest: Contest, solution: [Int], at: Int) {
  spec flow = network.flow_in(contest, solution)
  spec pool = network.links[at].from

  require network.is_for(contest), network.is_flow(contest, solution), 0 <= at < network.links.size

  claim flow.crossing[at] <= network.surplus(flow, pool, at)

  // No later link adds to the pool, and it doesn't end with less than nothing.
  at_pool_stays(network.ends(), flow.crossing, pool, at, network.links.size)
  tiers_have_enough(network, contest, solution, pool, 0)
}

// The pool has what the first `count` tiers take from it.
proof fn tiers_have_enough(
  network: Network,
  contest: Contest,
  solution: [Int],
  pool: Int,
  count: Int,
) {
  spec flow = network.flow_in(contest, solution)

  require network.is_for(contest), network.is_flow(contest, solution)
  require 0 <= pool < network.pool_count, 0 <= count <= network.tiers.size
  decreases network.tiers.size - count

  claim weighted(network.needs(pool), flow.uses, count)
    <= network.surplus(flow, pool, network.links.size)

  if count < network.tiers.size {
    tiers_have_enough(network, contest, solution, pool, count + 1)
  }
}

proof fn portion_is_within_need(portions: [Portion], owners: [Size], at: Int, uses: Int) {
  require owners.size == portions.size, 0 <= at < portions.size, uses >= 0
  claim at_pool(owners, counts(portions), owners[at], at) * uses + portions[at].count * uses
    <= need(portions, owners, owners[at]) * uses
}
