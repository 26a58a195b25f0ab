// Why no pool runs out while a solution's units are followed from the items to the slots.

part of network

proof fn link_has_enough(network: Network, contest: Contest, solution: [Int], at: Int) {
  spec flow = flow_in(solution, contest)
  spec pool = network.links[at].from

  require network.is_for(contest), network.is_flow(contest, solution), 0 <= at < network.links.size

  claim flow.crossing[at] <= network.surplus(flow, pool, at)

  // No later link adds to the pool, and it doesn't end with less than nothing.
  at_pool_stays(network.ends(), flow.crossing, pool, at, network.links.size)
  rules_have_enough(network, contest, solution, pool, 0)
}

// The pool has what the first `count` rules take from it.
proof fn rules_have_enough(
  network: Network,
  contest: Contest,
  solution: [Int],
  pool: Int,
  count: Int,
) {
  spec flow = flow_in(solution, contest)

  require network.is_for(contest), network.is_flow(contest, solution)
  require 0 <= pool < network.pool_count, 0 <= count <= contest.rules.size
  decreases contest.rules.size - count

  claim weighted(network.needs(contest, pool), flow.uses, count)
    <= network.surplus(flow, pool, network.links.size)

  if count < contest.rules.size {
    slots = contest.rules[count].slots
    rules_have_enough(network, contest, solution, pool, count + 1)
    at_pool_grows(network.slot_pools[count], counts(slots), pool, 0, slots.size)
  }
}

proof fn slot_is_within_need(slots: [Slot], owners: [Size], at: Int, uses: Int) {
  require owners.size == slots.size, 0 <= at < slots.size, uses >= 0
  claim at_pool(owners, counts(slots), owners[at], at) * uses + slots[at].count * uses
    <= need(slots, owners, owners[at]) * uses
}
