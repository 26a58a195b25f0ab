// Reads a solution of a network's program back as bundles.

part of network

// Follows a solution's units from the items to the slots. Any bundle that saves nothing is left
// out, which can only lower the total.
pub fn Network.bundles(
  self,
  contest: Contest,
  solution: [Int],
  edit budget: Budget,
) -> List<Bundle> {
  proved require @is_for(contest), @is_flow(contest, solution)
  claim budget.left <= old budget.left
  claim if succeeds { is_allowed(contest.items, contest.rules, result) }
  claim if succeeds and @has_only_fixed_price_rules(contest) {
    saving_of(result) >= @gain_of_flow(contest, solution)
  }

  claim if succeeds { pick_count(result) <= old budget.left - budget.left }

  spec flow = @flow_in(contest, solution)
  var piles = @supply(contest, solution)
  spec supplied = piles
  @cross_links(edit piles, contest, solution)

  var bundles = List<Bundle>()
  for at in 0..@tiers.size {
    invariant every pool, pile in piles {
      units_in(pile) == @surplus(flow, pool, @links.size) - weighted(@needs(pool), flow.uses, at)
    }

    invariant every rule in 0..contest.rules.size {
      times_used(bundles, rule) <= at_pool(@rules(), flow.uses, rule, at)
    }

    invariant every item, units in flow.supplied {
      units_bundled(bundles, item) + total_units_of(piles, item) <= units
    }

    invariant if @has_only_fixed_price_rules(contest) {
      saving_of(bundles) + total_worth(piles, contest.items)
        >= total_worth(supplied, contest.items) + weighted(@bases(), flow.uses, at)
    }

    prove every pool, pile in piles { @needs(pool)[at] * flow.uses[at] <= units_in(pile) } by {
      tiers_have_enough(self, contest, solution, pool, at + 1)
    }

    budget.spend(steps_per_pick * @tiers[at].portions.size)
    taken = @take_for_portions(edit piles, contest, at, solution[at])
    dealt = deal(contest.items, contest.rules, @tiers[at], solution[at], taken, edit budget)
    bundles.append(dealt)
  }

  proof empty_piles_are_worthless(piles, contest.items)
  prove if @has_only_fixed_price_rules(contest) {
    weighted(@link_gains(), flow.crossing, @links.size) == 0
  }

  // Two tiers of a rule may have been dealt the same items.
  if @tells_prices_apart() { listed_once(bundles, contest.items, contest.rules) } else { bundles }
}

// There's a pile for each pool, which only has items of that pool's categories.
spec fn Network.may_hold(self, piles: [List<Lot>], items: [Item]) -> Bool {
  piles.size == @pools.size and every at, pool in @pools { may_be_in(piles[at], pool, items) }
}

spec fn may_be_in(pile: [Lot], pool: Pool, items: [Item]) -> Bool {
  every item: Size {
    if units_of(pile, item) > 0 { item < items.size and pool.may_hold(items[item]) }
  }
}

// Returns a pile for each pool, with the bundled units of its items.
fn Network.supply(self, contest: Contest, solution: [Int]) -> List<List<Lot>> {
  spec flow = @flow_in(contest, solution)

  proved require @is_for(contest), @has_shape(contest, flow), @keeps_limits(contest, flow)
  claim @may_hold(result, contest.items)
  claim every pool, pile in result { units_in(pile) == @surplus(flow, pool, 0) }
  claim every item, units in flow.supplied { total_units_of(result, item) == units }
  claim total_worth(result, contest.items)
    == weighted(item_prices(contest), flow.supplied, contest.items.size)

  var piles = List.filled(@pool_count, List<Lot>())
  for item, owner in @item_pools {
    invariant @may_hold(piles, contest.items)
    invariant every pool, pile in piles {
      units_in(pile) == at_pool(@item_pools, flow.supplied, pool, item)
    }

    invariant every other, amount in flow.supplied {
      total_units_of(piles, other) == if other < item { amount } else { 0 }
    }

    invariant total_worth(piles, contest.items)
      == weighted(item_prices(contest), flow.supplied, item)

    units = solution[@item_column(item)]
    if units > 0 { piles[owner].push(Lot { item, units }) }
  }

  piles
}

fn Network.cross_links(self, edit piles: [List<Lot>], contest: Contest, solution: [Int]) {
  spec flow = @flow_in(contest, solution)

  proved require @is_for(contest), @is_flow(contest, solution), @may_hold(piles, contest.items)
  proved require every pool, pile in piles { units_in(pile) == @surplus(flow, pool, 0) }
  claim @may_hold(piles, contest.items) and are_divided(old piles, piles, [], contest.items)
  claim every pool, pile in piles { units_in(pile) == @surplus(flow, pool, @links.size) }

  for at, link in @links {
    invariant @may_hold(piles, contest.items) and are_divided(old piles, piles, [], contest.items)
    invariant every pool, pile in piles { units_in(pile) == @surplus(flow, pool, at) }

    proof link_has_enough(self, contest, solution, at)
    moved = take_units(edit piles[link.from], solution[@link_column(at)])
    prove may_be_in(moved, @pools[link.from], contest.items)
    prove may_be_in(moved, @pools[link.to], contest.items)
    piles[link.to].append(moved)
  }
}

// Returns a pile for each of a tier's portions.
fn Network.take_for_portions(
  self,
  edit piles: [List<Lot>],
  contest: Contest,
  tier: Size,
  uses: Quantity,
) -> List<List<Lot>> {
  spec portions = @tiers[tier].portions
  spec slots = contest.rules[@tiers[tier].rule].slots

  proved require @is_for(contest), tier < @tiers.size, @may_hold(piles, contest.items)
  proved require every pool, pile in piles {
    need(portions, @portion_pools[tier], pool) * uses <= units_in(pile)
  }

  claim @may_hold(piles, contest.items) and are_divided(old piles, piles, result, contest.items)
  claim are_ready(result, contest.items, slots, portions, uses)
  claim every pool, pile in old piles {
    units_in(piles[pool]) == units_in(pile) - need(portions, @portion_pools[tier], pool) * uses
  }

  var taken = List<List<Lot>>()
  for at, portion in @tiers[tier].portions {
    invariant @may_hold(piles, contest.items)
      and are_divided(old piles, piles, taken, contest.items)
    invariant are_ready(taken, contest.items, slots, portions[..at], uses)
    invariant every pool, pile in old piles {
      units_in(piles[pool])
        == units_in(pile) - at_pool(@portion_pools[tier], counts(portions), pool, at) * uses
    }

    proof portion_is_within_need(portions, @portion_pools[tier], at, uses)
    taken.push(dearest_last(take_units(edit piles[@portion_pools[tier][at]], portion.count * uses)))
  }

  taken
}
