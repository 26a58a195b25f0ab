// Writes a network as an integer program. Each pool is a row: as many units leave it as enter.

part of network

// The gain is the saving.
pub fn Network.program(self, contest: Contest) -> Program {
  proved require @is_for(contest)
  claim @is_written_as(contest, result) and @are_wide_enough(contest, result.ranges)

  var columns = List<Column>(), ranges = List<Range>()
  capacities = @capacities(contest)
  for at, tier in @tiers {
    invariant columns.size == at and @are_columns(contest, columns, ranges)

    entries = tier_entries(tier, @portion_pools[at])
    var most: Int = contest.rules[tier.rule].limit else Int.max_value()
    for entry in entries {
      invariant most <= limit_of(contest, tier.rule)
        and @is_most_uses(contest, tier, @portion_pools[at], most)

      most = min(most, capacities[entry.row] / -entry.factor)
    }

    columns.push(Column { gain: tier.base, entries })
    ranges.push(Range { low: 0, high: most })
  }

  for at, item in contest.items {
    invariant columns.size == @item_column(at) and @are_columns(contest, columns, ranges)

    columns.push(Column { gain: item.price, entries: [Entry { row: @item_pools[at], factor: 1 }] })
    ranges.push(Range { low: 0, high: item.quantity })
  }

  for at, link in @links {
    invariant columns.size == @link_column(at) and @are_columns(contest, columns, ranges)
    invariant @are_wide_enough(contest, ranges)

    entries: List<Entry> = [Entry { row: link.from, factor: -1 }, Entry { row: link.to, factor: 1 }]
    columns.push(Column { gain: link.gain, entries })
    ranges.push(Range { low: 0, high: capacities[link.from] })
  }

  Program { row_count: @pool_count, columns, ranges, decision_count: @tiers.size }
}

// A tier's range keeps it within its rule's limit. This adds sums that do so for a rule's tiers
// together.
pub fn Network.limited_program(self, contest: Contest, edit budget: Budget) -> Program {
  proved require @is_for(contest)
  claim budget.left <= old budget.left
  claim if succeeds { @is_solved_by(contest, result) }

  var written = @program(contest)
  spec unlimited = written
  limits = @shared_limits(contest)
  budget.spend(limits.size * written.entry_count())
  written.add_limits(limits)
  proof limits_are_enough(self, contest, unlimited, limits, written)
  written
}

fn Network.shared_limits(self, contest: Contest) -> List<Limit> {
  claim @are_shared_limits(contest, result, contest.rules.size)

  var limits = List<Limit>()
  for rule, terms in @uses_by_rule(contest) {
    if terms.size > 1 and contest.rules[rule].limit is some(most) {
      limits.push(Limit { terms, most })
    }
  }

  limits
}

// A cut in one tier is made up for by another, so the search should cut these totals. There's one
// for each rule with several tiers, and for a percentage off the cheapest, one for its uses at each
// price or more. They will be the columns from `first_column` on.
pub fn Network.totals(self, contest: Contest, first_column: Size) -> List<List<Multiple>> {
  var totals = List<List<Multiple>>()
  for rule, terms in @uses_by_rule(contest) {
    if terms.size <= 1 { continue }
    if contest.rules[rule].offer() is not :percent_off_cheapest(_) {
      totals.push(terms)
      continue
    }

    var so_far = terms[0]
    for term in terms[1..] {
      totals.push([so_far, term])
      so_far = Multiple { column: first_column + totals.size - 1, factor: 1 }
    }
  }

  totals
}

// The columns that add up to the times that each rule is used.
fn Network.uses_by_rule(self, contest: Contest) -> List<List<Multiple>> {
  claim result.size == contest.rules.size
  claim every rule, terms in result { @are_uses_of(terms, rule, @tiers.size) }

  var sums = List.filled(contest.rules.size, List<Multiple>())
  for column, tier in @tiers {
    invariant every rule, terms in sums { @are_uses_of(terms, rule, column) }

    sums[tier.rule].push(Multiple { column, factor: 1 })
  }

  sums
}

// For each pool, a number of units that can't be exceeded.
fn Network.capacities(self, contest: Contest) -> List<Int> {
  require @item_pools.size == contest.items.size
  claim result.size == @pool_count and quantities(contest).sum() <= Int.max_value()
  claim every pool, units in result { units == @capacity(contest, pool, @links.size) }

  var capacities = List.filled(@pool_count, 0)
  for at, item in contest.items {
    invariant every pool, units in capacities {
      units == at_pool(@item_pools, quantities(contest), pool, at)
    }

    invariant capacities.sum() == quantities(contest)[..at].sum()

    capacities[@item_pools[at]] += item.quantity
  }

  // A unit that can reach a pool by two routes is counted twice, but there are only so many in all.
  all_units = capacities.sum()
  for done, link in @links {
    invariant every pool, units in capacities { units == @capacity(contest, pool, done) }

    capacities[link.to] += min(capacities[link.from], all_units - capacities[link.to])
  }

  capacities
}

// What one use of a tier takes from each pool.
fn tier_entries(tier: Tier, owners: [Size]) -> List<Entry> {
  claim every pool: Size {
    factor_in(result, pool) == -need(tier.portions, owners, pool)
  }

  claim every entry in result {
    entry.factor == -need(tier.portions, owners, entry.row) and entry.factor < 0
  }

  var taken = Map<Size, Int>()
  for at, portion in tier.portions {
    invariant every pool: Size {
      (taken.get(pool) else 0) == at_pool(owners, counts(tier.portions), pool, at)
    }

    invariant every _, units in taken { units > 0 }

    taken.get_or_insert(owners[at], 0) += portion.count
  }

  var entries = List<Entry>()
  for row, units in taken {
    invariant every pool: Size {
      factor_in(entries, pool) == if _rest.has(pool) { 0 } else { -(taken.get(pool) else 0) }
    }

    invariant every entry in entries {
      entry.factor == -need(tier.portions, owners, entry.row) and entry.factor < 0
    }

    entries.push(Entry { row, factor: -units })
  }

  entries
}
