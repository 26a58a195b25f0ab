// Builds the pools that a contest's units flow through, from its items to the portions of its
// tiers. network/writing.stet writes that as an integer program, and network/reading.stet reads a
// solution back as bundles.

part network/reading, network/writing
part proofs/capacities, proofs/flows, proofs/limits, proofs/routes, proofs/shortages

import ./basket { Item, Quantity, Slot }
import ./budget { Budget, steps_per_pick, steps_to_read }
import ./contests { Contest }
import ./grouping {
  Bundle, Pick, is_allowed, listed_once, none_saves_more, percent_of_each, pick_count, picks_repeat,
  saving_of, times_used, units_bundled, units_in_slot, units_picked,
}
import ./lots {
  Lot, are_divided, are_ready, deal, dearest_last, empty_piles_are_worthless, take_units,
  total_units_of, total_worth, units_in, units_of,
}
import ./pools {
  Link, Pool, Pools, all_feed, are_connected, are_in_order, has_no_demand, is_fed, is_linked,
  is_pool_for,
}
import ./solver/program {
  Column, Entry, Limit, Multiple, Program, Range, factor_in, row_sum, total_gain, value_of,
  with_sums,
}
import ./tiers { Band, Portion, Tier, any_covers, any_price, are_tiers_for }

// Pools are given by number. Only the proofs need `pools`, which says what each one is for, and
// `priced`, which has the categories whose items are told apart by price.
pub type Network {
  pub readonly tiers: List<Tier>,
  pool_count: Size,
  pools: ProofOnly<List<Pool>>,
  priced: ProofOnly<Set<Text>>,
  item_pools: List<Size>,
  portion_pools: List<List<Size>>,
  links: List<Link>,
}
  claim @pools.size == @pool_count and all_feed(@links, @pools) and are_in_order(@links)

// An item's units can get to a portion's pool just if the portion accepts them.
pub spec fn Network.is_for(self, contest: Contest) -> Bool {
  are_tiers_for(@tiers, contest.items, contest.rules)
    and are_item_pools(@item_pools, contest.items, @pools, @priced)
    and (every tier in @tiers { has_prices(tier, contest, @priced) })
    and @portion_pools.size == @tiers.size
    and (every at, tier in @tiers { are_portion_pools(@portion_pools[at], tier, contest, @pools) })
    and are_connected(@pools, @links)
}

pub spec fn are_item_pools(numbers: [Size], items: [Item], all: [Pool], priced: Set<Text>) -> Bool {
  numbers.size == items.size and every at, item in items {
    is_pool_for(all, numbers[at], :supply, item.categories, band_for(item, priced))
  }
}

pub spec fn has_prices(tier: Tier, contest: Contest, priced: Set<Text>) -> Bool {
  if tells_prices_apart(tier) and contest.rules.get(tier.rule) is some(rule) {
    every slot in rule.slots {
      every category in slot.accepts { priced.has(category) }
    }
  } else {
    true
  }
}

pub spec fn are_portion_pools(numbers: [Size], tier: Tier, contest: Contest, all: [Pool]) -> Bool {
  tier.is_of(contest.rules)
    and numbers.size == tier.portions.size
    and every at, portion in tier.portions {
      is_portion_pool(all, numbers[at], tier, portion, contest.rules[tier.rule].slots[portion.slot])
    }
}

pub spec fn is_portion_pool(
  all: [Pool],
  number: Size,
  tier: Tier,
  portion: Portion,
  slot: Slot,
) -> Bool {
  if not tells_prices_apart(tier) {
    return is_pool_for(all, number, :demand, slot.accepts, any_price)
  }

  all.get(number) is some(pool)
    and pool.role is :offer
    and pool.categories == slot.accepts
    and pool.band == portion.band
    and pool.percent == tier.percent
}

// The columns of its program, and so the values of a solution, are in this order: the times that
// each tier is used, each item's units that are bundled, and the units that cross each link. So a
// tier's column is its own position. Any sums come after these, and aren't in `column_count`.
fn Network.item_column(self, item: Int) -> Int { @tiers.size + item }
fn Network.link_column(self, link: Int) -> Int { @item_column(@item_pools.size) + link }
pub fn Network.column_count(self) -> Int { @link_column(@links.size) }

pub fn Network.new(contest: Contest, take tiers: List<Tier>, edit budget: Budget) -> Network {
  proved require are_tiers_for(tiers, contest.items, contest.rules)
  claim budget.left <= old budget.left
  claim if succeeds { result.is_for(contest) }

  priced = priced_categories(contest, tiers, edit budget)
  var known = Pools.new()
  var item_pools = List<Size>(), portion_pools = List<List<Size>>()
  for done, item in contest.items {
    invariant are_item_pools(item_pools, contest.items[..done], known.all, priced)
      and has_no_demand(known.all)

    item_pools.push(known.find_or_add(:supply, item.categories, band_for(item, priced)))
  }

  for done, tier in tiers {
    invariant are_item_pools(item_pools, contest.items, known.all, priced)
    invariant portion_pools.size == done and every at in 0..done {
      are_portion_pools(portion_pools[at], tiers[at], contest, known.all)
    }

    previous = if done > 0 { tiers[done - 1].portions[..] } else { [] }
    portion_pools.push(pools_for(tier, previous, contest, edit known, edit budget))
  }

  Network {
    tiers,
    pool_count: known.count(),
    pools: proof_only(known.all),
    priced: proof_only(priced),
    item_pools,
    portion_pools,
    links: known.links,
  }
}

// Whether it matters to the tier which units it gets, beyond what they cost in all.
fn tells_prices_apart(tier: Tier) -> Bool {
  tier.percent != 100 or tier.portions.any(portion => portion.band != any_price)
}

// Whether any of its tiers does. This is about the network's shape, and not the kind of offer: a
// fixed price never tells prices apart, but neither does 100% off.
pub fn Network.tells_prices_apart(self) -> Bool { @tiers.any(tier => tells_prices_apart(tier)) }

// The categories whose items have to be told apart by price.
fn priced_categories(contest: Contest, tiers: [Tier], edit budget: Budget) -> Set<Text> {
  claim budget.left <= old budget.left
  claim if succeeds {
    every tier in tiers { has_prices(tier, contest, result) }
  }

  var priced = Set<Text>()
  for tier in tiers {
    if not tells_prices_apart(tier) { continue }
    for slot in contest.rules[tier.rule].slots {
      budget.spend(steps_to_read(slot.accepts))
      priced.extend(slot.accepts)
    }
  }

  priced
}

pub fn band_for(item: Item, priced: Set<Text>) -> Band {
  is_priced = item.categories.any(category => priced.has(category))
  if is_priced { Band { low: item.price, high: item.price } } else { any_price }
}

fn pools_for(
  tier: Tier,
  previous: [Portion],
  contest: Contest,
  edit known: Pools,
  edit budget: Budget,
) -> List<Size> {
  proved require tier.is_of(contest.rules)
  claim budget.left <= old budget.left
  claim (old known.all).is_prefix_of(known.all)
  claim if succeeds { are_portion_pools(result, tier, contest, known.all) }

  slots = contest.rules[tier.rule].slots
  is_priced = tells_prices_apart(tier)
  var numbers = List<Size>()
  for at, portion in tier.portions {
    invariant (old known.all).is_prefix_of(known.all) and numbers.size == at

    categories = slots[portion.slot].accepts
    if is_priced {
      pool = Pool { role: :offer, categories, band: portion.band, percent: tier.percent }
      numbers.push(known.find_or_add_offer(pool, previous.get(at)?.band, edit budget))
    } else {
      numbers.push(known.find_or_add(:demand, categories))
    }
  }

  numbers
}
