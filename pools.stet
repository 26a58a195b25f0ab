// The pools that units flow through on their way from items to slots.
//
// There's a pool for each category. An item with several categories has a pool that feeds each of
// theirs, and a slot that accepts several has one that each of theirs feeds. Items or slots with
// the same categories share a pool, so the number of links doesn't depend on how many ways they can
// combine.
//
// That's enough for a fixed price, which saves a unit's whole price wherever it goes. Any other
// offer has to know what its units cost. So its items only share a pool if their prices are equal,
// and those pools feed the offer's own directly.

import ./basket { Item, Percent, overlap, percent_of }
import ./budget { Budget, steps_to_build, steps_to_read }
import ./tiers { Band, any_price }

pub type Role = supply | category | demand | offer

// Its units have prices in the band, and each saves `percent` of its price.
pub data Pool { role: Role, categories: List<Text>, band: Band = any_price, percent: Percent = 100 }

// `gain` is how much more a unit saves once it has crossed, which is never more than 0.
pub data Link { from: Size, to: Size, gain: Int = 0 }

// `all` has the pools by their numbers.
pub type Pools {
  numbers: Map<Pool, Size> = Map(),
  pub readonly all: ProofOnly<List<Pool>> = proof_only([]),
  pub readonly links: List<Link> = [],
}
  claim are_numbered(@numbers, @all)
  claim all_feed(@links, @all) and are_in_order(@links) and are_connected(@all, @links)

spec fn are_numbered(numbers: Map<Pool, Size>, all: [Pool]) -> Bool {
  numbers.size == all.size
    and (every pool, number in numbers { number < all.size and all[number] == pool })
    and every number, pool in all { numbers.get(pool) == number }
}

pub spec fn Pool.may_hold(self, item: Item) -> Bool {
  @band.has(item.price)
    and if @role is :supply {
      item.categories == @categories
    } else {
      overlap(item.categories, @categories)
    }
}

pub spec fn Pool.is_of(self, category: Text) -> Bool {
  @role is :category and @categories == [category] and @band == any_price and @percent == 100
}

// It's the pool of some items that have one price.
pub fn Pool.is_priced(self) -> Bool { @role is :supply and @band.low == @band.high }

// This offer's pool should be able to get the source's units.
pub spec fn Pool.draws_on(self, source: Pool) -> Bool {
  @role is :offer
    and source.is_priced()
    and @band.includes(source.band)
    and overlap(source.categories, @categories)
}

pub spec fn Pool.feeds(self, next: Pool) -> Bool {
  (@role is :supply and any category in @categories { next.is_of(category) })
    or (next.role is :demand
      and next.band == any_price
      and any category in next.categories { @is_of(category) })
    or next.draws_on(self)
    or (@role is :offer
      and next.role is :offer
      and next.band.includes(@band)
      and @categories == next.categories
      and @percent == next.percent)
}

// What a unit of this price saves here, compared with saving its whole price.
pub spec fn Pool.gain_at(self, price: Int) -> Int { price * @percent / 100 - price }

pub spec fn Pool.gain_to(self, next: Pool) -> Int {
  if @role is :supply and next.role is :offer { next.gain_at(@band.low) } else { 0 }
}

pub spec fn all_feed(links: [Link], all: [Pool]) -> Bool {
  every link in links { link.to < all.size and link.feeds(all, all[link.to]) }
}

pub spec fn Link.feeds(self, all: [Pool], next: Pool) -> Bool {
  @from < all.size and all[@from].feeds(next) and @gain == all[@from].gain_to(next)
}

// The links into a pool come before the links out of it.
pub spec fn are_in_order(links: [Link]) -> Bool {
  every later in 0..links.size {
    every at in 0..=later { links[at].from != links[later].to }
  }
}

// No two pools are alike. An offer's pool is fed by all that it draws on, and any other is linked
// with those of all of its categories.
pub spec fn are_connected(all: [Pool], links: [Link]) -> Bool {
  all.all_distinct(pool => pool) and are_offers_fed(all, links) and every number, pool in all {
    pool.role is :category | :offer
      or every category in pool.categories { is_linked(all, links, number, category) }
  }
}

pub spec fn are_offers_fed(all: [Pool], links: [Link]) -> Bool {
  every number, pool in all {
    every source in 0..all.size {
      if pool.draws_on(all[source]) { is_fed(all, links, number, source) }
    }
  }
}

pub spec fn is_fed(all: [Pool], links: [Link], number: Int, source: Int) -> Bool {
  any link in links { link.to == number and link.brings(all, source) }
}

pub spec fn Link.brings(self, all: [Pool], source: Int) -> Bool {
  @from < all.size
    and 0 <= source < all.size
    and (@from == source or all[@from].draws_on(all[source]))
}

pub spec fn is_linked(all: [Pool], links: [Link], number: Int, category: Text) -> Bool {
  any link in links {
    (link.from == number and link.to < all.size and all[link.to].is_of(category))
      or (link.to == number and link.from < all.size and all[link.from].is_of(category))
  }
}

pub spec fn is_pool_for(
  all: [Pool],
  number: Size,
  role: Role,
  categories: [Text],
  band: Band,
) -> Bool {
  number < all.size
    and all[number].categories == categories
    and all[number].band == band
    and all[number].percent == 100
    and all[number].role
      == if categories.size == 1 and band == any_price { Role.category } else { role }
}

pub spec fn has_no_demand(all: [Pool]) -> Bool {
  every pool in all { pool.role is :supply | :category }
}

pub fn Pools.new() -> Pools { Pools {} }

pub fn Pools.count(self) -> Size {
  claim result == @all.size

  @numbers.size
}

// Returns the number of an item's or a slot's pool. All of the items have to come first.
pub fn Pools.find_or_add(
  edit self,
  role: Role,
  categories: [Text],
  band: Band = any_price,
) -> Size {
  proved require (role is :demand and band == any_price)
    or (role is :supply and has_no_demand(@all))
  claim (old @all).is_prefix_of(@all) and is_pool_for(@all, result, role, categories, band)
  claim if role is :supply { has_no_demand(@all) }

  if categories.size == 1 and band == any_price {
    return number_of(Pool { role: :category, categories }, edit @numbers, edit @all)
  }

  next = @numbers.size
  pool = number_of(Pool { role, categories, band }, edit @numbers, edit @all)
  if pool < next { return pool }

  for done, category in categories {
    invariant are_numbered(@numbers, @all) and all_feed(@links, @all) and are_in_order(@links)
    invariant (old @all).is_prefix_of(@all) and (old @links).is_prefix_of(@links)
    invariant every later in pool + 1..@all.size { @all[later].role is :category }
    invariant every at in 0..done { is_linked(@all, @links, pool, categories[at]) }

    other = number_of(Pool { role: :category, categories: [category] }, edit @numbers, edit @all)
    @links.push(
      if role is :supply { Link { from: pool, to: other } } else { Link { from: other, to: pool } }
    )
  }

  pool
}

// Returns the number of an offer's pool. If there's one like it with the `inner` band, that one
// passes on its units, so a series of ever wider bands only has one link from each item.
pub fn Pools.find_or_add_offer(edit self, pool: Pool, inner: Band?, edit budget: Budget) -> Size {
  proved require pool.role is :offer
  claim (old @all).is_prefix_of(@all) and budget.left <= old budget.left
  claim if succeeds { result < @all.size and @all[result] == pool }

  budget.spend(steps_to_build + steps_to_read(pool.categories))
  if @numbers.get(pool) is some(number) { return number }

  links = @links_into(pool, inner, edit budget)
  @links.append(links)
  number_of(pool, edit @numbers, edit @all)
}

// The links that an offer's pool needs, if it's the next to be added.
fn Pools.links_into(self, pool: Pool, inner: Band?, edit budget: Budget) -> List<Link> {
  proved require pool.role is :offer
  claim budget.left <= old budget.left
  claim if succeeds {
    every link in result { link.to == @all.size and link.feeds(@all, pool) }
  }

  claim if succeeds {
    every number, source in @all {
      if pool.draws_on(source) { is_fed(@all, result, @all.size, number) }
    }
  }

  to = @numbers.size
  var links = List<Link>(), passed_on: Band? = none
  if inner is some(band)
      and pool.band.includes(band)
      and @numbers.get(Pool { ..pool, band }) is some(from) {
    links.push(Link { from, to })
    passed_on = band
  }

  accepted = Set.of(pool.categories)
  budget.spend(@numbers.size)
  for source, from in @numbers {
    invariant every number, other in @all {
      if pool.draws_on(other)
          and (not _rest.has(other) or (passed_on is some(band) and band.includes(other.band))) {
        is_fed(@all, links, to, number)
      }
    }

    if not (source.is_priced() and pool.band.includes(source.band)) { continue }
    if passed_on is some(band) and band.includes(source.band) { continue }
    budget.spend(steps_to_read(source.categories))
    if not source.categories.any(category => accepted.has(category)) { continue }
    budget.spend(steps_to_build)
    price = source.band.low
    links.push(Link { from, to, gain: percent_of(price, pool.percent) - price })
  }

  links
}

// Gives the pool the next number if it has none yet.
fn number_of(pool: Pool, edit numbers: Map<Pool, Size>, edit all: ProofOnly<List<Pool>>) -> Size {
  proved require are_numbered(numbers, all)
  claim are_numbered(numbers, all) and result < all.size and all[result] == pool
  claim all == if result < (old all).size { old all } else { old all + [pool] }

  next = numbers.size
  number = numbers.get_or_insert(pool, next)
  if number == next { all = proof_only(all + [pool]) }
  number
}
