// The pools that units flow through on their way from items to slots.
//
// There's a pool for each category. An item with several categories has a pool that feeds each of
// theirs, and a slot that accepts several has one that each of theirs feeds. Items or slots with
// the same categories share a pool, so the number of links doesn't depend on how many ways they can
// combine.

import ./basket { Item, overlap }

pub type Role = supply | category | demand
pub data Pool { role: Role, categories: List<Text> }
pub data Link { from: Size, to: Size }

// `all` has the pools by their numbers.
pub type Pools {
  numbers: Map<Pool, Size> = Map(),
  pub readonly all: ProofOnly<List<Pool>> = proof_only([]),
  pub readonly links: List<Link> = [],
}
  claim are_numbered(@numbers, @all)
  claim all_feed(@links, @all) and are_in_order(@links) and are_connected(@all, @links)

spec fn are_numbered(numbers: Map<Pool, Size>, all: [Pool]) -> Bool {
  numbers.size == all.size
    and (every pool, number in numbers { number < all.size and all[number] == pool })
    and every number, pool in all { numbers.get(pool) == number }
}

pub spec fn Pool.may_hold(self, item: Item) -> Bool {
  if @role is :supply {
    item.categories == @categories
  } else {
    overlap(item.categories, @categories)
  }
}

pub spec fn Pool.is_of(self, category: Text) -> Bool {
  @role is :category and @categories == [category]
}

pub spec fn Pool.feeds(self, next: Pool) -> Bool {
  (@role is :supply and any category in @categories { next.is_of(category) })
    or (next.role is :demand and any category in next.categories { @is_of(category) })
}

pub spec fn all_feed(links: [Link], all: [Pool]) -> Bool {
  every link in links {
    link.from < all.size and link.to < all.size and all[link.from].feeds(all[link.to])
  }
}

// The links into a pool come before the links out of it.
pub spec fn are_in_order(links: [Link]) -> Bool {
  every later in 0..links.size {
    every at in 0..=later { links[at].from != links[later].to }
  }
}

// No two pools are alike, and each is linked with those of all of its categories.
pub spec fn are_connected(all: [Pool], links: [Link]) -> Bool {
  all.all_distinct(pool => pool) and every number, pool in all {
    pool.role is :category
      or every category in pool.categories { is_linked(all, links, number, category) }
  }
}

pub spec fn is_linked(all: [Pool], links: [Link], number: Int, category: Text) -> Bool {
  any link in links {
    (link.from == number and link.to < all.size and all[link.to].is_of(category))
      or (link.to == number and link.from < all.size and all[link.from].is_of(category))
  }
}

pub spec fn is_pool_for(all: [Pool], number: Size, role: Role, categories: [Text]) -> Bool {
  number < all.size
    and all[number].categories == categories
    and all[number].role == if categories.size == 1 { Role.category } else { role }
}

pub spec fn has_no_demand(all: [Pool]) -> Bool {
  every pool in all { pool.role is not :demand }
}

pub fn Pools.new() -> Pools { Pools {} }

pub fn Pools.count(self) -> Size {
  claim result == @all.size

  @numbers.size
}

// Returns the number of an item's or a slot's pool. All of the items have to come first.
pub fn Pools.find_or_add(edit self, role: Role, categories: [Text]) -> Size {
  proved require role is :demand or (role is :supply and has_no_demand(@all))
  claim (old @all).is_prefix_of(@all) and is_pool_for(@all, result, role, categories)
  claim if role is :supply { has_no_demand(@all) }

  if categories.size == 1 {
    return number_of(Pool { role: :category, categories }, edit @numbers, edit @all)
  }

  next = @numbers.size
  pool = number_of(Pool { role, categories }, edit @numbers, edit @all)
  if pool < next { return pool }

  for done, category in categories {
    invariant are_numbered(@numbers, @all) and all_feed(@links, @all) and are_in_order(@links)
    invariant (old @all).is_prefix_of(@all) and (old @links).is_prefix_of(@links)
    invariant is_pool_for(@all, pool, role, categories)
    invariant every later in pool + 1..@all.size { @all[later].role is :category }
    invariant every at in 0..done { is_linked(@all, @links, pool, categories[at]) }

    other = number_of(Pool { role: :category, categories: [category] }, edit @numbers, edit @all)
    @links.push(
      if role is :supply { Link { from: pool, to: other } } else { Link { from: other, to: pool } }
    )
  }

  pool
}

// Gives the pool the next number if it has none yet.
fn number_of(pool: Pool, edit numbers: Map<Pool, Size>, edit all: ProofOnly<List<Pool>>) -> Size {
  proved require are_numbered(numbers, all)
  claim are_numbered(numbers, all) and result < all.size and all[result] == pool
  claim all == if result < (old all).size { old all } else { old all + [pool] }

  next = numbers.size
  number = numbers.get_or_insert(pool, next)
  if number == next { all = proof_only(all + [pool]) }
  number
}
