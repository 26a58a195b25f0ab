// Compares the package with a slow model that tries every grouping, one unit at a time. The model
// is written from the spec, and calls none of the package's code.

import random
import ../bundles { Item, Pick, Quote, Rule, Slot, choose }
import ../helpers

fn accepts(slot: Slot, item: Item) -> Bool {
  item.categories.any(category => slot.accepts.has(category))
}

// What one use of a rule costs, given the usual price and the number of each of its kinds of unit.
fn charge(rule: Rule, units: [(Int, Int)]) -> Int {
  usual = units.sum(((price, count)) => price * count)
  if rule.amount_off is some(amount) {
    return if amount < usual { usual - amount } else { 0 }
  }

  if rule.percent_off is some(percent) {
    return usual - units.sum(((price, count)) => hundredths(price, percent) * count)
  }

  if rule.percent_off_cheapest is some(percent) {
    return usual - hundredths(units.sorted()[0].0, percent)
  }

  rule.price
}

fn hundredths(price: Int, count: Int) -> Int { price / 100 * count + price % 100 * count / 100 }

data Model { items: List<Item>, rules: List<Rule>, known: Map<(List<Int>, Int, Int), Int> = Map() }

// The lowest price for the units that are left, using only the rules from `rule` on.
fn Model.lowest(edit self, left: [Int], rule: Int, uses: Int) -> Int {
  if rule == @rules.size {
    return List.filled_by(left.size, at => left[at] * @items[at].price).sum()
  }

  key = (copy left, rule, uses)
  if @known.get(key) is some(price) { return price }

  var lowest = @lowest(left, rule + 1, 0)
  if @rules[rule].limit != uses and not @rules[rule].slots.is_empty() {
    for rest in ways_to_fill(@rules[rule], @items, left) {
      taken = List.filled_by(left.size, at => (Int(@items[at].price), left[at] - rest[at]))
      price = charge(@rules[rule], taken.filter(((_, count)) => count > 0))
      lowest = min(lowest, price + @lowest(rest, rule, uses + 1))
    }
  }

  @known[key] = lowest
  lowest
}

// What could be left after one bundle.
fn ways_to_fill(rule: Rule, items: [Item], left: [Int]) -> Set<List<Int>> {
  var ways = Set<List<Int>>()
  ways.add(left)
  for slot in rule.slots {
    for _ in 0..slot.count {
      var next = Set<List<Int>>()
      for way in ways {
        for at, item in items {
          if way[at] == 0 or not accepts(slot, item) { continue }
          var rest = copy way
          rest[at] -= 1
          next.add(rest)
        }
      }

      ways = next
    }
  }

  ways
}

fn lowest_total(items: [Item], rules: [Rule]) -> Int {
  var model = Model { items, rules }
  model.lowest(items.map(item => Int(item.quantity)), 0, 0)
}

// Rings the quote up as a till would, and expects all of the spec's rules to hold.
fn expect_sound(items: [Item], rules: [Rule], quote: Quote) {
  var left = items.map(item => Int(item.quantity)), uses = List.filled(rules.size, 0), total = 0
  for bundle in quote.bundles {
    rule = rules[bundle.rule]
    uses[bundle.rule] += bundle.times
    expect uses[bundle.rule] <= (rule.limit else Int.max_value())
    units = bundle.picks.map(pick => (Int(items[pick.item].price), Int(pick.units)))
    usual = units.sum(((price, count)) => price * count)
    expect 0 <= charge(rule, units) < usual
    expect bundle.saving == (usual - charge(rule, units)) * bundle.times
    total += charge(rule, units) * bundle.times
    for at, slot in rule.slots {
      expect bundle.picks.filter(pick => pick.slot == at).sum(pick => pick.units) == slot.count
    }

    for pick in bundle.picks {
      expect accepts(rule.slots[pick.slot], items[pick.item])
      left[pick.item] -= pick.units * bundle.times
    }
  }

  for at, item in items {
    expect left[at] >= 0
    total += left[at] * item.price
    expect left[at] * item.price <= quote.shares[at].to_pay <= item.quantity * item.price
  }

  expect quote.total == total and total <= items.sum(item => item.price * item.quantity)
  expect quote.shares.sum(share => share.to_pay) == total
  expect quote.bundles.map(bundle => bundle.rule).is_sorted()
  expect Set.of(
    quote.bundles.map(
      bundle => (bundle.rule, bundle.picks.sorted_by(pick => (pick.slot, pick.item)))
    )
  ).size == quote.bundles.size
  expect quote.shares.map(share => Int(share.saving)) == savings_by_item(items, rules, quote)
}

// A saving goes to the marked slots, or to every slot if none is marked. What they can't take
// without paying less than nothing goes to the others.
fn savings_by_item(items: [Item], rules: [Rule], quote: Quote) -> List<Int> {
  var savings = List.filled(items.size, 0)
  for bundle in quote.bundles {
    slots = rules[bundle.rule].slots
    has_mark = slots.any(slot => slot.gets_saving)
    chosen = bundle.picks.filter(pick => slots[pick.slot].gets_saving or not has_mark)
    cost = chosen.sum(pick => items[pick.item].price * pick.units * bundle.times)
    if bundle.saving <= cost {
      spread(bundle.saving, chosen, items, edit savings)
    } else {
      for pick in chosen {
        savings[pick.item] += items[pick.item].price * pick.units * bundle.times
      }

      others = bundle.picks.filter(pick => not slots[pick.slot].gets_saving)
      spread(bundle.saving - cost, others, items, edit savings)
    }
  }

  savings
}

// Each part is rounded down. The odd units go to those that lost most, and then to the earlier
// pick.
fn spread(amount: Int, picks: [Pick], items: [Item], edit savings: [Int]) {
  usual = picks.sum(pick => items[pick.item].price * pick.units)
  var odd_units = amount, losses = List<(Int, Size)>()
  for pick in picks {
    weighted = i128(amount) * items[pick.item].price * pick.units
    savings[pick.item] += Int(weighted / usual)
    odd_units -= Int(weighted / usual)
    losses.push((Int(weighted % usual), pick.item))
  }

  losses.sort_by(((lost, _)) => -lost)
  for (_, item) in losses[..odd_units] { savings[item] += 1 }
}

// A small basket in which most rules are worth using, and compete. A price is a multiple of `unit`
// plus a little.
fn random_basket(seed: Int, unit: Int) -> (List<Item>, List<Rule>) {
  var rng = random.new(seed)
  sizes = [0, 1, 1, 1, 1, 1, 2, 2, 2, 3]
  items = List.filled_by(2 + rng.below(4), _ => {
    price = rng.below(10) * unit + rng.below(2)
    helpers.item(price, rng.below(5), helpers.random_categories(4, sizes, edit rng))
  })

  rules = List.filled_by(1 + rng.below(6), _ => {
    slots = List.filled_by(1 + rng.below(3), _ => {
      accepts = helpers.random_categories(4, sizes, edit rng)
      helpers.slot(1 + rng.below(5) / 2, accepts)
    })

    price = rng.below(4 * slots.sum(slot => slot.count)) * unit + rng.below(2)
    Rule { name: "", price, slots, limit: if rng.chance(0.3) { rng.below(3) } else { none } }
  })

  (items, rules)
}

// The same, with every kind of offer.
fn mixed_basket(seed: Int, unit: Int) -> (List<Item>, List<Rule>) {
  (items, rules) = random_basket(seed, unit)
  var rng = random.new(~seed)
  (items, rules.map(rule => with_any_offer(rule, edit rng)))
}

fn with_any_offer(rule: Rule, edit rng: random.Rng) -> Rule {
  percent = if rng.chance(0.2) { 100 } else { rng.below(100) }
  match rng.below(4) {
    0 => helpers.percent_off(percent, rule.slots, rule.limit)
    1 => helpers.off_cheapest(percent, rule.slots, rule.limit)
    2 => helpers.amount_off(rule.price, rule.slots, rule.limit)
    else => rule
  }
}

// With the last unit, floats can't tell some of the prices apart.
test "it finds the lowest total, and knows that it has" (seed: Int) {
  (items, rules) = random_basket(seed, each(1, 100, 1 << 54))
  quote = choose(items, rules)
  expect_sound(items, rules, quote)
  expect quote.total == lowest_total(items, rules)
  expect quote.is_best
}

// Amounts from about 10^12 needn't be proven best.
test "it finds the lowest total with every kind of offer" (seed: Int) {
  unit = each(1, 100, 10_000_000_000, 1 << 54)
  (items, rules) = mixed_basket(seed, unit)
  is_vast = unit > 1_000_000_000_000
  quote = if is_vast { choose(items, rules, budget: 2_000_000) } else { choose(items, rules) }
  expect_sound(items, rules, quote)
  expect if quote.is_best { quote.total == lowest_total(items, rules) } else { is_vast }
}

fn with_marks(rules: [Rule], chance: F64, seed: Int) -> List<Rule> {
  var rng = random.new(seed)
  rules.map(rule => {
    Rule { ..rule, slots: rule.slots.map(slot => Slot { ..slot, gets_saving: rng.chance(chance) }) }
  })
}

test "marks change only the shares, wherever the search stops" (seed: Int, marks_seed: Int) {
  (items, rules) = each(mixed_basket(seed, 1), mixed_basket(seed, 100), close_amounts(seed))
  some_marked = with_marks(rules, 0.5, marks_seed)
  needed = choose(items, rules, budget: 1_000_000).steps
  for budget in [needed / 4, needed / 2, needed] {
    plain = choose(items, rules, budget)
    quote = choose(items, some_marked, budget)
    expect_sound(items, some_marked, quote)
    expect Quote { ..quote, shares: plain.shares } == plain
    expect choose(items, with_marks(rules, 1.0, marks_seed), budget) == plain
  }
}

// Each amount is near what its units cost, so which units share a use decides how much of it is
// lost.
fn close_amounts(seed: Int) -> (List<Item>, List<Rule>) {
  var rng = random.new(seed)
  categories = ["a", "a", "b", "a b"]
  items = List.filled_by(
    3 + rng.below(4),
    _ => helpers.item(rng.below(100), 1 + rng.below(3), categories[rng.below(4)]),
  )
  rules = List.filled_by(1 + rng.below(2), _ => {
    slots = List.filled_by(
      1 + rng.below(2),
      _ => helpers.slot(1 + rng.below(3), categories[rng.below(4)]),
    )
    limit = if rng.chance(0.3) { some(1 + rng.below(3)) } else { none }
    helpers.amount_off((30 + rng.below(40)) * slots.sum(slot => slot.count), slots, limit)
  })

  (items, rules)
}

// About one of these baskets in 20,000 needs more than the default budget.
test "it finds the lowest total when part of an amount off may be lost" (seed: Int) {
  (items, rules) = close_amounts(seed)
  quote = choose(items, rules, budget: 1_000_000_000)
  expect_sound(items, rules, quote)
  expect quote.total == lowest_total(items, rules)
  expect quote.is_best
}

test "a quote is sound whenever the budget runs out, and is only called best if it is" (seed: Int) {
  (items, rules) = each(random_basket(seed, 10), mixed_basket(seed, 10))
  lowest = lowest_total(items, rules)
  needed = choose(items, rules).steps
  for tenths in 0..=10 {
    budget = needed * tenths / 10
    quote = choose(items, rules, budget)
    expect_sound(items, rules, quote)
    expect quote.steps <= budget
    expect quote.is_best == (budget == needed)
    expect quote.total == lowest or not quote.is_best
  }
}

// A basket whose solutions often have a bundle that loses money, which `random_basket`'s seldom do.
fn marginal_basket(seed: Int) -> (List<Item>, List<Rule>) {
  var rng = random.new(seed)
  lines = [(19, 3, "c d"), (17, 4, "c"), (7, 3, "d"), (14, 5, "b"), (11, 2, "c")]
  items = lines.map(((price, quantity, categories)) => {
    helpers.item(10 * price - 10 + rng.below(20), quantity + rng.below(5) / 4, categories)
  })

  five = helpers.rule(530 + rng.below(40), [helpers.slot(2, "b"), helpers.slot(3, "c b")])
  (items, [five, helpers.rule(190 + rng.below(20), [helpers.slot(2, "b d")])])
}

// Each budget is one step short of what the last quote spent, so this tries every place at which
// the search can stop.
test "a larger budget never gives a higher total" (seed: Int) {
  (items, rules) = each(marginal_basket(seed), random_basket(seed, 10), mixed_basket(seed, 10))
  var quote = choose(items, rules, budget: 20_000)
  while quote.steps > 0 {
    earlier = choose(items, rules, budget: quote.steps - 1)
    expect quote.total <= earlier.total
    quote = earlier
  }
}

test "a larger budget never gives a higher total when the search has to start again" (seed: Int) {
  (items, rules) = close_amounts(seed)
  var quote = choose(items, rules, budget: 300_000)
  while quote.steps > 0 {
    earlier = choose(items, rules, budget: quote.steps * 9 / 10)
    expect_sound(items, rules, earlier)
    expect quote.total <= earlier.total and not earlier.is_best
    quote = earlier
  }
}

type Amount = Int where 0 <= it <= 62

// Prices, quantities and counts of every size that fits, where floats lose their accuracy.
test "a quote is sound however large the numbers are" (seed: Int, price_bits: Amount) {
  var rng = random.new(seed)
  var (items, rules) = random_basket(seed, 1)
  for edit item in items {
    item.price = rng.below(1 << price_bits)
    item.quantity = rng.below(1 << (62 - price_bits)) / items.size
  }

  for edit rule in rules {
    for edit slot in rule.slots {
      slot.count = 1 + rng.below(1 << rng.below(63 - price_bits)) / 8
    }

    rule.price = rng.below(1 + ((rule.slots.sum(slot => slot.count) / 2) << price_bits))
  }

  expect_sound(items, rules, choose(items, rules, budget: 200_000))
  mixed = rules.map(rule => with_any_offer(rule, edit rng))
  expect_sound(items, mixed, choose(items, mixed, budget: 200_000))
  marked = with_marks(mixed, 0.5, ~seed)
  expect_sound(items, marked, choose(items, marked, budget: 200_000))
}

fn up_to_bits(bits: Int, edit rng: random.Rng) -> Int { rng.below(1 << rng.below(bits + 1)) }

// Each line and each rule has numbers of its own size, so a product of any two can be far beyond an
// Int although the basket's price isn't.
fn lopsided_basket(edit rng: random.Rng) -> (List<Item>, List<Rule>) {
  categories = ["a", "a", "b", "a b"]
  items = List.filled_by(2 + rng.below(3), _ => {
    price_bits = rng.below(61)
    quantity = 1 + rng.below(1 << (60 - price_bits))
    helpers.item(rng.below(1 << price_bits), quantity, categories[rng.below(4)])
  })

  rules = List.filled_by(1 + rng.below(3), _ => {
    slots = List.filled_by(1 + rng.below(2), _ => {
      helpers.slot(
        1 + up_to_bits(if rng.chance(0.2) { 62 } else { 2 }, edit rng),
        categories[rng.below(4)],
      )
    })

    limit = if rng.chance(0.2) { some(up_to_bits(62, edit rng)) } else { none }
    with_any_offer(helpers.rule(up_to_bits(62, edit rng), slots, limit), edit rng)
  })

  (items, rules)
}

test "a basket that isn't too large gets a quote, however its numbers differ in size" (seed: Int) {
  var rng = random.new(seed)
  for _ in 0..20 {
    (items, rules) = lopsided_basket(edit rng)
    expect_sound(items, rules, choose(items, rules, budget: 200_000))
  }
}

test "any basket at all is quoted soundly, or refused as too large" (
  items: List<Item>,
  rules: List<Rule>,
) {
  quote = choose(items, rules, budget: 200_000) catch _ {
    price = items.sum(item => min(i128(item.price) * item.quantity, 1 << 64))
    expect max(price, items.sum(item => i128(item.quantity))) > Int.max_value()
    return
  }

  expect_sound(items, rules, quote)
}
