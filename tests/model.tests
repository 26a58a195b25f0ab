// A slow model that tries every grouping, one unit at a time, and a check of any quote. Both are
// written from the spec, and call none of the package's code.

import ../bundles { Item, Pick, Quote, Rule, Slot }

fn accepts(slot: Slot, item: Item) -> Bool {
  item.categories.any(category => slot.accepts.has(category))
}

// What one use of a rule costs, given the usual price and the number of each of its kinds of unit.
fn charge(rule: Rule, units: [(Int, Int)]) -> Int {
  usual = units.sum(((price, count)) => price * count)
  if rule.amount_off is some(amount) {
    return if amount < usual { usual - amount } else { 0 }
  }

  if rule.percent_off is some(percent) {
    return usual - units.sum(((price, count)) => hundredths(price, percent) * count)
  }

  if rule.percent_off_cheapest is some(percent) {
    return usual - hundredths(units.sorted()[0].0, percent)
  }

  rule.price
}

fn hundredths(price: Int, count: Int) -> Int { price / 100 * count + price % 100 * count / 100 }

data Model { items: List<Item>, rules: List<Rule>, known: Map<(List<Int>, Int, Int), Int> = Map() }

// The lowest price for the units that are left, using only the rules from `rule` on.
fn Model.lowest(edit self, left: [Int], rule: Int, uses: Int) -> Int {
  if rule == @rules.size {
    return List.filled_by(left.size, at => left[at] * @items[at].price).sum()
  }

  key = (copy left, rule, uses)
  if @known.get(key) is some(price) { return price }

  var lowest = @lowest(left, rule + 1, 0)
  if @rules[rule].limit != uses and not @rules[rule].slots.is_empty() {
    for rest in ways_to_fill(@rules[rule], @items, left) {
      taken = List.filled_by(left.size, at => (Int(@items[at].price), left[at] - rest[at]))
      price = charge(@rules[rule], taken.filter(((_, count)) => count > 0))
      lowest = min(lowest, price + @lowest(rest, rule, uses + 1))
    }
  }

  @known[key] = lowest
  lowest
}

// What could be left after one bundle.
fn ways_to_fill(rule: Rule, items: [Item], left: [Int]) -> Set<List<Int>> {
  var ways = Set<List<Int>>()
  ways.add(left)
  for slot in rule.slots {
    for _ in 0..slot.count {
      var next = Set<List<Int>>()
      for way in ways {
        for at, item in items {
          if way[at] == 0 or not accepts(slot, item) { continue }
          var rest = copy way
          rest[at] -= 1
          next.add(rest)
        }
      }

      ways = next
    }
  }

  ways
}

pub fn lowest_total(items: [Item], rules: [Rule]) -> Int {
  var model = Model { items, rules }
  model.lowest(items.map(item => Int(item.quantity)), 0, 0)
}

// Rings the quote up as a till would, and expects all of the spec's rules to hold.
pub fn expect_sound(items: [Item], rules: [Rule], quote: Quote) {
  var left = items.map(item => Int(item.quantity)), uses = List.filled(rules.size, 0), total = 0
  for bundle in quote.bundles {
    rule = rules[bundle.rule]
    uses[bundle.rule] += bundle.times
    expect uses[bundle.rule] <= (rule.limit else Int.max_value())
    units = bundle.picks.map(pick => (Int(items[pick.item].price), Int(pick.units)))
    usual = units.sum(((price, count)) => price * count)
    expect 0 <= charge(rule, units) < usual
    expect bundle.saving == (usual - charge(rule, units)) * bundle.times
    total += charge(rule, units) * bundle.times
    for at, slot in rule.slots {
      expect bundle.picks.filter(pick => pick.slot == at).sum(pick => pick.units) == slot.count
    }

    for pick in bundle.picks {
      expect accepts(rule.slots[pick.slot], items[pick.item])
      left[pick.item] -= pick.units * bundle.times
    }
  }

  for at, item in items {
    expect left[at] >= 0
    total += left[at] * item.price
    expect left[at] * item.price <= quote.shares[at].to_pay <= item.quantity * item.price
  }

  expect quote.total == total and total <= items.sum(item => item.price * item.quantity)
  expect quote.shares.sum(share => share.to_pay) == total
  expect quote.bundles.map(bundle => bundle.rule).is_sorted()
  expect Set.of(
    quote.bundles.map(
      bundle => (bundle.rule, bundle.picks.sorted_by(pick => (pick.slot, pick.item)))
    )
  ).size == quote.bundles.size
  expect quote.shares.map(share => Int(share.saving)) == savings_by_item(items, rules, quote)
}

// A saving goes to the marked slots, or to every slot if none is marked. What they can't take
// without paying less than nothing goes to the others.
fn savings_by_item(items: [Item], rules: [Rule], quote: Quote) -> List<Int> {
  var savings = List.filled(items.size, 0)
  for bundle in quote.bundles {
    slots = rules[bundle.rule].slots
    has_mark = slots.any(slot => slot.gets_saving)
    chosen = bundle.picks.filter(pick => slots[pick.slot].gets_saving or not has_mark)
    cost = chosen.sum(pick => items[pick.item].price * pick.units * bundle.times)
    if bundle.saving <= cost {
      spread(bundle.saving, chosen, items, edit savings)
    } else {
      for pick in chosen {
        savings[pick.item] += items[pick.item].price * pick.units * bundle.times
      }

      others = bundle.picks.filter(pick => not slots[pick.slot].gets_saving)
      spread(bundle.saving - cost, others, items, edit savings)
    }
  }

  savings
}

// Each part is rounded down. The odd units go to those that lost most, and then to the earlier
// pick.
fn spread(amount: Int, picks: [Pick], items: [Item], edit savings: [Int]) {
  usual = picks.sum(pick => items[pick.item].price * pick.units)
  var odd_units = amount, losses = List<(Int, Size)>()
  for pick in picks {
    weighted = i128(amount) * items[pick.item].price * pick.units
    savings[pick.item] += Int(weighted / usual)
    odd_units -= Int(weighted / usual)
    losses.push((Int(weighted % usual), pick.item))
  }

  losses.sort_by(((lost, _)) => -lost)
  for (_, item) in losses[..odd_units] { savings[item] += 1 }
}
