// Splits a basket into parts that can be searched separately, which is far less work than searching
// every combination of their answers.

import graph
import ./basket { Item, Rule, Slot }
import ./grouping { Bundle, Pick }

// Rules that compete for the same items, as a small basket of its own. The dearest items come
// first. Each list of categories is sorted, has no repeats, and has only those that an item and a
// slot have in common.
pub data Contest {
  items: List<Item> = [],
  rules: List<Rule> = [],
  item_positions: List<Size> = [],
  rule_positions: List<Size> = [],
}

// Renumbers one of the contest's bundles to refer to the whole basket.
pub fn Contest.in_basket(self, bundle: Bundle) -> Bundle {
  picks = bundle.picks.map(pick => Pick { ..pick, item: @item_positions[pick.item] })
  Bundle { ..bundle, rule: @rule_positions[bundle.rule], picks }
}

// What the basket has of one category.
data Stock { units: Int = 0, top_price: Int = 0 }

// Leaves out the rules that plainly can't save anything, and the items that no other rule accepts.
pub fn split(items: [Item], rules: [Rule]) -> List<Contest> {
  stock = stock_by_category(items)
  units = items.sum(item => item.quantity)

  // The sets are of rules. A category is represented by the first rule that accepts it.
  var linked = graph.UnionFind.new(), first_rule = Map<Text, Size>()
  var useful_rules = List<(Size, Rule)>()
  for at, rule in rules {
    slots = rule.slots.map(slot => Slot { ..slot, accepts: only_those_in(stock, slot.accepts) })
    useful = Rule { ..rule, slots }
    if not might_save(useful, stock, units) { continue }
    for slot in useful.slots {
      for category in slot.accepts { _ = linked.union(at, first_rule.get_or_insert(category, at)) }
    }

    useful_rules.push((at, useful))
  }

  var wanted_items = List<(Size, Item)>()
  for at, item in items {
    categories = only_those_in(first_rule, item.categories)
    if item.quantity == 0 or categories.is_empty() { continue }
    for category in categories {
      _ = linked.union(first_rule[categories[0]], first_rule[category])
    }

    wanted_items.push((at, Item { ..item, categories }))
  }

  wanted_items.sort_by(((_, item)) => -item.price)

  var contests = Map<Size, Contest>()
  for (at, rule) in take useful_rules {
    edit contest = contests.get_or_insert(linked.find(at), Contest {})
    contest.rule_positions.push(at)
    contest.rules.push(rule)
  }

  for (at, item) in take wanted_items {
    edit contest = contests[linked.find(first_rule[item.categories[0]])]
    contest.item_positions.push(at)
    contest.items.push(item)
  }

  for _, edit contest in contests { contest.merge_categories() }
  contests.values()
}

// Categories that are accepted by just the same slots all get the first one's name. So a slot that
// lists a thousand product codes is as easy to search as one that names a single category.
fn Contest.merge_categories(edit self) {
  var accepted_by = Map<Text, List<(Size, Size)>>()
  for at, rule in @rules {
    for position, slot in rule.slots {
      for category in slot.accepts { accepted_by.get_or_insert(category, []).push((at, position)) }
    }
  }

  var first_for_slots = Map<List<(Size, Size)>, Text>(), names = Map<Text, Text>()
  for category, slots in accepted_by {
    names[category] = first_for_slots.get_or_insert(slots, category)
  }

  for edit item in @items {
    item.categories = tidy(item.categories.map(category => names[category]))
  }

  for edit rule in @rules {
    for edit slot in rule.slots {
      slot.accepts = tidy(slot.accepts.map(category => names[category]))
    }
  }
}

fn stock_by_category(items: [Item]) -> Map<Text, Stock> {
  var stock = Map<Text, Stock>()
  for item in items {
    if item.quantity == 0 { continue }
    for category in Set.of(item.categories) {
      edit found = stock.get_or_insert(category, Stock {})
      found.units += item.quantity
      found.top_price = max(found.top_price, item.price)
    }
  }

  stock
}

fn only_those_in<V>(known: Map<Text, V>, categories: [Text]) -> List<Text> {
  tidy(categories.filter(category => known.has(category)))
}

fn tidy(take categories: List<Text>) -> List<Text> {
  categories.sort()
  categories.dedup()
  categories
}

// False if there are too few units for the rule, or if even the dearest cost no more than its
// price.
fn might_save(rule: Rule, stock: Map<Text, Stock>, basket_units: Int) -> Bool {
  if rule.limit == 0 or rule.slots.sum(slot => i128(slot.count)) > basket_units { return false }

  var dearest: i128 = 0
  for slot in rule.slots {
    if slot.accepts.sum(category => i128(stock[category].units)) < slot.count { return false }
    top_price = slot.accepts.map(category => stock[category].top_price).max()
      else panic("a slot with enough units accepts some category")
    dearest += i128(top_price) * slot.count
  }

  dearest > rule.price
}
