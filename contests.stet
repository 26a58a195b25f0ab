// Splits a basket into parts that can be searched separately, which is far less work than searching
// every combination of their answers.

import graph
import ./basket { Item, Rule }
import ./categories { merge_categories, only_those_in }
import ./grouping { Bundle, Pick }
import ./useful { useful_rules }

// Rules that compete for the same items, as a small basket of its own. The dearest items come
// first. Each list of categories is sorted, has no repeats, and has only those that an item and a
// slot have in common.
pub data Contest {
  items: List<Item> = [],
  rules: List<Rule> = [],
  item_positions: List<Size> = [],
  rule_positions: List<Size> = [],
}

// Renumbers one of the contest's bundles to refer to the whole basket.
pub fn Contest.in_basket(self, bundle: Bundle) -> Bundle {
  picks = bundle.picks.map(pick => Pick { ..pick, item: @item_positions[pick.item] })
  Bundle { ..bundle, rule: @rule_positions[bundle.rule], picks }
}

// Leaves out the rules that plainly can't save anything, and the items that no other rule accepts.
pub fn split(items: [Item], rules: [Rule]) -> List<Contest> {
  // The sets are of rules. A category is represented by the first rule that accepts it.
  var linked = graph.UnionFind.new(), first_rule = Map<Text, Size>()
  kept_rules = useful_rules(items, rules)
  for (at, rule) in kept_rules {
    for slot in rule.slots {
      for category in slot.accepts { _ = linked.union(at, first_rule.get_or_insert(category, at)) }
    }
  }

  var wanted_items = List<(Size, Item)>()
  for at, item in items {
    categories = only_those_in(first_rule, item.categories)
    if item.quantity == 0 or categories.is_empty() { continue }
    for category in categories {
      _ = linked.union(first_rule[categories[0]], first_rule[category])
    }

    wanted_items.push((at, Item { ..item, categories }))
  }

  wanted_items.sort_by(((_, item)) => -item.price)

  var contests = Map<Size, Contest>()
  for (at, rule) in take kept_rules {
    edit contest = contests.get_or_insert(linked.find(at), Contest {})
    contest.rule_positions.push(at)
    contest.rules.push(rule)
  }

  for (at, item) in take wanted_items {
    edit contest = contests[linked.find(first_rule[item.categories[0]])]
    contest.item_positions.push(at)
    contest.items.push(item)
  }

  for _, edit contest in contests { merge_categories(edit contest.items, edit contest.rules) }
  contests.values()
}
