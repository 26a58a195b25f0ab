// Spends the budget on a basket's contests, and gathers their answers.

import ./basket { Item, Quantity, Rule }
import ./budget { Budget, OutOfBudget }
import ./contests
import ./greedy
import ./grouping { Bundle }

pub data Plan { bundles: List<Bundle>, is_best: Bool, steps: Quantity }

// The bundles are in the order of their rules.
pub fn plan(items: [Item], rules: [Rule], max_steps: Quantity) -> Plan {
  var budget = Budget.new(max_steps), bundles = List<Bundle>()
  all = contests.split(items, rules)
  for contest in all {
    var found = List<Bundle>()
    greedy.add_bundles(contest, edit found, edit budget) catch OutOfBudget {}
    for bundle in found { bundles.push(contest.in_basket(bundle)) }
  }

  bundles.sort_by(bundle => bundle.rule)
  Plan { bundles, is_best: all.is_empty(), steps: max_steps - budget.left }
}
