fn pay(costs: [Int], edit budget: Budget) {
  for cost in costs { budget.spend(cost) }
}

test "work that just reaches its limit isn't cut short" {
  var budget = Budget.new(100)
  outcome = budget.within(30, (edit share) => pay([10, 20], edit share))
  expect outcome == Outcome { needed: 30, was_cut_short: false } and budget.left == 70
}

test "work that passes its limit is cut short, even if the budget couldn't have paid" {
  var budget = Budget.new(each(20, 100))
  at_start = budget.left
  outcome = budget.within(30, (edit share) => pay([10, 21, 5], edit share))
  expect outcome == Outcome { needed: 31, was_cut_short: true } and budget.left == at_start - 10
}

test "it fails if the budget runs out within the limit" {
  var budget = Budget.new(29)
  expect budget.within(30, (edit share) => pay([10, 20], edit share)) fails OutOfBudget {
    steps: 20,
  }

  expect budget.left == 19
}
