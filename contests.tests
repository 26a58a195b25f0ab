import ./helpers { item, rule, slot }

fn positions(items: [Item], rules: [Rule]) -> List<(List<Size>, List<Size>)> {
  split(items, rules).map(contest => (contest.item_positions, contest.rule_positions))
}

test "rules that share no items are in separate contests, with the dearest items first" {
  items = [item(5, 2, "a"), item(9, 2, "b"), item(7, 2, "a"), item(3, 1, "other")]
  rules = [rule(1, [slot(2, "a")]), rule(1, [slot(2, "b")]), rule(1, [slot(3, "a")])]
  expect positions(items, rules) == [([2, 0], [0, 2]), ([1], [1])]
}

test "an item with two categories joins their contests, unless there's none of it" {
  rules = [rule(1, [slot(1, "a")]), rule(1, [slot(1, "b")])]
  items = [item(5, 1, "a"), item(5, 1, "b")]
  expect positions(items + [item(5, 1, "a b")], rules) == [([0, 1, 2], [0, 1])]
  expect positions(items + [item(5, 0, "a b")], rules) == [([0], [0]), ([1], [1])]
}

test "a rule that can't save anything is left out, and joins nothing" {
  useless = each(
    rule(10, [slot(1, "a"), slot(1, "b")]),
    rule(1, [slot(1, "a"), slot(1, "b")], limit: 0),
    rule(1, [slot(3, "a"), slot(1, "b")]),
    rule(1, [slot(1, "a b"), slot(1, "missing")]),
    rule(1, [slot(1, "a b"), slot(1, "")]),
    rule(1, [slot(Int.max_value(), "a"), slot(Int.max_value(), "b")]),
    rule(0, []),
  )
  rules = [useless, rule(1, [slot(1, "a")]), rule(1, [slot(1, "b")])]
  expect positions([item(5, 2, "a a"), item(5, 2, "b")], rules) == [([0], [1]), ([1], [2])]
}

test "categories are tidied" {
  rules = [rule(1, [slot(1, "y b a a"), slot(1, "b")])]
  [contest] = split([item(5, 2, "b x a b")], rules) else panic("one contest")
  expect contest.items == [item(5, 2, "a b")]
  expect contest.rules == [rule(1, [slot(1, "a b"), slot(1, "b")])]
}

test "categories that the same slots accept are merged" {
  items = [item(5, 1, "a"), item(5, 1, "b"), item(5, 1, "c d")]
  [contest] =
    split(items, [rule(1, [slot(1, "a b c d"), slot(1, "c d")])]) else panic("one contest")
  expect contest.items == [item(5, 1, "a"), item(5, 1, "a"), item(5, 1, "c")]
  expect contest.rules == [rule(1, [slot(1, "a c"), slot(1, "c")])]
}

test "merging doesn't copy one long name to every item" {
  items = [item(5, 1, "a_very_long_name"), item(5, 1, "b"), item(5, 1, "c")]
  [contest] = split(items, [rule(1, [slot(1, "a_very_long_name b c")])]) else panic("one contest")
  expect contest.items == List.filled(3, item(5, 1, "b"))
}

test "a contest's bundle is renumbered for the basket" {
  contest = Contest { item_positions: [7, 4], rule_positions: [3] }
  bundle = contest.in_basket(Bundle {
    rule: 0,
    times: 2,
    picks: [Pick { slot: 0, item: 1, units: 5 }],
    saving: 6,
  })

  expect bundle
    == Bundle { rule: 3, times: 2, picks: [Pick { slot: 0, item: 4, units: 5 }], saving: 6 }
}
