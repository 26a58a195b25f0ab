import ./helpers { item, rule, slot }
import ./tiers { first_tiers }

// Its links are from the first item's pool to a and b, and then from a and b to the last slot's.
const sample = Contest {
  items: [item(10, 5, "a b"), item(8, 4, "a"), item(3, 9, "b")],
  rules: [rule(12, [slot(1, "a"), slot(1, "a")], limit: 3), rule(9, [slot(2, "a b")])],
}

fn network_for(contest: Contest) -> Network {
  var budget = Budget.new(100_000)
  first = first_tiers(contest.items, contest.rules, edit budget)
  Network.new(contest, first, edit budget)
}

fn bundles_for(solution: [Int]) -> List<Bundle> {
  var budget = Budget.new(1000)
  network_for(sample).bundles(sample, solution, edit budget)
}

fn picks_of(bundle: Bundle) -> (Size, Int, List<(Size, Int)>) {
  (bundle.rule, bundle.times, bundle.picks.map(pick => (pick.item, Int(pick.units))))
}

test "a rule's range stops at its limit, or at the units that it could have" {
  program = network_for(sample).program(sample)
  expect program.ranges.map(range => range.high) == [3, 9, 5, 4, 9, 5, 5, 9, 14]
}

test "a solution's gain is what its bundles save" {
  network = network_for(sample)
  solution = [2, 3, 5, 4, 1, 0, 5, 0, 6]
  expect network.program(sample).gain_of(solution) == 34

  bundles = bundles_for(solution)
  expect bundles.sum(bundle => bundle.saving) == 34
  expect bundles.map(picks_of)
    == [(0, 2, [(1, 1), (1, 1)]), (1, 2, [(0, 2)]), (1, 1, [(0, 1), (2, 1)])]
}

test "units of one item that come by two routes make one pick" {
  bundles = bundles_for([0, 1, 2, 0, 0, 1, 1, 1, 1])
  expect bundles.map(picks_of) == [(1, 1, [(0, 2)])]
}

test "a bundle that costs more than its items is left out" {
  bundles = bundles_for([0, 2, 2, 0, 2, 0, 2, 0, 4])
  expect bundles.map(picks_of) == [(1, 1, [(0, 2)])]
}

test "items and slots with the same categories share their pools" {
  crowd = Contest {
    items: List.filled(50, item(1, 1, "a b")),
    rules: List.filled(50, rule(0, [slot(1, "a b")])),
  }

  network = network_for(crowd)
  expect network.pool_count == 4 and network.links.size == 4
}
