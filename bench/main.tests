fn proven_best(shape: Shape, baskets: Int) -> Int {
  var proven = 0
  for seed in 0..baskets {
    var rng = random.new(seed)
    items = List.filled_by(shape.lines, _ => random_item(shape, edit rng))
    rules = List.filled_by(shape.rules, _ => random_rule(shape, edit rng))
    proven += Int(bundles.choose(items, rules).is_best)
  }

  proven
}

test "lunches and weekly shops with every kind of offer are nearly always proven best" {
  set_time_limit(120s)
  expect proven_best(Shape { ..lunch, is_mixed: true }, 100) == 100
  expect proven_best(Shape { ..shop, is_mixed: true, max_quantity: each(4, 100_000) }, 20) >= 19
}
