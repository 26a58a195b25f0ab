test "lunches and weekly shops with every kind of offer are nearly always proven best" {
  set_time_limit(120s)
  expect measure(Shape { ..lunch, is_mixed: true, baskets: 100 }).proven == 100
  shops = Shape { ..shop, is_mixed: true, max_quantity: each(4, 100_000), baskets: 20 }
  expect measure(shops).proven >= 19
}
