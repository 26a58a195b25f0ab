fn line(price: Money, quantity: Quantity) -> Item {
  Item { name: "", price, quantity, categories: [] }
}

expect unbundled_total([]) == 0
expect unbundled_total([line(250, 2), line(99, 0), line(5, 3)]) == 515

test "a basket is refused only once its price or its units don't fit in an Int" {
  most = Int.max_value()
  expect unbundled_total([line(most - 1, 1), line(1, 1)]) == most
  expect unbundled_total([line(most, 1), line(1, 1)]) fails TooLarge {}
  expect unbundled_total([line(most, 2)]) fails TooLarge {}
  expect unbundled_total([line(0, most), line(0, 1)]) fails TooLarge {}
}
