import system { FakeLog, FakeStdout }

test "the receipt has the best total, and the bundles that give it" {
  var stdout = FakeStdout.new()
  code = with Console = edit stdout, Log = FakeLog.new() { main() }
  expect code == 0

  receipt = stdout.out.utf8_lossy()
  expect receipt.contains("2 x Chicken wrap      3.56    5.44\n")
  expect receipt.contains("Total                 7.30   16.30\n")
  expect receipt.contains("1 x Meal deal (1 Chicken wrap, 1 Smoothie, 1 Mango pot) saves 4.30\n")
  expect receipt.ends_with("No grouping is cheaper.\n")
}
