#!/bin/sh
# A rule with a bad offer is refused, whether that's seen as a program is built or as it runs.

mkdir -p tmp
trap 'rm -f tmp/misuse.stet' EXIT

# Runs a program whose rule has the fields in $1, and expects its output to match $2.
try() {
  cat > tmp/misuse.stet <<END
import ../bundles { Item, Rule, Slot }

fn main() {
  zero = Env.args().size
  rule = Rule { name: "", slots: [Slot { accepts: ["a"] }], $1 }
  quote = bundles.choose([Item { name: "", price: 100 + zero, categories: ["a"] }], [rule])
  Console.print("total {quote.total}")
}
END
  output=$(stet run tmp/misuse.stet 2>&1)
  if ! echo "$output" | grep -q "$2"; then
    echo "with '$1', expected '$2', but got: $output"
    exit 1
  fi
}

try "percent_off: 100" "^total 0$"
try "" "not a valid Rule"
try "price: zero, percent_off: 10" "^total 90$"
try "price: zero + 1, percent_off: 50" "not a valid Rule"
try "price: zero, percent_off: 50, amount_off: 100" "not a valid Rule"
try "amount_off: zero, percent_off_cheapest: 10" "not a valid Rule"
try "percent_off: 101 - zero" "Percent"
try "percent_off_cheapest: zero - 1" "Percent"
try "amount_off: zero - 1" "Money"
try "price: zero - 1" "Price"
