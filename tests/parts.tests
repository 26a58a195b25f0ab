// A part is some goods and the rules that compete for them. A small one has to save as much beside
// other parts as it does alone.

import ../bundles { Item, Quote, Rule, choose }
import ../helpers { amount_off, item, off_cheapest, slot }

data Part { items: List<Item>, rules: List<Rule> }

fn together(parts: [Part]) -> Quote {
  choose(parts.flat_map(part => part.items), parts.flat_map(part => part.rules))
}

fn saving_of_part(at: Size, parts: [Part], quote: Quote) -> Int {
  first = parts[..at].sum(part => part.items.size)
  quote.shares[first..first + parts[at].items.size].sum(share => share.saving)
}

const four_units = Part {
  items: [item(1000, 2, "a"), item(100, 2, "a")],
  rules: [amount_off(1100, [slot(2, "a")])],
}

fn books(count: Size, category: Str) -> Part {
  Part {
    items: List.filled_by(count, at => item(300 + at, 1, category)),
    rules: [off_cheapest(100, [slot(3, category)])],
  }
}

// One step of its search would take 400 times `count` steps of the budget.
fn vast_slot(count: Int, category: Str) -> Part {
  Part {
    items: [item(1500, count, category), item(500, count, category)],
    rules: [amount_off(1000 * count, [slot(count, category)])],
  }
}

test "four units keep their saving beside hundreds or thousands of books" {
  set_time_limit(120s)
  count = each(500, 2000)
  parts = [four_units, books(count, "book")]
  quote = together(parts)
  expect saving_of_part(0, parts, quote) == 2200
  if count == 500 { expect quote.total == 183_533 }
}

test "four units keep their saving beside a slot that's too large to search" {
  vast = vast_slot(500_000, "v")
  (at, parts) = each((0, [four_units, vast]), (1, [vast, four_units]))
  expect saving_of_part(at, parts, together(parts)) == 2200
}
