// Prints a receipt for a lunch order, where three offers compete for the same items.

import bundles { Item, Money, Quote, Rule, Slot }

const order: List<Item> = [
  Item { name: "Chicken wrap", price: 450, quantity: 2, categories: ["main"] },
  Item { name: "Egg sandwich", price: 300, categories: ["main"] },
  Item { name: "Smoothie", price: 280, quantity: 2, categories: ["drink", "fruit"] },
  Item { name: "Water", price: 110, categories: ["drink"] },
  Item { name: "Crisps", price: 120, quantity: 2, categories: ["snack"] },
  Item { name: "Mango pot", price: 250, categories: ["fruit"] },
]

const offers: List<Rule> = [
  Rule {
    name: "Meal deal",
    price: 550,
    slots: [
      Slot { accepts: ["main"] },
      Slot { accepts: ["drink"] },
      Slot { accepts: ["snack", "fruit"] },
    ],
    limit: 2,
  },
  Rule { name: "Any two fruit", price: 350, slots: [Slot { accepts: ["fruit"], count: 2 }] },
  Rule { name: "Two mains", price: 650, slots: [Slot { accepts: ["main"], count: 2 }] },
]

fn dollars(cents: Money) -> Text { "{cents / 100}.{(cents % 100).zero_pad(2)}" }

fn print_row(label: Str, cells: [Text]) {
  Console.print(label.pad_end(18) + cells.map(cell => cell.pad_start(8)).join(""))
}

fn print_receipt(quote: Quote) {
  print_row("", ["saving", "to pay"])
  for at, item in order {
    share = quote.shares[at]
    print_row("{item.quantity} x {item.name}", [dollars(share.saving), dollars(share.to_pay)])
  }

  print_row("Total", [dollars(quote.saving), dollars(quote.total)])
  Console.print("")
  for bundle in quote.bundles {
    contents = bundle.picks.map(pick => "{pick.units} {order[pick.item].name}").join(", ")
    Console.print(
      "{bundle.times} x {offers[bundle.rule].name} ({contents}) saves {dollars(bundle.saving)}"
    )
  }

  Console.print(
    if quote.is_best {
      "No grouping is cheaper."
    } else {
      "A larger budget might find a cheaper grouping."
    }
  )
}

fn main() { print_receipt(bundles.choose(order, offers)) }
