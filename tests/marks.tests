// Worked examples of slots that are marked as getting the saving.

import ../bundles { Item, Quote, Rule }
import ../helpers { amount_off, best, item, marked, off_cheapest, percent_off, rule, saved, slot }

fn paid(quote: Quote) -> List<Int> { quote.shares.map(share => Int(share.to_pay)) }

const lunch: List<Item> = [item(450, 1, "main"), item(150, 1, "drink")]
const meal_deal = rule(500, [slot(1, "main"), marked(1, "drink")])

test "a marked slot gets all of the saving" { expect paid(best(lunch, [meal_deal])) == [450, 50] }

test "marking every slot is the same as marking none" {
  expect paid(best(lunch, [rule(500, [marked(1, "main"), marked(1, "drink")])])) == [375, 125]
  expect paid(best(lunch, [rule(500, [slot(1, "main"), slot(1, "drink")])])) == [375, 125]
}

fn meals(count: Int) -> List<Item> {
  [item(400, count, "main"), item(150, count, "drink"), item(100, count, "snack")]
}

test "marked slots share by usual price, and identical bundles are split as one amount" {
  rules = [rule(549, [slot(1, "main"), marked(1, "drink"), marked(1, "snack")])]
  expect saved(best(meals(1), rules)) == [0, 61, 40]

  quote = best(meals(3), rules)
  expect quote.bundles.map(bundle => bundle.times) == [3]
  expect saved(quote) == [0, 182, 121] and quote.total == 1647
}

test "an odd unit goes to the earlier of the marked picks that tie" {
  items = [item(100, 1, "a"), item(100, 1, "b"), item(100, 1, "c")]
  quote = best(items, [rule(299, [slot(1, "a"), marked(1, "b"), marked(1, "c")])])
  expect quote.bundles[0].picks.map(pick => pick.item) == [0, 1, 2]
  expect saved(quote) == [0, 1, 0]
}

test "an amount off goes to the accessories and not the phone" {
  items = [item(30_000, 1, "phone"), item(1999, 1, "accessory"), item(999, 1, "accessory")]
  quote = best(items, [amount_off(1000, [slot(1, "phone"), marked(2, "accessory")])])
  expect saved(quote) == [0, 667, 333] and quote.total == 31_998
}

test "a percentage is still of every unit, though only the marked ones get it" {
  items = [item(1999, 1, "shirt"), item(999, 1, "tie")]
  quote = best(items, [percent_off(15, [slot(1, "shirt"), marked(1, "tie")])])
  expect quote.saving == 448 and paid(quote) == [1999, 551]
}

test "a percentage off the cheapest goes to the marked slot, whichever unit is cheapest" {
  items = [item(20_000, 1, "suit"), item(2500, 1, "tie")]
  expect paid(best(items, [off_cheapest(50, [slot(1, "suit"), marked(1, "tie")])]))
    == [20_000, 1250]
  expect paid(best(items, [off_cheapest(50, [marked(1, "suit"), slot(1, "tie")])]))
    == [18_750, 2500]
}

test "each bundle is split as its own rule says" {
  items = [item(450, 3, "main"), item(150, 1, "drink")]
  quote = best(items, [meal_deal, rule(780, [slot(2, "main")])])
  expect quote.bundles.map(bundle => (bundle.rule, bundle.times)) == [(0, 1), (1, 1)]
  expect saved(quote) == [120, 100] and quote.total == 1280
}

test "an item that fills several slots is treated in each as that slot says" {
  items = [item(300, 2, "coffee"), item(200, 1, "cake")]
  quote = best(items, [rule(700, [slot(1, "coffee"), marked(2, "coffee cake")])])
  expect saved(quote) == [60, 40] and quote.total == 700
}

test "once the marked units are free, the others share the rest of the saving" {
  slots = [slot(1, "main"), marked(1, "drink"), slot(1, "snack")]
  expect saved(best(meals(1), [rule(500, slots)])) == [0, 150, 0]
  expect saved(best(meals(1), [rule(499, slots)])) == [1, 150, 0]
  expect saved(best(meals(1), [rule(400, slots)])) == [80, 150, 20]
  expect paid(best(meals(1), [rule(0, slots)])) == [0, 0, 0]
}

test "a marked unit that costs nothing saves nothing" {
  items = [item(450, 1, "main"), item(0, 1, "drink")]
  expect paid(best(items, [Rule { ..meal_deal, price: 400 }])) == [400, 0]
}

test "a marked unit saves no more than it costs, even if its item has other units" {
  spare_drinks = [item(450, 1, "main"), item(150, 3, "drink")]
  expect saved(best(spare_drinks, [Rule { ..meal_deal, price: 400 }])) == [50, 150]

  slots = [slot(1, "main"), slot(1, "drink"), marked(1, "drink")]
  expect saved(best(spare_drinks, [rule(560, slots)])) == [30, 160]
}

test "the largest amounts are split exactly between marked slots and the others" {
  most = Int.max_value()
  items = [item(most - 1, 1, "a"), item(1, 1, "b")]
  expect paid(best(items, [rule(1, [slot(1, "a"), marked(1, "b")])])) == [1, 0]
  expect paid(best(items, [rule(1, [marked(1, "a"), slot(1, "b")])])) == [0, 1]
}
