// A contest is some goods and the rules that compete for them. A small one has to save as much
// beside other contests as it does alone.

import random
import ../bundles { Item, Quote, Rule, choose, default_budget }
import ../helpers { amount_off, item, off_cheapest, ramp, rule, slot }

data Contest { items: List<Item>, rules: List<Rule> }

fn together(contests: [Contest], budget: Int = default_budget) -> Quote {
  choose(
    contests.flat_map(contest => contest.items),
    contests.flat_map(contest => contest.rules),
    budget,
  )
}

fn saving_of_contest(at: Size, contests: [Contest], quote: Quote) -> Int {
  first = contests[..at].sum(contest => contest.items.size)
  quote.shares[first..first + contests[at].items.size].sum(share => share.saving)
}

const four_units = Contest {
  items: [item(1000, 2, "a"), item(100, 2, "a")],
  rules: [amount_off(1100, [slot(2, "a")])],
}

fn three_for_two(count: Size, category: Str) -> Contest {
  Contest {
    items: ramp(count, category, low: 300, step: 1),
    rules: [off_cheapest(100, [slot(3, category)])],
  }
}

// One unit costs more than the amount and the rest don't reach it, so the search has to list the
// mixes. That takes 400 times `count` steps, all at once.
fn vast_slot(count: Int, category: Str) -> Contest {
  Contest {
    items: [item(5000 * count, 1, category), item(500, 2 * count, category)],
    rules: [amount_off(1000 * count, [slot(count, category)])],
  }
}

test "four units keep their saving beside hundreds or thousands of books" {
  set_time_limit(120s)
  count = each(500, 2000)
  contests = [four_units, three_for_two(count, "book")]
  quote = together(contests)
  expect saving_of_contest(0, contests, quote) == 2200
  if count == 500 { expect quote.total == 183_533 }
}

test "four units keep their saving beside a slot that's too large to search" {
  halves = Contest {
    items: [item(1500, 500_000, "v"), item(500, 500_000, "v")],
    rules: [amount_off(500_000_000, [slot(500_000, "v")])],
  }

  vast = each(halves, vast_slot(500_000, "v"))
  (at, contests) = each((0, [four_units, vast]), (1, [vast, four_units]))
  expect saving_of_contest(at, contests, together(contests)) == 2200
}

// A few lines, for which the first answer is often not the best.
fn small_contest(category: Str, edit rng: random.Rng) -> Contest {
  items = List.filled_by(3 + rng.below(4), _ => item(rng.below(1000), 1 + rng.below(4), category))
  rules = List.filled_by(1 + rng.below(3), _ => {
    count = 2 + rng.below(2)
    slots = [slot(count, category)]
    match rng.below(3) {
      0 => amount_off(count * (300 + rng.below(400)), slots)
      1 => off_cheapest(50 + rng.below(50), slots)
      else => rule(count * (200 + rng.below(200)), slots)
    }
  })

  Contest { items, rules }
}

fn large_contest(category: Str, edit rng: random.Rng) -> Contest {
  if rng.chance(0.5) { return three_for_two(400 + rng.below(3000), category) }
  vast_slot(10.pow(4 + rng.below(6)), category)
}

test "a contest that needs a tenth of an equal share saves as much beside any others" {
  set_time_limit(120s)
  var rng = random.new(each(0..12))
  var contests = List.filled_by(1 + rng.below(30), at => small_contest("small{at}", edit rng))
    + List.filled_by(1 + rng.below(3), at => large_contest("large{at}", edit rng))
  rng.shuffle(edit contests)

  budget = default_budget + rng.below(2) * rng.below(default_budget)
  quote = together(contests, budget)
  for at, contest in contests {
    alone = together([contest], budget / contests.size / 10)
    if alone.is_best {
      expect saving_of_contest(at, contests, quote) == alone.saving
    }
  }
}

test "a larger budget never gives a higher total when contests are cut short" {
  set_time_limit(120s)
  var rng = random.new(each(0..12))

  // The many easy contests make the first share small, so the others are soon cut short.
  contests = List.filled_by(300, at => three_for_two(3, "easy{at}"))
    + List.filled_by(4, at => small_contest("small{at}", edit rng))
    + List.filled_by(2, at => three_for_two(20 + rng.below(30), "books{at}"))
    + [vast_slot(10.pow(2 + rng.below(5)), "vast")]
  var quote = together(contests, 5_000_000)
  while quote.steps > 100_000 {
    earlier = together(contests, quote.steps * 3 / 4)
    expect quote.total <= earlier.total and together(contests, earlier.steps) == earlier
    quote = earlier
  }
}
