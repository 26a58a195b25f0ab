// Why a bundle's units and prices grow with the times that it's used, and why no offer saves more
// than its picks usually cost.

part of grouping

pub proof fn picks_repeat(picks: [Pick], times: Int, item: Int) {
  claim units_picked(picks, times, item) == units_picked(picks, 1, item) * times

  if picks.size > 0 { picks_repeat(picks[..picks.size - 1], times, item) }
}

pub proof fn prices_repeat(picks: [Pick], times: Int, items: [Item]) {
  claim usual_price_of(picks, times, items) == usual_price_of(picks, 1, items) * times

  if picks.size > 0 { prices_repeat(picks[..picks.size - 1], times, items) }
}

pub proof fn saves_no_more_than_usual(picks: [Pick], times: Count, items: [Item], offer: Offer) {
  claim saving_on(picks, items, offer) * times <= usual_price_of(picks, times, items)

  prices_repeat(picks, times, items)
  if offer is :percent_off(percent) { percent_is_at_most_all(picks, items, percent) }
  prove 0 <= lowest_price(picks, items) <= usual_price_of(picks, 1, items)
}

pub proof fn percent_is_at_most_all(picks: [Pick], items: [Item], percent: Percent) {
  claim percent_of_each(picks, items, percent) <= usual_price_of(picks, 1, items)
  claim percent_of_each(picks, items, 100) == usual_price_of(picks, 1, items)
  claim percent_of_each(picks, items, 0) == 0

  if picks.size > 0 {
    percent_is_at_most_all(picks[..picks.size - 1], items, percent)
  }
}

pub proof fn picked_items_have_units(picks: [Pick], times: Count) {
  claim every pick in picks { units_picked(picks, times, pick.item) > 0 }
}
