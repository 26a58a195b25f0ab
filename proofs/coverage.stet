// Why every use of a rule has a tier that takes it to save at least as much as it does.

part of tiers

pub spec fn Portion.has(self, pick: Pick, items: [Item]) -> Bool {
  pick.slot == @slot and @band.low <= pick.price(items) <= @band.high
}

pub spec fn Portion.units_of(self, picks: [Pick], items: [Item]) -> Int {
  picks.sum(pick => if @has(pick, items) { pick.units } else { 0 })
}

pub spec fn places_for(pick: Pick, portions: [Portion], items: [Item]) -> Int {
  portions.count(portion => portion.has(pick, items))
}

// Each pick belongs in just one portion, and that gives each portion its count.
pub spec fn are_filled(portions: [Portion], picks: [Pick], items: [Item]) -> Bool {
  (every pick in picks { places_for(pick, portions, items) == 1 })
    and every portion in portions { portion.units_of(picks, items) == portion.count }
}

pub spec fn Tier.covers(self, offer: Offer, picks: [Pick], items: [Item]) -> Bool {
  opaque

  are_filled(@portions, picks, items)
    and saving_on(picks, items, offer) <= @base + percent_of_each(picks, items, @percent)
}

pub spec fn any_covers(
  tiers: [Tier],
  rule: Int,
  offer: Offer,
  picks: [Pick],
  items: [Item],
) -> Bool {
  any tier in tiers { tier.rule == rule and tier.covers(offer, picks, items) }
}

pub spec fn cover_rule(tiers: [Tier], at: Int, rule: Rule, items: [Item]) -> Bool {
  every picks: List<Pick> {
    if picks.size > 0 and fills(picks, items, rule.slots) {
      any_covers(tiers, at, rule.offer(), picks, items)
    }
  }
}

pub spec fn are_tiers_for(tiers: [Tier], items: [Item], rules: [Rule]) -> Bool {
  (every tier in tiers { tier.is_of(rules) })
    and every at, rule in rules { cover_rule(tiers, at, rule, items) }
}

spec fn lists(prices: [Money], price: Int) -> Bool {
  any each in prices { each == price }
}

spec fn has_prices_for(prices: [Money], slot: Slot, items: [Item]) -> Bool {
  every item in items {
    if slot.takes(item) { lists(prices, item.price) }
  }
}

spec fn are_prices_for(prices: [List<Money>], slots: [Slot], items: [Item]) -> Bool {
  prices.size == slots.size and every at, slot in slots { has_prices_for(prices[at], slot, items) }
}

spec fn are_listed(picks: [Pick], prices: [List<Money>], items: [Item]) -> Bool {
  every pick in picks {
    pick.slot < prices.size and lists(prices[pick.slot], pick.price(items))
  }
}

// The picks fill the portions, at prices that are listed for their slots.
spec fn is_use_of(
  portions: [Portion],
  picks: [Pick],
  prices: [List<Money>],
  items: [Item],
) -> Bool {
  are_filled(portions, picks, items) and are_listed(picks, prices, items)
}

spec fn can_replace(pieces: [Tier], tier: Tier, rule: Rule, items: [Item]) -> Bool {
  every picks: List<Pick> {
    if fills(picks, items, rule.slots) and tier.covers(rule.offer(), picks, items) {
      any_covers(pieces, tier.rule, rule.offer(), picks, items)
    }
  }
}

spec fn count_alike(portions: [Portion], others: [Portion]) -> Bool {
  (every slot: Size { count_for(portions, slot) == count_for(others, slot) })
    and every portion in portions {
      any other in others { other.slot == portion.slot }
    }
}

spec fn are_pieces_of(tiers: [Tier], whole: Tier) -> Bool {
  every tier in tiers {
    tier.rule == whole.rule and count_alike(tier.portions, whole.portions)
  }
}

// Each band has only lost prices that are under `low`, or that aren't listed for its slot.
spec fn are_narrowed(
  portions: [Portion],
  whole: [Portion],
  low: Money,
  prices: [List<Money>],
) -> Bool {
  portions.size == whole.size and every at, portion in portions {
    portion.slot == whole[at].slot
      and portion.count == whole[at].count
      and whole[at].band.includes(portion.band)
      and portion.slot < prices.size
      and every price in prices[portion.slot] {
        if price >= low and whole[at].band.has(price) { portion.band.has(price) }
      }
  }
}

proof fn narrowing_keeps_use(
  portions: [Portion],
  whole: [Portion],
  low: Money,
  picks: [Pick],
  prices: [List<Money>],
  items: [Item],
) {
  require are_narrowed(portions, whole, low, prices), is_use_of(whole, picks, prices, items)
  require low <= lowest_price(picks, items)
  claim are_filled(portions, picks, items)

  prove every pick in picks {
    every at, portion in portions { portion.has(pick, items) == whole[at].has(pick, items) }
  }

  prove every pick in picks {
    places_for(pick, portions, items) == places_for(pick, whole, items)
  }
}

// Between them, the two bands have each of the listed prices in the whole one just once.
spec fn are_halves(dear: Band, cheap: Band, whole: Band, prices: [Money]) -> Bool {
  whole.includes(dear)
    and whole.includes(cheap)
    and cheap.high < dear.low
    and every price in prices {
      if whole.has(price) { dear.has(price) or cheap.has(price) }
    }
}

spec fn stand_in_for(halves: [Portion], whole: Portion, picks: [Pick], items: [Item]) -> Bool {
  (every pick in picks {
    places_for(pick, halves, items) == Int(whole.has(pick, items))
  }) and every half in halves { half.units_of(picks, items) == half.count }
}

// Numbers the picks by their portions in place of their slots.
pub spec fn Tier.placed(self, picks: [Pick], items: [Item]) -> List<Pick> {
  opaque

  require every pick in picks { places_for(pick, @portions, items) == 1 }
  claim result.size == picks.size and every at, pick in result {
    pick.item == picks[at].item
      and pick.slot < @portions.size
      and @portions[pick.slot].has(picks[at], items)
  }

  claim every at, portion in @portions {
    units_in_slot(result, at) == portion.units_of(picks, items)
  }

  claim every at in 0..items.size { units_picked(result, 1, at) == units_picked(picks, 1, at) }
  claim percent_of_each(result, items, @percent) == percent_of_each(picks, items, @percent)

  last = picks.last() else return []
  slot = @portions.find_where(portion => portion.has(last, items)) else 0
  proof one_place(last, @portions, items)
  prove every at, portion in @portions { portion.has(last, items) == (at == slot) }
  @placed(picks[..picks.size - 1], items) + [Pick { ..last, slot }]
}

proof fn one_place(pick: Pick, portions: [Portion], items: [Item]) {
  require places_for(pick, portions, items) <= 1
  claim every later, portion in portions {
    every at in 0..later {
      not (portion.has(pick, items) and portions[at].has(pick, items))
    }
  }

  if portions.size > 0 { one_place(pick, portions[..portions.size - 1], items) }
}
