// Why a contest's groupings are just the basket's groupings that only use its rules, and why the
// contests' best groupings make up the basket's best.

part of contests

spec fn Contest.are_same_picks(self, own: [Pick], picks: [Pick]) -> Bool {
  own.size == picks.size and every at, pick in picks {
    pick.slot == own[at].slot
      and pick.units == own[at].units
      and @item_positions.get(own[at].item) == pick.item
  }
}

// `own` is numbered for the contest, and `bundle` for the basket.
pub spec fn Contest.is_same_bundle(self, own: Bundle, bundle: Bundle) -> Bool {
  @rule_positions.get(own.rule) == bundle.rule
    and own.times == bundle.times
    and own.saving == bundle.saving
    and @are_same_picks(own.picks, bundle.picks)
}

pub spec fn Contest.are_same_bundles(self, own: [Bundle], bundles: [Bundle]) -> Bool {
  own.size == bundles.size and every at, bundle in bundles { @is_same_bundle(own[at], bundle) }
}

pub spec fn Contest.is_untouched_by(self, bundles: [Bundle]) -> Bool {
  (every position in @item_positions { units_bundled(bundles, position) == 0 })
    and every position in @rule_positions { times_used(bundles, position) == 0 }
}

pub spec fn Contest.contains(self, bundles: [Bundle]) -> Bool {
  (every position: Size {
    @item_positions.has(position) or units_bundled(bundles, position) == 0
  })
    and every position: Size {
      @rule_positions.has(position) or times_used(bundles, position) == 0
    }
}

proof fn same_picks_add_up_alike(
  contest: Contest,
  items: [Item],
  rules: [Rule],
  own: [Pick],
  picks: [Pick],
  times: Int,
) {
  require contest.is_part_of(items, rules), contest.are_same_picks(own, picks)
  claim usual_price_of(own, times, contest.items) == usual_price_of(picks, times, items)
  claim every slot: Size { units_in_slot(own, slot) == units_in_slot(picks, slot) }
  claim every at, position in contest.item_positions {
    units_picked(own, times, at) == units_picked(picks, times, position)
  }

  claim every position: Size {
    contest.item_positions.has(position) or units_picked(picks, times, position) == 0
  }

  last = picks.size - 1
  if last >= 0 {
    same_picks_add_up_alike(contest, items, rules, own[..last], picks[..last], times)
  }
}

proof fn same_picks_save_alike(
  contest: Contest,
  items: [Item],
  rules: [Rule],
  own: [Pick],
  picks: [Pick],
  offer: Offer,
) {
  require contest.is_part_of(items, rules), contest.are_same_picks(own, picks)
  claim lowest_price(own, contest.items) == lowest_price(picks, items)
  claim saving_on(own, contest.items, offer) == saving_on(picks, items, offer)

  last = picks.size - 1
  if last >= 0 {
    same_picks_save_alike(contest, items, rules, own[..last], picks[..last], offer)
    prove own[last].price(contest.items) == picks[last].price(items)
  }
}

proof fn same_bundle_is_complete(
  contest: Contest,
  items: [Item],
  rules: [Rule],
  own: Bundle,
  bundle: Bundle,
) {
  require contest.is_part_of(items, rules), contest.is_same_bundle(own, bundle)
  claim own.is_complete(contest.items, contest.rules) == bundle.is_complete(items, rules)

  same_picks_add_up_alike(contest, items, rules, own.picks, bundle.picks, bundle.times)
  same_picks_save_alike(contest, items, rules, own.picks, bundle.picks, rules[bundle.rule].offer())
  own_slots = contest.rules[own.rule].slots
  slots = rules[bundle.rule].slots

  prove fills(own.picks, contest.items, own_slots) == fills(bundle.picks, items, slots)
}

proof fn same_bundles_add_up_alike(
  contest: Contest,
  items: [Item],
  rules: [Rule],
  own: [Bundle],
  bundles: [Bundle],
) {
  require contest.is_part_of(items, rules), contest.are_same_bundles(own, bundles)
  claim saving_of(own) == saving_of(bundles) and contest.contains(bundles)
  claim every at, position in contest.item_positions {
    units_bundled(own, at) == units_bundled(bundles, position)
  }

  claim every at, position in contest.rule_positions {
    times_used(own, at) == times_used(bundles, position)
  }

  last = bundles.size - 1
  if last >= 0 {
    same_bundles_add_up_alike(contest, items, rules, own[..last], bundles[..last])
    same_picks_add_up_alike(
      contest,
      items,
      rules,
      own[last].picks,
      bundles[last].picks,
      own[last].times,
    )
  }
}

pub proof fn same_bundles_are_allowed(
  contest: Contest,
  items: [Item],
  rules: [Rule],
  own: [Bundle],
  bundles: [Bundle],
) {
  require contest.is_part_of(items, rules), contest.are_same_bundles(own, bundles)
  claim saving_of(own) == saving_of(bundles) and contest.contains(bundles)
  claim is_allowed(contest.items, contest.rules, own) == is_allowed(items, rules, bundles)

  same_bundles_add_up_alike(contest, items, rules, own, bundles)
  prove every at, bundle in bundles {
    own[at].is_complete(contest.items, contest.rules) == bundle.is_complete(items, rules)
  } by {
    same_bundle_is_complete(contest, items, rules, own[at], bundle)
  }
}

proof fn bundle_can_be_picked(items: [Item], rules: [Rule], bundles: [Bundle], at: Int) {
  require is_allowed(items, rules, bundles), 0 <= at < bundles.size

  spec bundle = bundles[at]
  claim not cannot_save(rules[bundle.rule], items)
  claim every pick in bundle.picks { items[pick.item].quantity > 0 }

  prove can_be_picked(bundle.picks, items, rules[bundle.rule].slots)
}

// Renumbers one of the basket's bundles to refer to the contest.
spec fn Contest.in_contest(self, bundle: Bundle) -> Bundle {
  opaque

  claim if @rule_positions.has(bundle.rule)
      and bundle.picks.all(pick => @item_positions.has(pick.item)) {
    @is_same_bundle(result, bundle)
  }

  picks = bundle.picks.map(pick => Pick {
    ..pick,
    item: @item_positions.find_where(position => position == pick.item) else 0,
  })

  Bundle {
    ..bundle,
    rule: @rule_positions.find_where(position => position == bundle.rule) else 0,
    picks,
  }
}

spec fn Contest.bundles_of(self, bundles: [Bundle]) -> List<Bundle> {
  bundles.filter(bundle => @rule_positions.has(bundle.rule))
}

proof fn contest_saves_at_most(
  contest: Contest,
  items: [Item],
  rules: [Rule],
  bundles: [Bundle],
  most: Int,
) {
  require contest.is_part_of(items, rules),
    is_allowed(items, rules, bundles),
    bundles.size <= max_list_size
  require none_saves_more(contest.items, contest.rules, most)
  claim saving_of(contest.bundles_of(bundles)) <= most

  prove every at, bundle in bundles {
    if contest.rule_positions.has(bundle.rule) {
      bundle.picks.all(pick => contest.item_positions.has(pick.item))
    }
  } by {
    bundle_can_be_picked(items, rules, bundles, at)
  }

  chosen = contest.bundles_of(bundles)

  // Part of an allowed grouping is allowed too, so it's one that the contest's search has covered.
  prove is_allowed(items, rules, chosen)
  own = chosen.map(bundle => contest.in_contest(bundle))
  same_bundles_are_allowed(contest, items, rules, own, chosen)
}

// The most items that a list can have in code. A proof's lists may have more.
const max_list_size = 1 << 48

spec fn saving_in(contests: [Contest], bundles: [Bundle]) -> Int {
  bundles.sum(bundle => if has_rule(contests, bundle.rule) { bundle.saving } else { 0 })
}

spec fn has_rule(contests: [Contest], rule: Size) -> Bool {
  any contest in contests { contest.rule_positions.has(rule) }
}

pub spec fn are_best_savings(contests: [Contest], savings: [Int]) -> Bool {
  savings.size == contests.size
    and every at, contest in contests { none_saves_more(contest.items, contest.rules, savings[at]) }
}

proof fn contests_save_at_most(
  contests: [Contest],
  items: [Item],
  rules: [Rule],
  bundles: [Bundle],
  savings: [Int],
) {
  require every contest in contests { contest.is_part_of(items, rules) }
  require is_allowed(items, rules, bundles),
    bundles.size <= max_list_size,
    are_best_savings(contests, savings)
  claim saving_in(contests, bundles) <= savings.sum()

  last = contests.size - 1
  if last >= 0 {
    contests_save_at_most(contests[..last], items, rules, bundles, savings[..last])
    contest_saves_at_most(contests[last], items, rules, bundles, savings[last])
  }
}

pub proof fn best_of_each_is_best(
  contests: [Contest],
  items: [Item],
  rules: [Rule],
  savings: [Int],
) {
  require is_split(contests, items, rules), are_best_savings(contests, savings)
  claim none_saves_more(items, rules, savings.sum())

  prove every other: List<Bundle> {
    if is_allowed(items, rules, other) { saving_of(other) <= savings.sum() }
  } by {
    prove every at, bundle in other { has_rule(contests, bundle.rule) } by {
      bundle_can_be_picked(items, rules, other, at)
    }

    // So all that it saves, it saves in the contests.
    prove saving_of(other) == saving_in(contests, other)
    contests_save_at_most(contests, items, rules, other, savings)
  }
}
