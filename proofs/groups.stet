// Why the contests that `split` gathers are separate parts of the basket.

part of contests

spec fn are_wanted_items(wanted: [(Size, Item)], items: [Item], accepted: Map<Text, Size>) -> Bool {
  wanted.all_distinct(entry => entry.0)
    and (every (at, trimmed) in wanted {
      at < items.size and is_trimmed_item(trimmed, items[at], accepted)
    })
    and every at, item in items {
      if item.quantity > 0 and item.categories.any(category => accepted.has(category)) {
        wanted.any(entry => entry.0 == at)
      }
    }
}

spec fn is_trimmed_item(trimmed: Item, item: Item, accepted: Map<Text, Size>) -> Bool {
  trimmed.has_terms_of(item) and item.quantity > 0 and every category: Text {
    trimmed.categories.has(category) == (item.categories.has(category) and accepted.has(category))
  }
}

// The trimmed slot accepts the same items as the basket's, and those are all wanted.
spec fn keeps_choice(trimmed: Slot, slot: Slot, wanted: [(Size, Item)], items: [Item]) -> Bool {
  (every (at, item) in wanted {
    at < items.size and trimmed.takes(item) == slot.takes(items[at])
  })
    and every at, item in items {
      if item.quantity > 0 and slot.takes(item) { wanted.any(entry => entry.0 == at) }
    }
}

// The kept rules and the wanted items are as good as the whole basket.
spec fn is_trimmed_basket(
  items: [Item],
  rules: [Rule],
  kept: [(Size, Rule)],
  wanted: [(Size, Item)],
) -> Bool {
  are_useful_rules(kept, items, rules)
    and wanted.all_distinct(entry => entry.0)
    and (every (at, item) in wanted { at < items.size and item.has_terms_of(items[at]) })
    and every (at, rule) in kept {
      every place, slot in rule.slots { keeps_choice(slot, rules[at].slots[place], wanted, items) }
    }
}

proof fn trimming_keeps_choices(
  items: [Item],
  rules: [Rule],
  kept: [(Size, Rule)],
  wanted: [(Size, Item)],
  linked: Rivals,
) {
  require are_useful_rules(kept, items, rules), are_wanted_items(wanted, items, linked.first_rule)
  require every (at, rule) in kept { linked.has_rule(at, rule) }
  claim is_trimmed_basket(items, rules, kept, wanted)
}

// A rule is in the same group as each item that it could take.
spec fn are_grouped(
  kept: [(Size, Rule)],
  rule_groups: [Size],
  wanted: [(Size, Item)],
  item_groups: [Size],
) -> Bool {
  rule_groups.size == kept.size
    and item_groups.size == wanted.size
    and every at, group in rule_groups {
      every slot in kept[at].1.slots {
        every line, other in item_groups {
          if slot.takes(wanted[line].1) { group == other }
        }
      }
    }
}

proof fn rivals_share_groups(
  kept: [(Size, Rule)],
  rule_groups: [Size],
  wanted: [(Size, Item)],
  item_groups: [Size],
  takers: [Size],
  linked: Rivals,
) {
  require rule_groups.size == kept.size, item_groups.size == wanted.size, takers.size == wanted.size
  require every at, group in rule_groups {
    group == linked.group(kept[at].0) and linked.has_rule(kept[at].0, kept[at].1)
  }

  require every at, group in item_groups {
    group == linked.group(takers[at]) and linked.are_with(takers[at], wanted[at].1.categories)
  }

  claim are_grouped(kept, rule_groups, wanted, item_groups)
}

// These are the positions and values of the entries in one group. `groups` may stop short, and the
// later entries are then left out.
spec fn is_group<T: Exact>(
  positions: [Size],
  values: [T],
  entries: [(Size, T)],
  groups: [Size],
  group: Size,
) -> Bool {
  positions.size == values.size
    and groups.size <= entries.size
    and (if entries.all_distinct(entry => entry.0) { positions.all_distinct(position => position) })
    and (every at, other in groups { other != group or positions.has(entries[at].0) })
    and every place, position in positions {
      any at, other in groups {
        other == group and entries[at].0 == position and identical(entries[at].1, values[place])
      }
    }
}

spec fn are_gathered(
  contests: Map<Size, Contest>,
  kept: [(Size, Rule)],
  rule_groups: [Size],
  wanted: [(Size, Item)],
  item_groups: [Size],
) -> Bool {
  rule_groups.all(group => contests.has(group)) and every group, contest in contests {
    is_group(contest.rule_positions, contest.rules, kept, rule_groups, group)
      and is_group(contest.item_positions, contest.items, wanted, item_groups, group)
  }
}

proof fn group_is_part(
  contest: Contest,
  group: Size,
  items: [Item],
  rules: [Rule],
  kept: [(Size, Rule)],
  rule_groups: [Size],
  wanted: [(Size, Item)],
  item_groups: [Size],
) {
  require is_trimmed_basket(items, rules, kept, wanted),
    are_grouped(kept, rule_groups, wanted, item_groups)
  require is_group(contest.rule_positions, contest.rules, kept, rule_groups, group)
  require is_group(contest.item_positions, contest.items, wanted, item_groups, group)
  claim contest.is_part_of(items, rules)
}

proof fn groups_are_split(
  contests: Map<Size, Contest>,
  items: [Item],
  rules: [Rule],
  kept: [(Size, Rule)],
  rule_groups: [Size],
  wanted: [(Size, Item)],
  item_groups: [Size],
) {
  require is_trimmed_basket(items, rules, kept, wanted),
    are_grouped(kept, rule_groups, wanted, item_groups)
  require are_gathered(contests, kept, rule_groups, wanted, item_groups)
  claim is_split(contests.values(), items, rules)

  prove every group, contest in contests { contest.is_part_of(items, rules) } by {
    group_is_part(contest, group, items, rules, kept, rule_groups, wanted, item_groups)
  }

  prove every at in 0..kept.size {
    any contest in contests.values() { contest.rule_positions.has(kept[at].0) }
  }
}
