// Splits a basket into parts that can be searched separately, which is far less work than searching
// every combination of their answers.

part proofs/groups, proofs/renumbering

import ./basket { Item, Offer, Rule, Slot }
import ./categories { merge_categories, only_those_in }
import ./grouping {
  Bundle, Pick, fills, is_allowed, lowest_price, none_saves_more, picked_items_have_units,
  picks_repeat, saving_of, saving_on, times_used, units_bundled, units_in_slot, units_picked,
  usual_price_of,
}
import ./rivals { Rivals }
import ./useful { are_useful_rules, can_be_picked, cannot_save, useful_rules }

// Rules that compete for the same items, as a small basket of its own. The dearest items come
// first. Each list of categories is sorted, has no repeats, and has only those that an item and a
// slot have in common.
pub data Contest {
  items: List<Item> = [],
  rules: List<Rule> = [],
  item_positions: List<Size> = [],
  rule_positions: List<Size> = [],
}

// Renumbers one of the contest's bundles to refer to the whole basket.
pub fn Contest.in_basket(self, bundle: Bundle) -> Bundle {
  claim @is_same_bundle(bundle, result)

  picks = bundle.picks.map(pick => Pick { ..pick, item: @item_positions[pick.item] })
  Bundle { ..bundle, rule: @rule_positions[bundle.rule], picks }
}

// Its items and rules stand for those at their positions in the basket, and it has every item that
// its rules could take.
pub spec fn Contest.is_part_of(self, items: [Item], rules: [Rule]) -> Bool {
  @item_positions.size == @items.size
    and @rule_positions.size == @rules.size
    and @item_positions.all_distinct(position => position)
    and @rule_positions.all_distinct(position => position)
    and (every at, position in @item_positions {
      position < items.size and @items[at].has_terms_of(items[position])
    })
    and every at, position in @rule_positions {
      position < rules.size
        and @rules[at].has_terms_of(rules[position])
        and every place, slot in rules[position].slots {
          @has_same_choice(@rules[at].slots[place], slot, items)
        }
    }
}

// The contest's own slot accepts the same items as the basket's.
pub spec fn Contest.has_same_choice(self, own: Slot, slot: Slot, items: [Item]) -> Bool {
  (every at, position in @item_positions {
    at < @items.size
      and position < items.size
      and own.takes(@items[at]) == slot.takes(items[position])
  })
    and every position, item in items {
      if item.quantity > 0 and slot.takes(item) { @item_positions.has(position) }
    }
}

// No item or rule is in two contests.
pub spec fn are_apart(contests: [Contest]) -> Bool {
  every later in 0..contests.size {
    every at in 0..later { contests[at].is_apart_from(contests[later]) }
  }
}

pub spec fn Contest.is_apart_from(self, other: Contest) -> Bool {
  (every position in @item_positions { not other.item_positions.has(position) })
    and every position in @rule_positions { not other.rule_positions.has(position) }
}

pub spec fn is_split(contests: [Contest], items: [Item], rules: [Rule]) -> Bool {
  are_apart(contests)
    and (every contest in contests { contest.is_part_of(items, rules) })
    and every at, rule in rules {
      cannot_save(rule, items) or any contest in contests { contest.rule_positions.has(at) }
    }
}

// Leaves out the rules that plainly can't save anything, and the items that no other rule accepts.
pub fn split(items: [Item], rules: [Rule]) -> List<Contest> {
  claim is_split(result, items, rules)

  var linked = Rivals.new()
  kept = useful_rules(items, rules)
  for done, (at, rule) in kept {
    invariant every earlier in 0..done { linked.has_rule(kept[earlier].0, kept[earlier].1) }

    linked.add_rule(at, rule)
  }

  spec accepted = linked
  wanted = wanted_items(items, linked.first_rule)
  takers = link_items(edit linked, wanted)
  rule_groups = find_groups(edit linked, kept.map(entry => entry.0))
  item_groups = find_groups(edit linked, takers)
  proof rivals_share_groups(kept, rule_groups, wanted, item_groups, takers, linked)
  proof trimming_keeps_choices(items, rules, kept, wanted, accepted)

  spec (all_kept, all_wanted) = (kept, wanted)
  var contests = gather(kept, rule_groups, wanted, item_groups)
  proof groups_are_split(contests, items, rules, all_kept, rule_groups, all_wanted, item_groups)
  merged(contests.values(), items, rules)
}

// Merges the categories of each contest. Only the claims read the basket's items and rules.
fn merged(take contests: List<Contest>, items: [Item], rules: [Rule]) -> List<Contest> {
  proved require is_split(contests, items, rules)
  claim is_split(result, items, rules)

  for edit contest in contests {
    invariant every at, before in old contests {
      contests[at].is_part_of(items, rules)
        and contests[at].item_positions == before.item_positions
        and contests[at].rule_positions == before.rule_positions
    }

    merge_categories(edit contest.items, edit contest.rules)
  }

  contests
}

// Returns items with their positions, dearest first. They only keep the accepted categories.
fn wanted_items(items: [Item], accepted: Map<Text, Size>) -> List<(Size, Item)> {
  claim are_wanted_items(result, items, accepted)

  var wanted = List<(Size, Item)>()
  for at, item in items {
    invariant are_wanted_items(wanted, items[..at], accepted)

    categories = only_those_in(accepted, item.categories)
    if item.quantity == 0 or categories.is_empty() { continue }
    wanted.push((at, Item { ..item, categories }))
  }

  wanted.sort_by(((_, item)) => -item.price)
  wanted
}

// An item with several categories makes their rules rivals. Returns a rule that takes each item.
fn link_items(edit linked: Rivals, wanted: [(Size, Item)]) -> List<Size> {
  claim linked.includes(old linked) and result.size == wanted.size
  claim every at, taker in result { linked.are_with(taker, wanted[at].1.categories) }

  var takers = List<Size>()
  for (_, item) in wanted {
    first = linked.first_rule[item.categories[0]]
    linked.join(first, item.categories)
    takers.push(first)
  }

  takers
}

fn find_groups(edit linked: Rivals, rules: [Size]) -> List<Size> {
  claim linked.is_same_as(old linked) and result.size == rules.size
  claim every at, group in result { group == linked.group(rules[at]) }

  var groups = List<Size>()
  for rule in rules { groups.push(linked.find_group(rule)) }

  groups
}

// Returns a contest for each group.
fn gather(
  take kept: List<(Size, Rule)>,
  rule_groups: [Size],
  take wanted: List<(Size, Item)>,
  item_groups: [Size],
) -> Map<Size, Contest> {
  require rule_groups.size == kept.size, item_groups.size == wanted.size
  claim are_gathered(result, old kept, rule_groups, old wanted, item_groups)

  var contests = Map<Size, Contest>()
  for done, (at, rule) in take kept {
    invariant are_gathered(contests, old kept, rule_groups[..done], old wanted, item_groups[..0])

    edit contest = contests.get_or_insert(rule_groups[done], Contest {})
    contest.rule_positions.push(at)
    contest.rules.push(rule)
  }

  for done, (at, item) in take wanted {
    invariant are_gathered(contests, old kept, rule_groups, old wanted, item_groups[..done])

    edit contest = contests[item_groups[done]]
    contest.item_positions.push(at)
    contest.items.push(item)
  }

  contests
}
