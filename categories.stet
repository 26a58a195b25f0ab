// Shortens lists of categories, without changing which slots accept which items.

import ./basket { Item, Rule, Slot }

// The position of a rule, and of one of its slots.
type Place = (Size, Size)

// Categories that are accepted by just the same slots all get the shortest one's name. So a slot
// that lists a thousand product codes is as easy to search as one that names a single category.
// Each of the items' categories has to be accepted by some slot.
pub fn merge_categories(edit items: [Item], edit rules: [Rule]) {
  claim every at, item in old items { items[at].has_terms_of(item) }
  claim every at, rule in old rules {
    rules[at].has_terms_of(rule) and every place, slot in rule.slots {
      every line, item in old items {
        rules[at].slots[place].takes(items[line]) == slot.takes(item)
      }
    }
  }

  names = merged_names(rules)
  for done, edit item in items {
    invariant every at, before in old items {
      if at < done {
        items[at].has_terms_of(before)
          and are_renamed(items[at].categories, before.categories, names)
      } else {
        identical(items[at], before)
      }
    }

    item.categories = renamed(item.categories, names)
  }

  for done, edit rule in rules {
    invariant every at, before in old rules {
      if at < done {
        is_renamed_rule(rules[at], before, names)
      } else {
        identical(rules[at], before)
      }
    }

    rename_slots(edit rule, names)
  }

  prove every at, rule in old rules {
    every place, slot in rule.slots {
      every line, item in old items {
        rules[at].slots[place].takes(items[line]) == slot.takes(item)
      }
    }
  }
}

fn rename_slots(edit rule: Rule, names: Map<Text, Text>) {
  claim is_renamed_rule(rule, old rule, names)

  rule.slots = rule.slots.map(slot => Slot { ..slot, accepts: renamed(slot.accepts, names) })
}

spec fn is_renamed_rule(after: Rule, before: Rule, names: Map<Text, Text>) -> Bool {
  after.has_terms_of(before)
    and every at, slot in before.slots { are_renamed(after.slots[at].accepts, slot.accepts, names) }
}

fn renamed(categories: [Text], names: Map<Text, Text>) -> List<Text> {
  claim are_renamed(result, categories, names)

  tidy(categories.map(category => names[category]))
}

spec fn are_renamed(after: [Text], before: [Text], names: Map<Text, Text>) -> Bool {
  (every category in before { names.get(category) is some(name) and after.has(name) })
    and every name in after {
      any category in before { names.get(category) == name }
    }
}

// The slot accepts all of the categories that share a name, or none of them.
spec fn treats_alike(slot: Slot, names: Map<Text, Text>) -> Bool {
  every category, name in names { slot.accepts.has(category) == slot.accepts.has(name) }
}

fn merged_names(rules: [Rule]) -> Map<Text, Text> {
  claim every rule in rules {
    every slot in rule.slots { treats_alike(slot, result) }
  }

  // Renaming can't make a basket take more memory.
  claim every category, name in result { name.size <= category.size }

  accepted_by = places_by_category(rules)
  shortest = shortest_by_places(accepted_by)
  var names = Map<Text, Text>()
  for category, places in accepted_by {
    invariant every other, name in names {
      accepted_by.get(other) == accepted_by.get(name) and name.size <= other.size
    }

    names[category] = shortest[places]
  }

  prove every at, rule in rules {
    every place, slot in rule.slots {
      every category, name in names { slot.accepts.has(category) == slot.accepts.has(name) }
    }
  } by {
    prove lists(accepted_by, category, (at, place)) == lists(accepted_by, name, (at, place))
  }

  names
}

fn shortest_by_places(accepted_by: Map<Text, List<Place>>) -> Map<List<Place>, Text> {
  claim every places, name in result { accepted_by.get(name) == places }
  claim every category, places in accepted_by {
    result.get(places) is some(name) and name.size <= category.size
  }

  var shortest = Map<List<Place>, Text>()
  for category, places in accepted_by {
    edit name = shortest.get_or_insert(places, category)
    if category.size < name.size { name = category }
  }

  shortest
}

spec fn lists(accepted_by: Map<Text, List<Place>>, category: Text, place: Place) -> Bool {
  accepted_by.get(category) is some(places) and places.has(place)
}

spec fn accepts(rules: [Rule], category: Text, place: Place) -> Bool {
  rules.get(place.0) is some(rule)
    and rule.slots.get(place.1) is some(slot)
    and slot.accepts.has(category)
}

fn places_by_category(rules: [Rule]) -> Map<Text, List<Place>> {
  claim every name: Text {
    every place: Place { lists(result, name, place) == accepts(rules, name, place) }
  }

  var accepted_by = Map<Text, List<Place>>()
  for at, rule in rules {
    for position, slot in rule.slots {
      invariant every name: Text {
        every place: Place {
          lists(accepted_by, name, place)
            == (accepts(rules, name, place) and place < (at, position))
        }
      }

      add_place(edit accepted_by, slot.accepts, (at, position))
    }
  }

  accepted_by
}

fn add_place(edit accepted_by: Map<Text, List<Place>>, categories: [Text], added: Place) {
  claim every name: Text {
    every place: Place {
      lists(accepted_by, name, place)
        == (lists(old accepted_by, name, place) or (place == added and categories.has(name)))
    }
  }

  for done, category in categories {
    invariant every name: Text {
      every place: Place {
        lists(accepted_by, name, place)
          == (lists(old accepted_by, name, place)
            or (place == added and categories[..done].has(name)))
      }
    }

    accepted_by.get_or_insert(category, []).push(added)
  }
}

pub fn only_those_in<V>(known: Map<Text, V>, categories: [Text]) -> List<Text> {
  claim every category: Text {
    result.has(category) == (categories.has(category) and known.has(category))
  }

  tidy(categories.filter(category => known.has(category)))
}

pub fn tidy(take categories: List<Text>) -> List<Text> {
  claim every category: Text { result.has(category) == (old categories).has(category) }

  categories.sort()
  categories.dedup()
  categories
}
