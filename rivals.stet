// Finds which rules compete for the same items, directly or by way of other rules.

import graph
import ./basket { Rule }

// The sets are of rules. A category is represented by the first rule that accepts it.
pub type Rivals { sets: graph.UnionFind, pub readonly first_rule: Map<Text, Size> }

pub fn Rivals.new() -> Rivals { Rivals { sets: graph.UnionFind.new(), first_rule: Map() } }

// A number that a rule shares with just its rivals.
pub spec fn Rivals.group(self, rule: Size) -> Int { @sets.smallest_in_set(rule) }

pub spec fn Rivals.is_same_as(self, other: Rivals) -> Bool {
  identical(@first_rule, other.first_rule)
    and every rule: Size { @group(rule) == other.group(rule) }
}

pub fn Rivals.find_group(edit self, rule: Size) -> Size {
  claim result == @group(rule) and @is_same_as(old self)

  @sets.find(rule)
}

// The category belongs to this rule's group.
pub spec fn Rivals.is_with(self, rule: Size, category: Text) -> Bool {
  @first_rule.get(category) is some(first) and @group(first) == @group(rule)
}

pub spec fn Rivals.are_with(self, rule: Size, categories: [Text]) -> Bool {
  every category in categories { @is_with(rule, category) }
}

pub spec fn Rivals.has_rule(self, position: Size, rule: Rule) -> Bool {
  every slot in rule.slots { @are_with(position, slot.accepts) }
}

pub spec fn Rivals.includes(self, earlier: Rivals) -> Bool {
  every rule: Size {
    every category: Text {
      if earlier.is_with(rule, category) { @is_with(rule, category) }
    }
  }
}

pub fn Rivals.add_rule(edit self, position: Size, rule: Rule) {
  claim @includes(old self) and @has_rule(position, rule)

  for slot in rule.slots { @join(position, slot.accepts) }
}

// Puts these categories in the rule's group, along with all that's in theirs.
pub fn Rivals.join(edit self, rule: Size, categories: [Text]) {
  claim @includes(old self) and @are_with(rule, categories)

  for category in categories {
    _ = @sets.union(rule, @first_rule.get_or_insert(category, rule))
  }
}
