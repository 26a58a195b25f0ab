// Describes the uses of a rule in a way that an integer program can add up.

import ./basket { Count, Money, Percent, Rule, Slot }

// The prices from `low` to `high`, including both.
pub data Band { low: Money, high: Money }

pub const any_price = Band { low: 0, high: Int.max_value() }

pub fn Band.has(self, price: Int) -> Bool { @low <= price <= @high }
pub fn Band.includes(self, other: Band) -> Bool { @low <= other.low and other.high <= @high }

// Some of the units of a slot.
pub data Portion { slot: Size, count: Count }

// The uses of a rule that fill these portions. Each saves `base`, plus `percent` of each unit's
// price.
pub data Tier { rule: Size, portions: List<Portion>, base: Int = 0, percent: Percent = 0 }

// Filling the portions fills the slots.
pub spec fn make_up(portions: [Portion], slots: [Slot]) -> Bool {
  (every portion in portions { portion.slot < slots.size })
    and every at, slot in slots { count_for(portions, at) == slot.count }
}

pub spec fn count_for(portions: [Portion], slot: Int) -> Int {
  portions.sum(portion => if portion.slot == slot { portion.count } else { 0 })
}

pub spec fn Tier.is_of(self, rules: [Rule]) -> Bool {
  @rule < rules.size and make_up(@portions, rules[@rule].slots)
}

pub fn first_tiers(rules: [Rule]) -> List<Tier> {
  claim every tier in result { tier.is_of(rules) }

  var tiers = List<Tier>()
  for at, rule in rules {
    portions = whole_slots(rule.slots)
    match rule.offer() {
      :price(price) => tiers.push(Tier { rule: at, portions, base: -price, percent: 100 })
      :percent_off(percent) => tiers.push(Tier { rule: at, portions, percent })
    }
  }

  tiers
}

fn whole_slots(slots: [Slot]) -> List<Portion> {
  List.filled_by(slots.size, at => Portion { slot: at, count: slots[at].count })
}
