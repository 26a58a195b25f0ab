// Limits the search by counting its work, so that an answer doesn't depend on the machine's speed.

import ./basket { Quantity }

// A step is about one number read or written.
pub type Budget { pub readonly left: Quantity }

pub data OutOfBudget {}

// The cost of putting some units of an item in a slot.
pub const steps_per_pick = 10

// The cost of adding a link or a portion to a program.
pub const steps_to_build = 200

// The cost of copying some categories, or of looking them up.
pub fn steps_to_read(categories: [Text]) -> Quantity {
  categories.sum(category => 8 + category.size)
}

pub fn Budget.new(steps: Quantity) -> Budget { Budget { left: steps } }

// Pays for a piece of work. Failing stops the search, which keeps the best that it has found.
pub fn Budget.spend(edit self, steps: Quantity) fails OutOfBudget {
  claim fails == (steps > old @left)
  claim @left == if succeeds { old @left - steps } else { old @left }

  if steps > @left { fail OutOfBudget {} }
  @left -= steps
}
