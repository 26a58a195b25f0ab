// Limits the search by counting its work, so that an answer doesn't depend on the machine's speed.

import ./basket { Quantity }

// A step is about one number read or written.
pub type Budget { pub readonly left: Quantity }

pub const default_budget = 100_000_000

// `steps` is the cost of the work that couldn't be paid for.
pub data OutOfBudget { steps: Quantity }

// The cost of putting some units of an item in a slot.
pub const steps_per_pick = 10

// The cost of adding a link or a portion to a program.
pub const steps_to_build = 200

// The cost of copying some categories, or of looking them up.
pub fn steps_to_read(categories: [Text]) -> Quantity {
  categories.sum(category => 8 + category.size)
}

pub fn Budget.new(steps: Quantity) -> Budget { Budget { left: steps } }

// Pays for a piece of work. Failing stops the search, which keeps the best that it has found.
pub fn Budget.spend(edit self, steps: Quantity) fails OutOfBudget {
  claim fails == (steps > old @left)
  claim @left == if succeeds { old @left - steps } else { old @left }

  if steps > @left { fail OutOfBudget { steps } }
  @left -= steps
}

// `needed` is the steps that some work spent, plus the payment that cut it short, if one did.
pub data Outcome { needed: i128, was_cut_short: Bool }

// Lets some work take up to `limit` steps, and cuts it short if it asks for more. This only fails
// if the budget runs out before the limit does, which is when a larger budget would have gone on.
pub fn Budget.within(edit self, limit: i128, work: fn(edit Budget) fails OutOfBudget) -> Outcome
    fails OutOfBudget {
  given = Int(min(limit, i128(@left)))
  var share = Budget.new(given), refused: OutOfBudget? = none
  work(edit share) catch short { refused = short }
  spent: Quantity = given - share.left
  @left -= spent

  unpaid = refused else return Outcome { needed: spent, was_cut_short: false }
  needed = i128(spent) + unpaid.steps
  if needed <= limit { fail unpaid }
  Outcome { needed, was_cut_short: true }
}
