// Decides which bundle rules should take which items of a basket, to give the lowest total. Call
// `choose`.

pub module

import ./basket { is_too_large, unbundled_total, usual_price }
import ./budget as budgets
import ./grouping {
  is_allowed, none_saves_more, passes_check, pick_count, saves_no_more_than_usual, saving_on,
  usual_price_of,
}
import ./planner
import ./shares { is_in_proportion, is_passed_over, is_share_for_each, share_out }
import ./till { most_saved_is_least_paid, none_costs_less, savings_come_off_total, till_total }

pub type Money = basket.Money
pub type Quantity = basket.Quantity
pub type Count = basket.Count
pub type Percent = basket.Percent
pub type Price = basket.Price
pub type Offer = basket.Offer
pub type Item = basket.Item
pub type Slot = basket.Slot
pub type Rule = basket.Rule
pub type TooLarge = basket.TooLarge
pub type Bundle = grouping.Bundle
pub type Pick = grouping.Pick
pub type Share = shares.Share

pub const no_price: Price = basket.no_price
pub const default_budget = budgets.default_budget

pub data Quote {
  unbundled: Money,  // What the basket would cost with no bundles.
  saving: Money,
  total: Money,  // What there is to pay.
  bundles: List<Bundle>,  // In the order of their rules.
  shares: List<Share>,  // One for each item, in the basket's order.
  is_best: Bool,  // If this is false, the search couldn't finish, and there may be a lower total.
  steps: Quantity,  // How much of the budget was spent.
}

// Returns the cheapest grouping that it can find in `budget` steps. The same arguments always give
// the same quote.
export fn choose(items: [Item], rules: [Rule], budget: Quantity = default_budget) -> Quote
    fails TooLarge {
  claim fails == is_too_large(items)
  claim if succeeds { is_allowed(items, rules, result.bundles) }

  // Each use saves just what its offer gives, and the shop never pays anyone to take its goods.
  claim if succeeds {
    every bundle in result.bundles {
      bundle.saving == saving_on(bundle.picks, items, rules[bundle.rule].offer()) * bundle.times
        and bundle.saving <= usual_price_of(bundle.picks, bundle.times, items)
    }
  }

  // The total is the usual price, less what the bundles save, and is never more than that price.
  claim if succeeds { result.unbundled == usual_price(items) }
  claim if succeeds { result.saving == result.bundles.sum(bundle => bundle.saving) }
  claim if succeeds { result.total == result.unbundled - result.saving }
  claim if succeeds { 0 <= result.total <= usual_price(items) }

  // It's also just what a till would charge for the bundles and the units that are left over.
  claim if succeeds { result.total == till_total(items, rules, result.bundles) }

  // The shares account for every unit of money.
  claim if succeeds { result.shares.sum(share => share.to_pay) == result.total }
  claim if succeeds { result.shares.sum(share => share.saving) == result.saving }
  claim if succeeds { is_share_for_each(result.shares, items, result.bundles) }
  claim if succeeds {
    is_in_proportion(result.shares, items, rules, result.bundles)
  }

  // A saving that the marked slots can take is never booked against other goods.
  claim if succeeds {
    every at, share in result.shares {
      if is_passed_over(at, items, rules, result.bundles) { share.saving == 0 }
    }
  }

  // A quote that's called the best can't be beaten by any grouping.
  claim if succeeds and result.is_best { none_saves_more(items, rules, result.saving) }
  claim if succeeds and result.is_best { none_costs_less(items, rules, result.total) }

  // The budget also limits how large a quote can be, and so the work of checking it and sharing it.
  claim if succeeds { pick_count(result.bundles) <= result.steps <= budget }

  unbundled = unbundled_total(items)
  plan = planner.plan(items, rules, budget)
  check(items, rules, plan.bundles)
  prove every bundle in plan.bundles {
    bundle.saving <= usual_price_of(bundle.picks, bundle.times, items)
  } by {
    saves_no_more_than_usual(bundle.picks, bundle.times, items, rules[bundle.rule].offer())
  }

  saving = plan.bundles.sum(bundle => bundle.saving)
  proof savings_come_off_total(items, rules, plan.bundles)
  prove if plan.is_best { none_costs_less(items, rules, unbundled - saving) } by {
    most_saved_is_least_paid(items, rules, saving)
  }

  item_shares = share_out(items, rules, plan.bundles)
  Quote {
    unbundled,
    saving,
    total: unbundled - saving,
    bundles: plan.bundles,
    shares: item_shares,
    is_best: plan.is_best,
    steps: plan.steps,
  }
}

// Every plan is proved to pass this. It's still run, since a build can be made without the proofs.
fn check(items: [Item], rules: [Rule], bundles: [Bundle]) {
  passed = passes_check(items, rules, bundles)
  proved require passed
  if not passed { panic("the search broke a rule of grouping") }
}
