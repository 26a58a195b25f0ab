// Tries every way to set or leave out a rule's four offers, from a language where a field that's
// left out is 0. test/host.sh builds it.

#include <stdio.h>
#include "bundles.h"

enum { REFUSED = -1 };

static bundles_Text category = {"main", 4};
static bundles_Slot two_mains = {.accepts = {&category, 1}, .count = 2};

// The total for 2 mains at 450.
static int64_t total_with(bundles_Rule rule) {
  bundles_Item mains = {.price = 450, .quantity = 2, .categories = {&category, 1}};
  bundles_ItemSlice items = {&mains, 1};
  bundles_RuleSlice rules = {&rule, 1};
  bundles_Heap heap = {0};
  bundles_QuoteOrTooLarge quote;
  if (bundles_TRY(&heap, quote = bundles_choose(items, rules, 100000)) != bundles_RETURNED) {
    return REFUSED;
  }

  return quote.ok.total;
}

// What README.md says that total should be.
static int64_t right_total(bundles_Rule rule) {
  int others = rule.amount_off.is_some + rule.percent_off.is_some + rule.percent_off_cheapest.is_some;
  if (others == 0) return rule.price == INT64_MIN ? REFUSED : rule.price;
  if (others > 1 || rule.price > 0) return REFUSED;
  if (rule.amount_off.is_some) return 900 - rule.amount_off.value;
  if (rule.percent_off.is_some) return 900 - 900 * rule.percent_off.value / 100;
  return 900 - 450 * rule.percent_off_cheapest.value / 100;
}

int main(void) {
  const int64_t prices[] = {INT64_MIN, 0, 1, 500};
  const bundles_IntOrNone offers[] = {{false, 0}, {true, 0}, {true, 50}};
  int wrong = 0;
  for (int at = 0; at < 4 * 3 * 3 * 3; at++) {
    bundles_Rule rule = {
      .price = prices[at / 27],
      .slots = {&two_mains, 1},
      .amount_off = offers[at / 9 % 3],
      .percent_off = offers[at / 3 % 3],
      .percent_off_cheapest = offers[at % 3],
    };

    long long total = total_with(rule), right = right_total(rule);
    if (total != right) {
      printf("rule %d, at a price of %lld: %lld, and not %lld\n", at, (long long)rule.price, total, right);
      wrong++;
    }
  }

  return wrong > 0;
}
