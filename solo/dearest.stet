// Fills a use with the dearest units that it can, so that its cheapest costs as much as possible.

import ../basket { Slot }
import ../budget { Budget }
import ../grouping { Pick }
import ./supply { Supply }

// No use can be filled from the items before `floor`. The slots that were hardest to fill come
// first in `order`.
pub type DearestFirst { counts: List<Int>, order: List<Size>, floor: Size = 0 }

pub fn DearestFirst.new(slots: [Slot]) -> DearestFirst {
  DearestFirst {
    counts: slots.map(slot => Int(slot.count)),
    order: List.filled_by(slots.size, at => Size(at)),
  }
}

pub fn DearestFirst.next_use(edit self, edit supply: Supply, edit budget: Budget) -> List<Pick>? {
  while @floor < supply.items.size {
    budget.spend(1)
    if supply.left[@floor] > 0
        and @use_from(supply.items[@floor].price, edit supply, edit budget) is some(picks) {
      return picks
    }

    @floor += 1
  }

  none
}

// If a slot can't be filled, another may have taken its units, so it's moved to the front.
fn DearestFirst.use_from(
  edit self,
  price: Int,
  edit supply: Supply,
  edit budget: Budget,
) -> List<Pick>? {
  for _ in 0..@order.size {
    var picks = List<Pick>()
    stuck = @fill(price, edit picks, edit supply, edit budget) else return picks
    for pick in picks { supply.put_back(pick) }

    if stuck == 0 { break }
    slot = @order.remove(stuck)
    @order.insert(0, slot)
  }

  none
}

// Only takes units that cost at least `price`, and prefers those that fit the fewest other slots.
// Returns the place in `order` of a slot that it couldn't fill.
fn DearestFirst.fill(
  self,
  price: Int,
  edit picks: List<Pick>,
  edit supply: Supply,
  edit budget: Budget,
) -> Size? {
  for place, slot in @order {
    var missing = @counts[slot]
    while missing > 0 {
      var choice = supply.nearest(:at_most(Int.max_value()), slot, edit budget)
      choice.retain(item => supply.items[item].price >= price)
      item = choice.min_by(item => (supply.slots_fitted(item), item)) else return place
      pick = supply.pick(item, slot, missing)
      missing -= pick.units
      picks.push(pick)
    }
  }

  none
}
