// Lists identical bundles once.

part of grouping

// Joins identical bundles into one. Only the claims read `items` and `rules`.
pub fn listed_once(bundles: [Bundle], items: [Item], rules: [Rule]) -> List<Bundle> {
  claim is_as_good(result, bundles, items, rules)

  var joined = List<Bundle>(), positions = Map<(Size, List<Pick>), Size>()
  for done, bundle in bundles {
    invariant is_as_good(joined, bundles[..done], items, rules)
    invariant every key, at in positions {
      at < joined.size and joined[at].rule == key.0 and joined[at].picks == key.1
    }

    if positions.get((bundle.rule, bundle.picks)) is some(at) {
      joined[at] = joined[at].joined_with(bundle, items, rules)
    } else {
      positions[(bundle.rule, bundle.picks)] = joined.size
      joined.push(bundle)
    }
  }

  joined
}

fn Bundle.joined_with(self, other: Bundle, items: [Item], rules: [Rule]) -> Bundle {
  proved require @rule == other.rule, @picks == other.picks
  claim if @is_complete(items, rules) and other.is_complete(items, rules) {
    result.is_complete(items, rules)
  }

  claim every at in 0..items.size {
    units_picked(result.picks, result.times, at)
      == units_picked(@picks, @times, at) + units_picked(other.picks, other.times, at)
  }

  Bundle { ..self, times: @times + other.times, saving: @saving + other.saving }
}

pub spec fn is_as_good(joined: [Bundle], bundles: [Bundle], items: [Item], rules: [Rule]) -> Bool {
  saving_of(joined) == saving_of(bundles)
    and pick_count(joined) <= pick_count(bundles)
    and (every at in 0..items.size { units_bundled(joined, at) == units_bundled(bundles, at) })
    and (every at in 0..rules.size { times_used(joined, at) == times_used(bundles, at) })
    and if bundles.all(bundle => bundle.is_complete(items, rules)) {
      every bundle in joined { bundle.is_complete(items, rules) }
    }
}
