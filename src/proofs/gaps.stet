// Why `fill` keeps its claims.
part of gaps

spec fn touches(name: PostalCode, depot: Depot, current: Plan, neighbors: Neighbors) -> Bool {
  any next in neighbors.touching(name) { current.depot_of(next) == depot }
}

// Each is between a code that can still be filled and a depot that touches it.
spec fn are_open_borders(
  borders: Map<(PostalCode, Depot), Int>,
  fillable: Map<PostalCode, Size>,
  current: Plan,
  neighbors: Neighbors,
) -> Bool {
  every name: PostalCode, depot: Depot {
    if borders.has((name, depot)) {
      fillable.has(name)
        and current.depot_of(name) is none
        and touches(name, depot, current, neighbors)
    }
  }
}

// `held`'s depot has a border with each of `names` that can still be filled.
spec fn has_borders(
  borders: Map<(PostalCode, Depot), Int>,
  held: PostalCode,
  names: [PostalCode],
  fillable: Map<PostalCode, Size>,
  current: Plan,
) -> Bool {
  depot = current.depot_of(held) else return true
  every name in names {
    if fillable.has(name) and current.depot_of(name) is none { borders.has((name, depot)) }
  }
}

// Just the `filled` codes changed. Each was empty, and went to a depot that already touched it.
spec fn is_round(
  filled: [PostalCode],
  fillable: Map<PostalCode, Size>,
  before: Plan,
  after: Plan,
  neighbors: Neighbors,
) -> Bool {
  plan.is_safe_change(before, after)
    and plan.lowers_no_load(before, after)
    and (every name: PostalCode {
      filled.has(name) or after.depot_of(name) == before.depot_of(name)
    })
    and every name in filled {
      fillable.has(name)
        and before.depot_of(name) is none
        and after.depot_of(name) is some(depot)
        and touches(name, depot, before, neighbors)
    }
}

// A code that could be filled from one of `tried` is still empty only if that depot has no room.
spec fn has_tried(
  tried: [PostalCode],
  fillable: Map<PostalCode, Size>,
  before: Plan,
  after: Plan,
  neighbors: Neighbors,
) -> Bool {
  every held in tried {
    every name in neighbors.touching(held) {
      if fillable.has(name)
          and after.depot_of(name) is none
          and before.depot_of(held) is some(depot) {
        not plan.fits(after, [name], depot)
      }
    }
  }
}

spec fn has_filled_only(
  fillable: Map<PostalCode, Size>,
  before: Plan,
  after: Plan,
  neighbors: Neighbors,
) -> Bool {
  every name: PostalCode {
    after.depot_of(name) == before.depot_of(name)
      or (fillable.has(name)
        and before.depot_of(name) is none
        and any next in neighbors.touching(name) {
          next != name and after.depot_of(next) == after.depot_of(name)
        })
  }
}

// A depot with room for an empty code touches it only through `newest`.
spec fn is_stuck_but_for(
  newest: [PostalCode],
  fillable: Map<PostalCode, Size>,
  current: Plan,
  neighbors: Neighbors,
) -> Bool {
  every name, _ in fillable {
    current.depot_of(name) is not none or every next in neighbors.touching(name) {
      newest.has(next) or has_no_room_beside(name, next, current)
    }
  }
}

// `unfilled` is the plan before the first round, and `before` is the plan before this one.
proof fn round_starts_no_island(
  filled: [PostalCode],
  fillable: Map<PostalCode, Size>,
  unfilled: Plan,
  before: Plan,
  after: Plan,
  neighbors: Neighbors,
) {
  require starts_no_island(unfilled, before, neighbors)
  require is_round(filled, fillable, before, after, neighbors)
  claim starts_no_island(unfilled, after, neighbors)

  prove every name: PostalCode {
    every next in neighbors.touching(name) { neighbors.touching(next).has(name) }
  }

  prove every reached: Set<PostalCode> {
    if has_all_held(reached, unfilled) and follows_territories(reached, after, neighbors) {
      has_all_held(reached, after)
    }
  } by {
    prove follows_territories(reached, before, neighbors)
    prove has_all_held(reached, before)
  }
}

proof fn round_misses_no_taker(
  tried: [PostalCode],
  filled: [PostalCode],
  fillable: Map<PostalCode, Size>,
  before: Plan,
  after: Plan,
  neighbors: Neighbors,
) {
  require is_stuck_but_for(tried, fillable, before, neighbors)
  require is_round(filled, fillable, before, after, neighbors)
  require has_tried(tried, fillable, before, after, neighbors)
  claim is_stuck_but_for(filled, fillable, after, neighbors)

  prove every name: PostalCode {
    every next in neighbors.touching(name) { neighbors.touching(next).has(name) }
  }
}

// No depot in the trade serves an empty code's customers, so filling takes them from none.
proof fn anyone_may_fill(name: PostalCode, depot: Depot, current: Plan) {
  require is_empty(name, current) and plan.fits(current, [name], depot)
  claim plan.can_take(current, [name], depot)
}
