// A gap is a connected group of codes that the awards and overrides left with no depot.
part proofs/gaps

import ./depots { Depot }
import ./pieces
import ./plan { Plan }
import ./postal_codes { Neighbors, PostalCode }

pub table Obstacle | text: Str {
  too_large        | "its gap is too large"
  no_neighbor      | "it touches no depot's codes"
  no_room          | "no neighboring depot has room"
}

// What became of one code in a gap. `left_because` is none if it was filled.
pub data GapCode { gap_size: Size, left_because: Obstacle? }

pub type Gaps = Map<PostalCode, GapCode>

// The codes have no depot, are connected, and touch no other code that has none. None is repeated.
spec fn is_gap(codes: [PostalCode], current: Plan, neighbors: Neighbors) -> Bool {
  pieces.is_connected(codes, neighbors)
    and (every i, a in codes {
      every j, b in codes { i == j or a != b }
    })
    and every name in codes {
      current.depot_of(name) is none and every next in neighbors.touching(name) {
        current.depot_of(next) is not none or codes.has(next)
      }
    }
}

spec fn is_in_gap_of(size: Int, name: PostalCode, current: Plan, neighbors: Neighbors) -> Bool {
  any gap: List<PostalCode> {
    is_gap(gap, current, neighbors) and gap.has(name) and gap.size == size
  }
}

spec fn is_empty(name: PostalCode, current: Plan) -> Bool {
  current.codes.has(name) and current.depot_of(name) is none
}

spec fn has_every_code(current: Plan, neighbors: Neighbors) -> Bool {
  every name: PostalCode { current.codes.has(name) == neighbors.has(name) }
}

// Each code that changed had no depot, is in a gap of at most `max_size` codes, and touches
// another of its new depot's codes.
pub spec fn fills_only_small_gaps(
  before: Plan,
  after: Plan,
  neighbors: Neighbors,
  max_size: Size,
) -> Bool {
  every name: PostalCode {
    after.depot_of(name) == before.depot_of(name)
      or (before.depot_of(name) is none
        and (any size in 0..=max_size { is_in_gap_of(size, name, before, neighbors) })
        and any next in neighbors.touching(name) {
          next != name and after.depot_of(next) == after.depot_of(name)
        })
  }
}

// Filled codes can't just lean on each other. Take the codes that had a depot before filling, by an
// award or an override. Spreading from each to its neighbors with the same depot reaches all of the
// filled codes too.
pub spec fn starts_no_island(before: Plan, after: Plan, neighbors: Neighbors) -> Bool {
  every reached: Set<PostalCode> {
    if has_all_held(reached, before) and follows_territories(reached, after, neighbors) {
      has_all_held(reached, after)
    }
  }
}

spec fn has_all_held(codes: Set<PostalCode>, current: Plan) -> Bool {
  every name: PostalCode { current.depot_of(name) is none or codes.has(name) }
}

spec fn follows_territories(codes: Set<PostalCode>, current: Plan, neighbors: Neighbors) -> Bool {
  every name in codes {
    every next in neighbors.touching(name) {
      current.depot_of(name) is none
        or current.depot_of(next) != current.depot_of(name)
        or codes.has(next)
    }
  }
}

// `gaps` has just the codes that were empty, with their gaps' sizes. Those that still are have the
// first reason that applies.
pub spec fn account_for(
  gaps: Gaps,
  before: Plan,
  after: Plan,
  neighbors: Neighbors,
  max_size: Size,
) -> Bool {
  (every name: PostalCode { gaps.has(name) == is_empty(name, before) })
    and every name, code in gaps {
      is_in_gap_of(code.gap_size, name, before, neighbors)
        and is_explained(name, code, after, neighbors, max_size)
    }
}

spec fn is_explained(
  name: PostalCode,
  code: GapCode,
  after: Plan,
  neighbors: Neighbors,
  max_size: Size,
) -> Bool {
  obstacle = code.left_because else return after.depot_of(name) is not none
  touches_depot = any next in neighbors.touching(name) { after.depot_of(next) is not none }
  after.depot_of(name) is none and match obstacle {
    :too_large => code.gap_size > max_size
    :no_neighbor => code.gap_size <= max_size and not touches_depot
    :no_room => code.gap_size <= max_size
      and touches_depot
      and every next in neighbors.touching(name) { has_no_room_beside(name, next, after) }
  }
}

// If `next` has a depot, that depot has no room for the code.
spec fn has_no_room_beside(name: PostalCode, next: PostalCode, current: Plan) -> Bool {
  depot = current.depot_of(next) else return true
  not plan.fits(current, [name], depot)
}

// For each code that has no depot, returns the number of codes in its gap.
fn measure(current: Plan, neighbors: Neighbors) -> Map<PostalCode, Size> {
  proved require has_every_code(current, neighbors)
  claim every name: PostalCode { result.has(name) == is_empty(name, current) }
  claim every name, size in result { is_in_gap_of(size, name, current, neighbors) }

  var sizes = Map<PostalCode, Size>()
  for start, code in current.codes {
    invariant every name, size in sizes {
      is_empty(name, current) and is_in_gap_of(size, name, current, neighbors)
    }

    invariant every name, done in current.codes {
      _rest.has(name) or done.depot is not none or sizes.has(name)
    }

    if code.depot is not none or sizes.has(start) { continue }
    gap = pieces.spread([start], neighbors, next => current.depot_of(next) is none)
    proof pieces.spreading_connects(start, gap, gap, neighbors)
    prove is_gap(gap, current, neighbors)
    prove every name: PostalCode {
      every next in neighbors.touching(name) { neighbors.has(next) }
    }

    prove every name in gap { is_empty(name, current) }
    spec earlier = sizes
    for at, name in gap {
      invariant every other: PostalCode {
        sizes.get(other) == if gap[..at].has(other) { gap.size } else { earlier.get(other) }
      }

      sizes[name] = gap.size
    }
  }

  sizes
}

// Fills each gap of at most `max_size` codes from its edges, in rounds. Returns every code of every
// gap.
pub fn fill(edit current: Plan, neighbors: Neighbors, max_size: Size) -> Gaps {
  proved require has_every_code(current, neighbors)
  claim plan.is_safe_change(old current, current)
  claim fills_only_small_gaps(old current, current, neighbors, max_size)
  claim starts_no_island(old current, current, neighbors)
  claim account_for(result, old current, current, neighbors, max_size)

  sizes = measure(current, neighbors)

  // The codes that may be filled, and how many customers under contract each has.
  var fillable = Map<PostalCode, Size>()
  for name, size in sizes {
    invariant every other: PostalCode {
      fillable.has(other)
        == (sizes.get(other) is some(found) and found <= max_size and not _rest.has(other))
    }

    if size <= max_size {
      fillable[name] = current.codes[name].customers.count(placed => placed.customer.has_contract)
    }
  }

  var newest = current.codes.keys()
  while not newest.is_empty() {
    invariant plan.is_safe_change(old current, current)
    invariant has_filled_only(fillable, old current, current, neighbors)
    invariant starts_no_island(old current, current, neighbors)
    invariant is_stuck_but_for(newest, fillable, current, neighbors)

    spec earlier = current
    spec tried = newest
    newest = fill_round(edit current, newest, fillable, neighbors)
    proof round_starts_no_island(newest, fillable, old current, earlier, current, neighbors)
    proof round_misses_no_taker(tried, newest, fillable, earlier, current, neighbors)
  }

  var gaps = Gaps()
  for name, gap_size in sizes {
    invariant every other: PostalCode {
      gaps.has(other) == (sizes.has(other) and not _rest.has(other))
    }

    invariant every other, code in gaps {
      sizes.get(other) == code.gap_size and is_explained(other, code, current, neighbors, max_size)
    }

    left_because: Obstacle? = if current.depot_of(name) is not none {
      none
    } else if gap_size > max_size {
      :too_large
    } else if neighbors.touching(name).all(next => current.depot_of(next) is none) {
      :no_neighbor
    } else {
      :no_room
    }

    gaps[name] = GapCode { gap_size, left_because }
  }

  gaps
}

// Returns the codes that it filled. `newest` has those that got a depot since the last round began.
//
// Loads only grow, so a depot that had no room for a code in an earlier round still has none. Any
// depot that can take a code now therefore touches it only through `newest`, and no other border
// has to be looked at again. So all the rounds together cross each border just once each way.
fn fill_round(
  edit current: Plan,
  newest: [PostalCode],
  fillable: Map<PostalCode, Size>,
  neighbors: Neighbors,
) -> List<PostalCode> {
  proved require every name, _ in fillable { current.codes.has(name) }
  claim is_round(result, fillable, old current, current, neighbors)
  claim has_tried(newest, fillable, old current, current, neighbors)

  borders = count_borders(newest, fillable, current, neighbors)

  // The codes come in their turn, and each one's depots come best first.
  ranked = borders.keys().sorted_by(((name, depot)) => {
    (-fillable[name], name, -borders[(name, depot)], depots.sort_key(depot))
  })

  var filled = List<PostalCode>()
  for at, (name, depot) in ranked {
    invariant is_round(filled, fillable, old current, current, neighbors)
    invariant every pair in ranked[..at] {
      current.depot_of(pair.0) is not none or not plan.fits(current, [pair.0], pair.1)
    }

    if current.depot_of(name) is not none or not current.has_room([name], depot) { continue }
    prove borders.has((name, depot)) and current.codes.has(name)
    proof anyone_may_fill(name, depot, current)
    prove plan.can_take(current, [name], depot)  // So the transfer is never refused.
    if not current.transfer([name], depot) { panic("any depot in the trade may take a gap's code") }
    filled.push(name)
  }

  prove every name: PostalCode, depot: Depot {
    not borders.has((name, depot)) or ranked.has((name, depot))
  }

  prove every name: PostalCode, depot: Depot {
    if borders.has((name, depot)) {
      current.depot_of(name) is not none or not plan.fits(current, [name], depot)
    }
  }

  filled
}

// For each code that can still be filled, counts how many of each depot's `newest` codes touch it.
fn count_borders(
  newest: [PostalCode],
  fillable: Map<PostalCode, Size>,
  current: Plan,
  neighbors: Neighbors,
) -> Map<(PostalCode, Depot), Int> {
  claim are_open_borders(result, fillable, current, neighbors)
  claim every held in newest {
    has_borders(result, held, neighbors.touching(held), fillable, current)
  }

  var borders = Map<(PostalCode, Depot), Int>()
  for at, held in newest {
    depot = current.depot_of(held) else continue
    for index, name in neighbors.touching(held) {
      invariant are_open_borders(borders, fillable, current, neighbors)
      invariant every done in newest[..at] {
        has_borders(borders, done, neighbors.touching(done), fillable, current)
      }

      invariant has_borders(borders, held, neighbors.touching(held)[..index], fillable, current)

      prove neighbors.touching(name).has(held)
      if fillable.has(name) and current.depot_of(name) is none { borders.increment((name, depot)) }
    }
  }

  borders
}
