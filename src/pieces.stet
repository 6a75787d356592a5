// A depot's codes form pieces, each of which is connected.
import graph
import ./depots { Depot }
import ./plan { Plan }
import ./postal_codes { Neighbors, PostalCode }

// `codes` is sorted, and isn't empty.
pub data Piece { depot: Depot, codes: List<PostalCode>, customer_count: Int }

// The piece is a connected group of its depot's codes, and touches none of that depot's others.
pub spec fn is_piece(piece: Piece, current: Plan, neighbors: Neighbors) -> Bool {
  piece.codes.size > 0
    and piece.customer_count == plan.customers_in(current, piece.codes)
    and is_connected(piece.codes, neighbors)
    and every code in piece.codes {
      current.depot_of(code) == piece.depot and every next in neighbors.touching(code) {
        current.depot_of(next) != piece.depot or piece.codes.has(next)
      }
    }
}

// However the codes are split in two, the halves touch.
pub spec fn is_connected(codes: [PostalCode], neighbors: Neighbors) -> Bool {
  every half: Set<PostalCode> {
    is_cut_by(codes, half, neighbors)
      or every code in codes { half.has(code) == half.has(codes[0]) }
  }
}

// One of the codes that's in `half` touches one that isn't.
pub spec fn is_cut_by(codes: [PostalCode], half: Set<PostalCode>, neighbors: Neighbors) -> Bool {
  any code in codes {
    half.has(code)
      and any next in neighbors.touching(code) { codes.has(next) and not half.has(next) }
  }
}

pub spec fn are_apart(a: Piece, b: Piece) -> Bool {
  every code in a.codes { not b.codes.has(code) }
}

pub spec fn are_all_apart(pieces: [Piece]) -> Bool {
  every i, a in pieces {
    every j, b in pieces { i == j or are_apart(a, b) }
  }
}

// Returns `starts`, and the codes that can be reached from them through codes that pass
// `may_enter`.
pub fn spread(
  starts: [PostalCode],
  neighbors: Neighbors,
  may_enter: fn(PostalCode) -> Bool,
) -> List<PostalCode> {
  claim every start in starts { result.has(start) }
  claim every code in result { starts.has(code) or may_enter(code) }
  claim every code in result {
    every next in neighbors.touching(code) { not may_enter(next) or result.has(next) }
  }

  claim is_spread_from(starts, result, neighbors)
  claim every i, a in result {
    every j, b in result { i == j or a != b }
  }

  reached = graph.reachable(starts, code => neighbors.touching(code).filter(may_enter))

  prove every code in reached.keys() {
    every next in neighbors.touching(code) {
      if may_enter(next) { reached.has(next) }
    }
  }

  reached.keys()
}

// Each code is a start, or touches an earlier one.
pub spec fn is_spread_from(
  starts: [PostalCode],
  order: [PostalCode],
  neighbors: Neighbors,
) -> Bool {
  every at, code in order {
    starts.has(code) or any earlier in 0..at { neighbors.touching(order[earlier]).has(code) }
  }
}

fn piece_around(start: PostalCode, depot: Depot, current: Plan, neighbors: Neighbors) -> Piece {
  proved require current.depot_of(start) == depot
  claim is_piece(result, current, neighbors) and result.codes.has(start)

  reached = spread([start], neighbors, next => current.depot_of(next) == depot)
  spec order = reached
  codes = reached.sorted()
  proof spreading_connects(start, order, codes, neighbors)
  Piece { depot, customer_count: current.customer_count(codes), codes }
}

pub fn find(current: Plan, neighbors: Neighbors) -> List<Piece> {
  // Every code that has a depot is in exactly one piece.
  claim every piece in result { is_piece(piece, current, neighbors) }
  claim are_all_apart(result)
  claim every name, code in current.codes {
    code.depot is none or any piece in result { piece.codes.has(name) }
  }

  var pieces = List<Piece>(), seen = Set<PostalCode>()
  for start, code in current.codes {
    invariant every piece in pieces { is_piece(piece, current, neighbors) }
    invariant are_all_apart(pieces)
    invariant every name in seen {
      every next in neighbors.touching(name) {
        current.depot_of(next) != current.depot_of(name) or seen.has(next)
      }
    }

    invariant every piece in pieces {
      every name in piece.codes { seen.has(name) }
    }

    invariant every name in seen {
      any piece in pieces { piece.codes.has(name) }
    }

    invariant every name, done in current.codes {
      _rest.has(name) or done.depot is none or seen.has(name)
    }

    depot = code.depot else continue
    if seen.has(start) { continue }
    found = piece_around(start, depot, current, neighbors)
    prove not is_cut_by(found.codes, seen, neighbors)
    prove every name in found.codes { not seen.has(name) }
    seen.extend(found.codes)
    pieces.push(found)
  }

  pieces
}

pub proof fn spreading_connects(
  start: PostalCode,
  order: [PostalCode],
  codes: [PostalCode],
  neighbors: Neighbors,
) {
  require is_spread_from([start], order, neighbors)
  require every code: PostalCode { codes.has(code) == order.has(code) }
  claim is_connected(codes, neighbors)

  prove every half: Set<PostalCode> {
    if not is_cut_by(codes, half, neighbors) {
      every code in codes { half.has(code) == half.has(start) }
    }
  } by {
    stays_in_one_half([start], order, half, neighbors, order.size)
  }
}

pub proof fn stays_in_one_half(
  starts: [PostalCode],
  order: [PostalCode],
  half: Set<PostalCode>,
  neighbors: Neighbors,
  count: Int,
) {
  require is_spread_from(starts, order, neighbors) and not is_cut_by(order, half, neighbors)
  require starts.size > 0 and every start in starts { half.has(start) == half.has(starts[0]) }
  require 0 <= count <= order.size
  claim every at in 0..count { half.has(order[at]) == half.has(starts[0]) }

  if count > 0 { stays_in_one_half(starts, order, half, neighbors, count - 1) }
}
