// A depot's piece with the most customers is its main territory, and each of the others is a
// pocket.
import ./awards
import ./depots { Depot }
import ./pieces { Piece }
import ./plan { Plan }
import ./postal_codes { Neighbors, PostalCode }

// Returns the pockets, smallest first.
pub fn find(current: Plan, neighbors: Neighbors) -> List<Piece> {
  var ranked = pieces.find(current, neighbors)
  ranked.sort_by(piece => (piece.customer_count, piece.codes.size, piece.codes[0][..]))

  var main_at = Map<Depot, Int>()
  for at, piece in ranked { main_at[piece.depot] = at }

  var pockets = List<Piece>()
  for at, piece in ranked {
    if main_at[piece.depot] != at { pockets.push(piece) }
  }

  pockets
}

pub table Obstacle | text: Str {
  no_neighbor      | "it touches no other depot's main territory"
  one_depot        | "it has a code whose customers all belong to one depot"
  no_room          | "no neighboring depot that may take it has room"
}

pub type Verdict = move_to(Depot) | leave(Obstacle)
pub data Ruling { pocket: Piece, verdict: Verdict }

// Only a main territory may take a pocket, since another pocket would still be isolated. Of the
// depots that can, it goes to the one that serves most of its customers today, then to the one that
// it touches most, and then to the first by name.
fn judge(pocket: Piece, current: Plan, neighbors: Neighbors, isolated: Set<PostalCode>) -> Verdict {
  var borders = Map<Depot, Int>()
  for code in pocket.codes {
    for next in neighbors.touching(code) {
      if not isolated.has(next) and current.depot_of(next) is some(depot) {
        borders.increment(depot)
      }
    }
  }

  if borders.is_empty() { return :leave(:no_neighbor) }
  allowed = borders.keys().filter(depot => current.may_hold(pocket.codes, depot))
  if allowed.is_empty() { return :leave(:one_depot) }
  with_room = allowed.filter(depot => current.has_room(pocket.codes, depot))
  best = with_room.min_by(depot => {
    served = pocket.codes.sum(code => awards.served_count(current.codes[code].customers, depot))
    (-served, -borders[depot], depot[..])
  })

  :move_to(best else return :leave(:no_room))
}

// Moves each pocket that a neighbor can take whole. Returns the moves in the order that they were
// made, and then the pockets that are left.
pub fn repair(edit current: Plan, neighbors: Neighbors) -> List<Ruling> {
  claim plan.is_safe_change(old current, current)

  pockets = find(current, neighbors)
  var isolated = Set.of(pockets.flat_map(pocket => pocket.codes)), moves = List<Ruling>()

  // A move frees capacity and extends a main territory, so it may unblock an earlier pocket. Main
  // territories only grow, so each pocket moves at most once.
  loop {
    invariant plan.is_safe_change(old current, current)

    moves_before = moves.size
    var left = List<Ruling>()
    for pocket in pockets {
      if not isolated.has(pocket.codes[0]) { continue }
      verdict = judge(pocket, current, neighbors, isolated)
      match verdict {
        :leave(_) => left.push(Ruling { pocket, verdict })
        :move_to(taker) => {
          if not current.transfer(pocket.codes, taker) { panic("judge asks the plan first") }
          join_main_territory(edit isolated, pocket, taker, current, neighbors)
          moves.push(Ruling { pocket, verdict })
        }
      }
    }

    if moves.size == moves_before { return moves + left }
  }
}

// A pocket that has moved also reconnects any of the taker's own pockets that it touches.
fn join_main_territory(
  edit isolated: Set<PostalCode>,
  pocket: Piece,
  taker: Depot,
  current: Plan,
  neighbors: Neighbors,
) {
  joined = pieces.spread(
    pocket.codes,
    neighbors,
    next => isolated.has(next) and current.depot_of(next) == taker,
  )
  for code in joined { _ = isolated.swap_remove(code) }
}
