// A depot's piece with the most customers is its main territory, and each of the others is a
// pocket.
part proofs/pockets

import ./awards
import ./depots { Depot }
import ./pieces { Piece }
import ./plan { Plan }
import ./postal_codes { Neighbors, PostalCode }

// They're pieces, and each one's depot has another that's at least as large and isn't among them.
spec fn are_pockets(pockets: [Piece], current: Plan, neighbors: Neighbors) -> Bool {
  pieces.are_all_apart(pockets) and every pocket in pockets {
    pieces.is_piece(pocket, current, neighbors) and any main: Piece {
      pieces.is_piece(main, current, neighbors)
        and main.depot == pocket.depot
        and main.customer_count >= pocket.customer_count
        and every other in pockets { pieces.are_apart(main, other) }
    }
  }
}

// Each depot's codes that aren't in `isolated` are connected: if they're split in two, the halves
// touch.
spec fn are_connected_but_for(
  isolated: Set<PostalCode>,
  current: Plan,
  neighbors: Neighbors,
) -> Bool {
  every half: Set<PostalCode> {
    if parts_no_neighbors(half, isolated, current, neighbors) {
      every a: PostalCode, b: PostalCode {
        if are_together(a, b, isolated, current) { half.has(a) == half.has(b) }
      }
    }
  }
}

spec fn parts_no_neighbors(
  half: Set<PostalCode>,
  isolated: Set<PostalCode>,
  current: Plan,
  neighbors: Neighbors,
) -> Bool {
  every name: PostalCode {
    every next in neighbors.touching(name) {
      if are_together(name, next, isolated, current) { half.has(name) == half.has(next) }
    }
  }
}

// The two codes have the same depot, and neither is isolated.
spec fn are_together(
  a: PostalCode,
  b: PostalCode,
  isolated: Set<PostalCode>,
  current: Plan,
) -> Bool {
  current.depot_of(a) is not none
    and current.depot_of(a) == current.depot_of(b)
    and not isolated.has(a)
    and not isolated.has(b)
}

spec fn is_in_any(name: PostalCode, pockets: [Piece]) -> Bool {
  any pocket in pockets { pocket.codes.has(name) }
}

// A depot's codes that are in none of the pockets are all in one piece.
spec fn are_all_pockets(pockets: [Piece], current: Plan, neighbors: Neighbors) -> Bool {
  every name: PostalCode {
    current.depot_of(name) is none or is_in_any(name, pockets) or any main: Piece {
      is_main(main, pockets, current, neighbors) and main.codes.has(name)
    }
  }
}

spec fn is_main(main: Piece, pockets: [Piece], current: Plan, neighbors: Neighbors) -> Bool {
  pieces.is_piece(main, current, neighbors) and every name: PostalCode {
    if current.depot_of(name) == main.depot { main.codes.has(name) != is_in_any(name, pockets) }
  }
}

// Returns the pockets, smallest first.
pub fn find(current: Plan, neighbors: Neighbors) -> List<Piece> {
  claim are_pockets(result, current, neighbors)
  claim are_all_pockets(result, current, neighbors)

  var ranked = pieces.find(current, neighbors)
  ranked.sort_by(piece => (piece.customer_count, piece.codes.size, piece.codes[0][..]))

  prove every piece in ranked { pieces.is_piece(piece, current, neighbors) }
  prove pieces.are_all_apart(ranked)

  var main_at = Map<Depot, Int>()
  for at, piece in ranked {
    invariant every i in 0..at { main_at.get(ranked[i].depot) is some(last) and i <= last }
    invariant every depot, last in main_at { 0 <= last < at and ranked[last].depot == depot }

    main_at[piece.depot] = at
  }

  var pockets = List<Piece>()
  for at, piece in ranked {
    invariant pieces.are_all_apart(pockets)
    invariant every pocket in pockets {
      any i in 0..at { pocket == ranked[i] and main_at.get(pocket.depot) != i }
    }

    invariant every i in 0..at { main_at.get(ranked[i].depot) == i or pockets.has(ranked[i]) }

    if main_at[piece.depot] != at { pockets.push(piece) }
  }

  prove every _, last in main_at {
    every other in pockets { pieces.are_apart(ranked[last], other) }
  }

  prove every pocket in pockets {
    main_at.get(pocket.depot) is some(last)
      and ranked[last].depot == pocket.depot
      and ranked[last].customer_count >= pocket.customer_count
      and pieces.is_piece(ranked[last], current, neighbors)
  }

  prove every name: PostalCode {
    current.depot_of(name) is none or any i in 0..ranked.size { ranked[i].codes.has(name) }
  }

  prove every _, last in main_at { is_main(ranked[last], pockets, current, neighbors) }

  pockets
}

pub table Obstacle | text: Str {
  overridden       | "it has an overridden code"
  no_neighbor      | "it touches no other depot's main territory"
  one_depot        | "it has a code whose customers all belong to one depot"
  too_many         | "it would transfer too many customers"
  no_room          | "no neighboring depot that may take it has room"
}

pub type Verdict = move_to(Depot) | leave(Obstacle)
pub data Ruling { pocket: Piece, verdict: Verdict }

pub spec fn is_moved(name: PostalCode, rulings: [Ruling]) -> Bool {
  any ruling in rulings {
    ruling.verdict is :move_to(_) and ruling.pocket.codes.has(name)
  }
}

// All of the pocket's codes are where the ruling says.
spec fn is_carried_out(ruling: Ruling, after: Plan) -> Bool {
  holder = if ruling.verdict is :move_to(taker) { taker } else { ruling.pocket.depot }
  every name in ruling.pocket.codes { after.depot_of(name) == holder }
}

// The rulings are about pockets of `before`, each at most once, and their moves are all that
// changed.
pub spec fn account_for(
  rulings: [Ruling],
  before: Plan,
  after: Plan,
  neighbors: Neighbors,
) -> Bool {
  are_pockets(rulings.map(ruling => ruling.pocket), before, neighbors)
    and (every ruling in rulings { is_carried_out(ruling, after) })
    and every name: PostalCode {
      is_moved(name, rulings) or after.depot_of(name) == before.depot_of(name)
    }
}

// A pocket that moved went to another depot, is within the limit on transfers, and touches more of
// that depot's territory. If it brought any customers, that depot is within its capacity.
pub spec fn is_sound(
  ruling: Ruling,
  after: Plan,
  neighbors: Neighbors,
  max_transfers: Size,
) -> Bool {
  :move_to(taker) = ruling.verdict else return true
  taker != ruling.pocket.depot
    and plan.transfers_in(after, ruling.pocket.codes, taker) <= max_transfers
    and (ruling.pocket.customer_count == 0 or plan.is_within_capacity(after, taker))
    and any code in ruling.pocket.codes {
      any next in neighbors.touching(code) {
        not ruling.pocket.codes.has(next) and after.depot_of(next) == taker
      }
    }
}

// The pocket touches the depot's main territory, which is those of its codes that aren't isolated.
spec fn touches_main(
  pocket: Piece,
  depot: Depot,
  current: Plan,
  neighbors: Neighbors,
  isolated: Set<PostalCode>,
) -> Bool {
  any code in pocket.codes {
    any next in neighbors.touching(code) {
      not isolated.has(next) and not pocket.codes.has(next) and current.depot_of(next) == depot
    }
  }
}

// No depot whose main territory touches the pocket may take it, is within the limit and has room.
spec fn is_stuck(
  pocket: Piece,
  current: Plan,
  neighbors: Neighbors,
  isolated: Set<PostalCode>,
  max_transfers: Size,
) -> Bool {
  every depot: Depot {
    not touches_main(pocket, depot, current, neighbors, isolated)
      or not plan.can_take(current, pocket.codes, depot)
      or plan.transfers_in(current, pocket.codes, depot) > max_transfers
  }
}

// Every pocket that's still there is listed as left, and none of those can move.
pub spec fn is_finished(
  rulings: [Ruling],
  after: Plan,
  neighbors: Neighbors,
  max_transfers: Size,
) -> Bool {
  any isolated: Set<PostalCode> {
    (every name: PostalCode { isolated.has(name) == is_left(name, rulings) })
      and are_connected_but_for(isolated, after, neighbors)
      and every ruling in rulings {
        ruling.verdict is :move_to(_)
          or is_stuck(ruling.pocket, after, neighbors, isolated, max_transfers)
      }
  }
}

spec fn is_left(name: PostalCode, rulings: [Ruling]) -> Bool {
  any ruling in rulings {
    ruling.verdict is :leave(_) and ruling.pocket.codes.has(name)
  }
}

// Only a main territory may take a pocket, since another pocket would still be isolated. Of the
// depots that can, it goes to the one that serves most of its customers today, then to the one that
// it touches most, and then to the first by name.
fn judge(
  pocket: Piece,
  current: Plan,
  neighbors: Neighbors,
  isolated: Set<PostalCode>,
  max_transfers: Size,
) -> Verdict {
  proved require every name in pocket.codes { isolated.has(name) }
  claim if result is :move_to(taker) { touches_main(pocket, taker, current, neighbors, isolated) }
  claim if result is :move_to(taker) { plan.can_take(current, pocket.codes, taker) }
  claim if result is :move_to(taker) {
    plan.transfers_in(current, pocket.codes, taker) <= max_transfers
  }

  claim if result is :leave(_) {
    is_stuck(pocket, current, neighbors, isolated, max_transfers)
  }

  if current.has_override(pocket.codes) { return :leave(:overridden) }

  var borders = Map<Depot, Int>()
  for at, code in pocket.codes {
    invariant every depot, _ in borders {
      touches_main(pocket, depot, current, neighbors, isolated)
    }

    invariant every done in pocket.codes[..at] {
      has_depots_of(borders, neighbors.touching(done), current, isolated)
    }

    for index, next in neighbors.touching(code) {
      invariant every depot, _ in borders {
        touches_main(pocket, depot, current, neighbors, isolated)
      }

      invariant every done in pocket.codes[..at] {
        has_depots_of(borders, neighbors.touching(done), current, isolated)
      }

      invariant has_depots_of(borders, neighbors.touching(code)[..index], current, isolated)

      if not isolated.has(next) and current.depot_of(next) is some(depot) {
        borders.increment(depot)
      }
    }
  }

  prove every depot: Depot {
    if touches_main(pocket, depot, current, neighbors, isolated) { borders.has(depot) }
  }

  if borders.is_empty() { return :leave(:no_neighbor) }
  allowed = borders.keys().filter(depot => current.may_hold(pocket.codes, depot))
  if allowed.is_empty() { return :leave(:one_depot) }
  within_limit =
    allowed.filter(depot => current.transfer_count(pocket.codes, depot) <= max_transfers)
  if within_limit.is_empty() { return :leave(:too_many) }
  with_room = within_limit.filter(depot => current.has_room(pocket.codes, depot))
  best = with_room.min_by(depot => {
    served = pocket.codes.sum(code => awards.served_count(current.codes[code].customers, depot))
    (-served, -borders[depot], depots.sort_key(depot))
  })

  :move_to(best else return :leave(:no_room))
}

// How far a repair has come. `isolated` has the codes that are still cut off from a main territory.
data Progress {
  pockets: ProofOnly<List<Piece>>,
  before: ProofOnly<Plan>,
  max_transfers: Size,
  isolated: Set<PostalCode>,
  moves: List<Ruling> = [],
}

// Moves each pocket that a neighbor can take whole, with at most `max_transfers` of its customers
// transferred. Returns the moves in the order that they were made, and then the pockets that are
// left.
pub fn repair(edit current: Plan, neighbors: Neighbors, max_transfers: Size) -> List<Ruling> {
  claim plan.is_safe_change(old current, current)
  claim account_for(result, old current, current, neighbors)
  claim every ruling in result { is_sound(ruling, current, neighbors, max_transfers) }
  claim is_finished(result, current, neighbors, max_transfers)

  pockets = find(current, neighbors)
  var progress = Progress {
    pockets: proof_only(pockets),
    before: proof_only(current),
    max_transfers,
    isolated: Set.of(pockets.flat_map(pocket => pocket.codes)),
  }

  proof mains_start_connected(pockets, progress.isolated, current, neighbors)

  // A move frees capacity and extends a main territory, so it may unblock an earlier pocket. Main
  // territories only grow, so each pocket moves at most once.
  loop {
    // The moves so far are sound, and are all that has changed.
    invariant progress.is_on_track(current, neighbors)
    invariant progress.misses_no_pocket(current, neighbors)

    moves_before = progress.moves.size
    var left = List<Ruling>()
    for at, pocket in pockets {
      // The same holds within a pass.
      invariant progress.is_on_track(current, neighbors)

      // The isolated codes are still just those that are cut off from a main territory.
      invariant progress.misses_no_pocket(current, neighbors)
      invariant are_rulings_on(left, pockets[..at]) and progress.moves.size >= moves_before
      invariant progress.moves.size > moves_before or progress.still_leaves(left)
      invariant progress.moves.size > moves_before
        or progress.has_tried(pockets[..at], left, current, neighbors)

      if not progress.isolated.has(pocket.codes[0]) { continue }
      proof isolated_is_whole(progress, pocket, current, neighbors)
      verdict = judge(pocket, current, neighbors, progress.isolated, max_transfers)
      match verdict {
        :leave(_) => left.push(Ruling { pocket, verdict })
        :move_to(taker) => progress.move(edit current, pocket, taker, neighbors)
      }
    }

    if progress.moves.size == moves_before {
      proof last_pass_accounts_for_all(progress, left, current, neighbors)
      proof last_pass_finishes(progress, left, current, neighbors)
      return progress.moves + left
    }
  }
}

fn Progress.move(edit self, edit current: Plan, pocket: Piece, taker: Depot, neighbors: Neighbors) {
  proved require @is_on_track(current, neighbors) and @is_isolated(pocket) and @pockets.has(pocket)
  proved require @misses_no_pocket(current, neighbors)
  proved require touches_main(pocket, taker, current, neighbors, @isolated)
  proved require plan.can_take(current, pocket.codes, taker)  // So the transfer is never refused.
  proved require plan.transfers_in(current, pocket.codes, taker) <= @max_transfers
  claim @pockets == old @pockets and identical(@before, old @before)
  claim @is_on_track(current, neighbors) and @moves.size > old @moves.size
  claim @misses_no_pocket(current, neighbors)

  proof isolated_is_whole(self, pocket, current, neighbors)
  if not current.transfer(pocket.codes, taker) { panic("judge asks the plan first") }
  join_main_territory(edit @isolated, pocket, taker, current, neighbors)
  @moves.push(Ruling { pocket, verdict: :move_to(taker) })
  proof move_stays_on_track(old self, self, pocket, taker, old current, current, neighbors)
  proof mains_stay_connected(
    pocket,
    taker,
    old @isolated,
    @isolated,
    old current,
    current,
    neighbors,
  )
}

// A pocket that has moved also reconnects any of the taker's own pockets that it touches.
fn join_main_territory(
  edit isolated: Set<PostalCode>,
  pocket: Piece,
  taker: Depot,
  current: Plan,
  neighbors: Neighbors,
) {
  proved require pocket.codes.size > 0 and pieces.is_connected(pocket.codes, neighbors)
  proved require every name in pocket.codes { current.depot_of(name) == taker }
  claim is_joined(pocket, taker, current, neighbors, old isolated, isolated)
  claim joins_only_through(pocket, taker, current, neighbors, old isolated, isolated)

  joined = pieces.spread(
    pocket.codes,
    neighbors,
    next => isolated.has(next) and current.depot_of(next) == taker,
  )
  for at, code in joined {
    invariant every name: PostalCode {
      isolated.has(name) == ((old isolated).has(name) and not joined[..at].has(name))
    }

    _ = isolated.swap_remove(code)
  }

  // Touching goes both ways, so the spread would have reached any of the taker's codes beside it.
  prove every name in isolated {
    every next in neighbors.touching(name) { neighbors.touching(next).has(name) }
  }

  prove every name in isolated {
    every next in neighbors.touching(name) {
      not joined.has(next) or current.depot_of(name) != taker
    }
  }

  proof spreading_joins(pocket, taker, joined, current, neighbors, old isolated, isolated)
}
