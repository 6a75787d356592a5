// Why `repair` keeps its claims.
part of pockets

// Each ruling is about one of the pockets, and no two are about the same one.
spec fn are_rulings_on(rulings: [Ruling], pockets: [Piece]) -> Bool {
  (every ruling in rulings { pockets.has(ruling.pocket) }) and every i, a in rulings {
    every j, b in rulings { i == j or pieces.are_apart(a.pocket, b.pocket) }
  }
}

// The pocket is no longer isolated, and nor are the taker's codes that it leads to. The rest are.
spec fn is_joined(
  pocket: Piece,
  taker: Depot,
  current: Plan,
  neighbors: Neighbors,
  was: Set<PostalCode>,
  now: Set<PostalCode>,
) -> Bool {
  every name in now {
    was.has(name) and not pocket.codes.has(name) and every next in neighbors.touching(name) {
      if was.has(next) and not now.has(next) {
        current.depot_of(name) != taker
          and (pocket.codes.has(next) or current.depot_of(next) == taker)
      }
    }
  }
}

spec fn Progress.is_isolated(self, pocket: Piece) -> Bool {
  pocket.codes.size > 0 and @isolated.has(pocket.codes[0])
}

spec fn Progress.still_leaves(self, left: [Ruling]) -> Bool {
  every ruling in left { ruling.verdict is :leave(_) and @is_isolated(ruling.pocket) }
}

// What holds between one move and the next.
spec fn Progress.is_on_track(self, current: Plan, neighbors: Neighbors) -> Bool {
  are_pockets(@pockets, @before, neighbors)
    and plan.is_safe_change(@before, current)
    and are_rulings_on(@moves, @pockets)
    and (every move in @moves { @has_made(move, current, neighbors) })
    and @has_changed_only_moves(current)
    and @isolates_whole_pieces(current, neighbors)
}

// No later move can undo this one, since only isolated codes move.
spec fn Progress.has_made(self, move: Ruling, current: Plan, neighbors: Neighbors) -> Bool {
  :move_to(taker) = move.verdict else return false
  taker != move.pocket.depot
    and (every name in move.pocket.codes {
      current.depot_of(name) == taker and not @isolated.has(name)
    })
    and plan.transfers_in(current, move.pocket.codes, taker) <= @max_transfers
    and (move.pocket.customer_count == 0 or plan.is_within_capacity(current, taker))
    and touches_main(move.pocket, taker, current, neighbors, @isolated)
}

spec fn Progress.has_changed_only_moves(self, current: Plan) -> Bool {
  every name: PostalCode {
    is_moved(name, @moves) or current.depot_of(name) == @before.depot_of(name)
  }
}

spec fn Progress.isolates_whole_pieces(self, current: Plan, neighbors: Neighbors) -> Bool {
  every name in @isolated {
    every next in neighbors.touching(name) {
      current.depot_of(next) != current.depot_of(name) or @isolated.has(next)
    }
  }
}

proof fn isolated_is_unmoved(
  progress: Progress,
  pocket: Piece,
  current: Plan,
  neighbors: Neighbors,
) {
  require progress.is_on_track(current, neighbors)
  require progress.pockets.has(pocket) and progress.is_isolated(pocket)
  claim every move in progress.moves {
    pieces.are_apart(move.pocket, pocket) and pieces.are_apart(pocket, move.pocket)
  }

  claim every name in pocket.codes { current.depot_of(name) == pocket.depot }
}

// A pocket is connected, so its first code tells for all of them.
proof fn isolated_is_whole(progress: Progress, pocket: Piece, current: Plan, neighbors: Neighbors) {
  require progress.is_on_track(current, neighbors) and progress.pockets.has(pocket)
  claim every name in pocket.codes { progress.isolated.has(name) == progress.is_isolated(pocket) }

  if any name in pocket.codes { progress.isolated.has(name) } {
    prove every move in progress.moves { move.pocket != pocket }
    prove every name in pocket.codes { current.depot_of(name) == pocket.depot }
    prove pieces.is_connected(pocket.codes, neighbors)
    prove not pieces.is_cut_by(pocket.codes, progress.isolated, neighbors)
  }
}

proof fn move_stays_on_track(
  was: Progress,
  now: Progress,
  pocket: Piece,
  taker: Depot,
  earlier: Plan,
  current: Plan,
  neighbors: Neighbors,
) {
  require was.is_on_track(earlier, neighbors)
    and was.pockets.has(pocket)
    and was.is_isolated(pocket)
  require touches_main(pocket, taker, earlier, neighbors, was.isolated)
  require plan.is_safe_change(earlier, current)
  require plan.transfers_in(earlier, pocket.codes, taker) <= was.max_transfers
  require plan.customers_in(earlier, pocket.codes) == 0 or plan.is_within_capacity(current, taker)
  require every name: PostalCode {
    current.depot_of(name) == if pocket.codes.has(name) { taker } else { earlier.depot_of(name) }
  }

  require now.pockets == was.pockets and identical(now.before, was.before)
  require now.max_transfers == was.max_transfers
  require now.moves == was.moves + [Ruling { pocket, verdict: :move_to(taker) }]
  require is_joined(pocket, taker, current, neighbors, was.isolated, now.isolated)
  claim now.is_on_track(current, neighbors)

  isolated_is_unmoved(was, pocket, earlier, neighbors)
  isolated_is_whole(was, pocket, earlier, neighbors)
  prove plan.is_safe_change(now.before, current)
  prove plan.customers_in(earlier, pocket.codes) == pocket.customer_count
  prove now.has_made(Ruling { pocket, verdict: :move_to(taker) }, current, neighbors)

  // Only isolated codes have changed, so each earlier move still touches its main territory.
  prove every name: PostalCode {
    was.isolated.has(name)
      or (not now.isolated.has(name) and current.depot_of(name) == earlier.depot_of(name))
  }

  prove every move in was.moves { now.has_made(move, current, neighbors) }
}

proof fn last_pass_accounts_for_all(
  progress: Progress,
  left: [Ruling],
  current: Plan,
  neighbors: Neighbors,
) {
  require progress.is_on_track(current, neighbors)
  require progress.still_leaves(left) and are_rulings_on(left, progress.pockets)
  claim account_for(progress.moves + left, progress.before, current, neighbors)
  claim every ruling in progress.moves + left {
    is_sound(ruling, current, neighbors, progress.max_transfers)
  }

  rulings_are_about_pockets(progress.moves + left, progress.pockets, progress.before, neighbors)
}

proof fn rulings_are_about_pockets(
  rulings: [Ruling],
  pockets: [Piece],
  before: Plan,
  neighbors: Neighbors,
) {
  require are_pockets(pockets, before, neighbors) and are_rulings_on(rulings, pockets)
  claim are_pockets(rulings.map(ruling => ruling.pocket), before, neighbors)
}

// Why no pocket is missed, and none is left that could move.

spec fn has_depots_of(
  borders: Map<Depot, Int>,
  codes: [PostalCode],
  current: Plan,
  isolated: Set<PostalCode>,
) -> Bool {
  every name in codes {
    if not isolated.has(name) and current.depot_of(name) is some(depot) { borders.has(depot) }
  }
}

spec fn Progress.misses_no_pocket(self, current: Plan, neighbors: Neighbors) -> Bool {
  are_connected_but_for(@isolated, current, neighbors)
    and every name in @isolated { is_in_any(name, @pockets) }
}

// Each of these pockets that's still isolated has been left, and none that was left can move.
spec fn Progress.has_tried(
  self,
  tried: [Piece],
  left: [Ruling],
  current: Plan,
  neighbors: Neighbors,
) -> Bool {
  (every ruling in left {
    is_stuck(ruling.pocket, current, neighbors, @isolated, @max_transfers)
  })
    and every pocket in tried {
      not @is_isolated(pocket) or any ruling in left { ruling.pocket == pocket }
    }
}

// Each code that's no longer isolated is the taker's, and is connected to the pocket.
spec fn joins_only_through(
  pocket: Piece,
  taker: Depot,
  current: Plan,
  neighbors: Neighbors,
  was: Set<PostalCode>,
  now: Set<PostalCode>,
) -> Bool {
  pocket.codes.size > 0
    and (every name in was { now.has(name) or current.depot_of(name) == taker })
    and every half: Set<PostalCode> {
      if parts_no_neighbors(half, now, current, neighbors) {
        every name in was { now.has(name) or half.has(name) == half.has(pocket.codes[0]) }
      }
    }
}

proof fn mains_start_connected(
  pockets: [Piece],
  isolated: Set<PostalCode>,
  current: Plan,
  neighbors: Neighbors,
) {
  require are_all_pockets(pockets, current, neighbors)
  require every name: PostalCode { isolated.has(name) == is_in_any(name, pockets) }
  claim are_connected_but_for(isolated, current, neighbors)

  prove every half: Set<PostalCode>, main: Piece {
    if parts_no_neighbors(half, isolated, current, neighbors)
        and is_main(main, pockets, current, neighbors) {
      every name in main.codes { half.has(name) == half.has(main.codes[0]) }
    }
  } by {
    prove not pieces.is_cut_by(main.codes, half, neighbors)
  }
}

proof fn spreading_joins(
  pocket: Piece,
  taker: Depot,
  joined: [PostalCode],
  current: Plan,
  neighbors: Neighbors,
  was: Set<PostalCode>,
  now: Set<PostalCode>,
) {
  require pocket.codes.size > 0 and pieces.is_connected(pocket.codes, neighbors)
  require pieces.is_spread_from(pocket.codes, joined, neighbors)
  require every name in pocket.codes { joined.has(name) }
  require every name in joined { current.depot_of(name) == taker }
  require every name: PostalCode { now.has(name) == (was.has(name) and not joined.has(name)) }
  claim joins_only_through(pocket, taker, current, neighbors, was, now)

  prove every half: Set<PostalCode> {
    if parts_no_neighbors(half, now, current, neighbors) {
      every name in joined { half.has(name) == half.has(pocket.codes[0]) }
    }
  } by {
    prove not pieces.is_cut_by(pocket.codes, half, neighbors)
    pieces.stays_in_one_half(pocket.codes, joined, half, neighbors, joined.size)
  }
}

proof fn mains_stay_connected(
  pocket: Piece,
  taker: Depot,
  was: Set<PostalCode>,
  now: Set<PostalCode>,
  earlier: Plan,
  current: Plan,
  neighbors: Neighbors,
) {
  require are_connected_but_for(was, earlier, neighbors)
  require touches_main(pocket, taker, earlier, neighbors, was)
  require joins_only_through(pocket, taker, current, neighbors, was, now)
  require every name in pocket.codes { was.has(name) and not now.has(name) }
  require every name in now { was.has(name) }
  require every name: PostalCode {
    was.has(name) or current.depot_of(name) == earlier.depot_of(name)
  }

  claim are_connected_but_for(now, current, neighbors)

  prove every half: Set<PostalCode> {
    if parts_no_neighbors(half, now, current, neighbors) {
      every a: PostalCode, b: PostalCode {
        if are_together(a, b, now, current) { half.has(a) == half.has(b) }
      }
    }
  } by {
    prove parts_no_neighbors(half, was, earlier, neighbors)
    prove every a: PostalCode, b: PostalCode {
      if are_together(a, b, was, earlier) { half.has(a) == half.has(b) }
    }

    prove any name: PostalCode {
      not was.has(name)
        and earlier.depot_of(name) == taker
        and half.has(name) == half.has(pocket.codes[0])
    }

    prove every name: PostalCode {
      if not now.has(name) and current.depot_of(name) == taker {
        half.has(name) == half.has(pocket.codes[0])
      }
    }
  }
}

proof fn last_pass_finishes(
  progress: Progress,
  left: [Ruling],
  current: Plan,
  neighbors: Neighbors,
) {
  require progress.is_on_track(current, neighbors) and progress.misses_no_pocket(current, neighbors)
  require progress.still_leaves(left) and are_rulings_on(left, progress.pockets)
  require progress.has_tried(progress.pockets, left, current, neighbors)
  claim is_finished(progress.moves + left, current, neighbors, progress.max_transfers)

  prove every pocket in progress.pockets {
    every name in pocket.codes { progress.isolated.has(name) == progress.is_isolated(pocket) }
  } by {
    isolated_is_whole(progress, pocket, current, neighbors)
  }

  prove every name: PostalCode { progress.isolated.has(name) == is_left(name, left) }
}
