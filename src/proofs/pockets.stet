// Why `repair` keeps its claims.
part of pockets

// Each ruling is about one of the pockets, and no two are about the same one.
spec fn are_rulings_on(rulings: [Ruling], pockets: [Piece]) -> Bool {
  (every ruling in rulings { pockets.has(ruling.pocket) }) and every i, a in rulings {
    every j, b in rulings { i == j or pieces.are_apart(a.pocket, b.pocket) }
  }
}

// The moves have been made and nothing else has changed. A pocket that moved is no longer isolated.
spec fn are_moves_so_far(
  moves: [Ruling],
  pockets: [Piece],
  before: Plan,
  current: Plan,
  isolated: Set<PostalCode>,
) -> Bool {
  are_rulings_on(moves, pockets)
    and (every move in moves {
      move.verdict is :move_to(_)
        and is_carried_out(move, current)
        and every name in move.pocket.codes { not isolated.has(name) }
    })
    and every name: PostalCode {
      is_moved(name, moves) or current.depot_of(name) == before.depot_of(name)
    }
}

proof fn one_more_ruling(rulings: [Ruling], next: Ruling, pockets: [Piece], at: Int) {
  require 0 <= at < pockets.size and next.pocket == pockets[at]
  require pieces.are_all_apart(pockets) and are_rulings_on(rulings, pockets[..at])
  claim are_rulings_on(rulings + [next], pockets[..at + 1])
}

proof fn isolated_is_unmoved(
  pocket: Piece,
  moves: [Ruling],
  pockets: [Piece],
  before: Plan,
  current: Plan,
  isolated: Set<PostalCode>,
) {
  require pieces.are_all_apart(pockets) and pockets.has(pocket)
  require pocket.codes.size > 0 and isolated.has(pocket.codes[0])
  require are_moves_so_far(moves, pockets, before, current, isolated)
  claim every move in moves {
    pieces.are_apart(move.pocket, pocket) and pieces.are_apart(pocket, move.pocket)
  }

  claim every name in pocket.codes { current.depot_of(name) == before.depot_of(name) }
}

proof fn last_pass_accounts_for_all(
  moves: [Ruling],
  left: [Ruling],
  pockets: [Piece],
  before: Plan,
  current: Plan,
  isolated: Set<PostalCode>,
  neighbors: Neighbors,
) {
  require are_pockets(pockets, before, neighbors) and are_rulings_on(left, pockets)
  require are_moves_so_far(moves, pockets, before, current, isolated)
  require every ruling in left {
    ruling.verdict is :leave(_)
      and ruling.pocket.codes.size > 0
      and isolated.has(ruling.pocket.codes[0])
  }

  claim account_for(moves + left, before, current, neighbors)

  prove every ruling in left {
    is_carried_out(ruling, current) and every move in moves {
      pieces.are_apart(move.pocket, ruling.pocket) and pieces.are_apart(ruling.pocket, move.pocket)
    }
  } by {
    isolated_is_unmoved(ruling.pocket, moves, pockets, before, current, isolated)
  }

  prove are_rulings_on(moves + left, pockets)

  rulings_are_about_pockets(moves + left, pockets, before, neighbors)
}

proof fn rulings_are_about_pockets(
  rulings: [Ruling],
  pockets: [Piece],
  before: Plan,
  neighbors: Neighbors,
) {
  require are_pockets(pockets, before, neighbors) and are_rulings_on(rulings, pockets)
  claim are_pockets(rulings.map(ruling => ruling.pocket), before, neighbors)
}
