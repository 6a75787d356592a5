// A gap is a connected group of codes that the awards left with no depot.
import ./depots { Depot }
import ./pieces
import ./plan { Plan }
import ./postal_codes { Neighbors, PostalCode }

pub table Obstacle | text: Str {
  too_large        | "its gap is too large"
  no_neighbor      | "it touches no depot's codes"
  no_room          | "no neighboring depot has room"
}

// What became of one code in a gap. `left_because` is none if it was filled.
pub data GapCode { gap_size: Size, left_because: Obstacle? }

pub type Gaps = Map<PostalCode, GapCode>

// For each code that has no depot, returns the number of codes in its gap.
fn measure(current: Plan, neighbors: Neighbors) -> Map<PostalCode, Size> {
  var sizes = Map<PostalCode, Size>()
  for start, code in current.codes {
    if code.depot is not none or sizes.has(start) { continue }
    gap = pieces.spread([start], neighbors, next => current.depot_of(next) is none)
    for name in gap { sizes[name] = gap.size }
  }

  sizes
}

// Fills each gap of at most `max_size` codes from its edges, in rounds. Returns every code of every
// gap.
pub fn fill(edit current: Plan, neighbors: Neighbors, max_size: Size) -> Gaps {
  sizes = measure(current, neighbors)

  // The codes that may be filled, and how many customers under contract each has.
  var fillable = Map<PostalCode, Size>()
  for name, size in sizes {
    if size <= max_size {
      fillable[name] = current.codes[name].customers.count(placed => placed.customer.has_contract)
    }
  }

  var newest = current.codes.keys()
  while not newest.is_empty() {
    newest = fill_round(edit current, newest, fillable, neighbors)
  }

  var gaps = Gaps()
  for name, gap_size in sizes {
    left_because: Obstacle? = if current.depot_of(name) is not none {
      none
    } else if gap_size > max_size {
      :too_large
    } else if neighbors.touching(name).all(next => current.depot_of(next) is none) {
      :no_neighbor
    } else {
      :no_room
    }

    gaps[name] = GapCode { gap_size, left_because }
  }

  gaps
}

// Returns the codes that it filled. `newest` has those that got a depot since the last round began.
//
// Loads only grow, so a depot that had no room for a code in an earlier round still has none. Any
// depot that can take a code now therefore touches it only through `newest`, and no other border
// has to be looked at again. So all the rounds together cross each border just once each way.
fn fill_round(
  edit current: Plan,
  newest: [PostalCode],
  fillable: Map<PostalCode, Size>,
  neighbors: Neighbors,
) -> List<PostalCode> {
  var borders = Map<(PostalCode, Depot), Int>()
  for held in newest {
    depot = current.depot_of(held) else continue
    for name in neighbors.touching(held) {
      if fillable.has(name) and current.depot_of(name) is none { borders.increment((name, depot)) }
    }
  }

  // The codes come in their turn, and each one's depots come best first.
  ranked = borders.keys().sorted_by(((name, depot)) => {
    (-fillable[name], name, -borders[(name, depot)], depots.sort_key(depot))
  })

  var filled = List<PostalCode>()
  for (name, depot) in ranked {
    if current.depot_of(name) is not none or not current.has_room([name], depot) { continue }
    if not current.transfer([name], depot) { panic("any depot in the trade may take a gap's code") }
    filled.push(name)
  }

  filled
}
