// A gap is a connected group of codes that the awards left with no depot.
import ./pieces
import ./plan { Plan }
import ./postal_codes { Neighbors, PostalCode }

// For each code that has no depot, returns the number of codes in its gap.
pub fn measure(current: Plan, neighbors: Neighbors) -> Map<PostalCode, Size> {
  var sizes = Map<PostalCode, Size>()
  for start, code in current.codes {
    if code.depot is not none or sizes.has(start) { continue }
    gap = pieces.spread([start], neighbors, next => current.depot_of(next) is none)
    for name in gap { sizes[name] = gap.size }
  }

  sizes
}
