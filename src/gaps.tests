// The maps are written as `samples.award` describes.
import ./samples { award }

fn gap_sizes(codes: Str, borders: Str) -> List<Size> {
  (awarded, neighbors) = award(codes, borders)
  sizes = measure(awarded, neighbors)
  neighbors.codes().map(name => sizes.get(name) else 0)
}

test "a gap has the touching codes that got no depot, for whatever reason" {
  expect gap_sizes("A . ? X B .", "01 12 23 34 45") == [0, 3, 3, 3, 0, 1]
}

test "a ring's codes count once each, and an island is a gap of its own" {
  expect gap_sizes(". . . .", "01 12 20") == [3, 3, 3, 1]
}

// Returns each code's depot after filling, or the number of its reason if it has none.
fn fill_map(codes: Str, borders: Str, limits: [(Str, Int)] = [], max_size: Size = 9) -> Text {
  var (current, neighbors) = award(codes, borders, limits)
  gaps = fill(edit current, neighbors, max_size)
  neighbors.codes()
    .map(name => match gaps.get(name)?.left_because {
      some(obstacle) => "{Int(obstacle) + 1}"
      none => current.depot_of(name) else "-"
    })
    .join("")
}

test "a gap fills from its edges, unless it's too large" {
  expect fill_map("B . . . . A .", "01 12 23 34 45 56", max_size: 4) == "BBBAAAA"
  expect fill_map("B . . . . A .", "01 12 23 34 45 56", max_size: 3) == "B1111AA"
  expect fill_map("A . .", "01", max_size: 0) == "A11"
}

test "a code goes to the depot that touches it most, and then to the first by name" {
  expect fill_map(". A B B", "01 02 03") == "BABB"
  expect fill_map(". B A", "01 02") == "ABA"
}

test "a code that's filled in this round doesn't count as touching yet" {
  expect fill_map("A . . B", "01 12 23") == "AABB"
}

test "codes with more contracts get the room first, even in another gap, and then the first code" {
  expect fill_map("A ?? !? .", "01 02 03", [("A", 3)]) == "A3AA"
  expect fill_map("A !? !?", "02 01", [("A", 3)]) == "AA3"
}

test "contracts don't put a code ahead of an earlier round" {
  expect fill_map("A . ! ?", "01 12 03", [("A", 2)]) == "AA3A"
}

test "a code that finds no room goes to its next depot, or waits for one to arrive" {
  expect fill_map("? A A B", "01 02 03", [("A", 2)]) == "BAAB"
  expect fill_map("A X . . B", "01 12 23 34", [("A", 1)]) == "ABBBB"
}

test "a depot that's over its capacity takes only codes with no customers" {
  expect fill_map("AAA . ? .", "01 12 23", [("A", 1)]) == "AA32"
}
