import ./drawing { Placed }
import ./samples { placed, unlimited }

// Awards codes named 0, 1, 2 and so on. Each word is a code, with a letter for each customer's
// depot, ? for a customer who's outside every shape, or ! for one of those who's under contract. A
// code with no customers is a dot. `borders` has pairs such as "01 12". X doesn't offer the trade.
fn award(codes: Str, borders: Str, limits: [(Str, Int)] = []) -> (Plan, Neighbors) {
  var customers = List<Placed>(), neighbors = Neighbors(), offers = unlimited("ABC")
  for at, word in codes.words().list() {
    neighbors.join("{at}", "{at}")
    for letter in word.replace(".", "").chars {
      customers.push(placed("{letter}".trim_chars(ascii_set("?!")), "{at}", letter == '!'))
    }
  }

  for pair in borders.words() { neighbors.join(pair[..1], pair[1..]) }
  for (depot, limit) in limits { offers[depot] = :at_most(limit) }
  (Plan(customers, neighbors.codes(), offers), neighbors)
}

fn gap_sizes(codes: Str, borders: Str) -> List<Size> {
  (awarded, neighbors) = award(codes, borders)
  sizes = measure(awarded, neighbors)
  neighbors.codes().map(name => sizes.get(name) else 0)
}

test "a gap has the touching codes that got no depot, for whatever reason" {
  expect gap_sizes("A . ? X B .", "01 12 23 34 45") == [0, 3, 3, 3, 0, 1]
}

test "a ring's codes count once each, and an island is a gap of its own" {
  expect gap_sizes(". . . .", "01 12 20") == [3, 3, 3, 1]
}
