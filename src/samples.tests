// Builds inputs for the tests, and tries the readers on them.
import ./customers { Customer }
import ./depots { Capacity, Offers }
import ./drawing { Placed }
import ./geometry { Point }
import ./mistakes { Mistake }
import ./plan { Plan }
import ./postal_codes { Neighbors }

// A GeoJSON ring around the rectangle from (west, south) to (east, north).
pub fn box(west: Int, south: Int, east: Int, north: Int) -> Text {
  "[[{west},{south}],[{east},{south}],[{east},{north}],[{west},{north}],[{west},{south}]]"
}

pub fn feature(depot: Str, trade: Str, coordinates: Str, kind: Str = "Polygon") -> Text {
  properties = "\{\"depot\":\"{depot}\",\"trade\":\"{trade}\"}"
  shape = "\{\"type\":\"{kind}\",\"coordinates\":{coordinates}}"
  "\{\"type\":\"Feature\",\"properties\":{properties},\"geometry\":{shape}}"
}

// Adds the property to a feature. `radius` is JSON.
pub fn with_radius(drawn: Str, radius: Str) -> Text {
  drawn.replace("\"properties\":\{", "\"properties\":\{\"radius\":{radius},")
}

pub fn collection(features: [Text]) -> Text {
  "\{\"type\":\"FeatureCollection\",\"features\":[{features.join(",")}]}"
}

// A heating customer, with a letter in `today` for each depot that serves them.
pub fn placed(today: Str, code: Text? = none, has_contract: Bool = false) -> Placed {
  location = Point { x: 0, y: 0 }
  Placed {
    customer: Customer { id: "c", trade: :heating, code, location, has_contract },
    today: today.char_list().map(letter => "{letter}"),
  }
}

// A depot with no limit on its capacity for each letter.
pub fn unlimited(names: Str) -> Offers {
  Map.of(names.char_list(), letter => ("{letter}", Capacity.unlimited))
}

// Awards a map of codes named 0, 1, 2 and so on. Each word of `codes` is a code, with a character
// for each of its customers:
//
//     A B C   served by that depot, which has no limit on its capacity unless `limits` gives one
//     X       served by a depot that doesn't offer the trade
//     *       served by both A and B
//     ?       outside every shape
//     !       outside every shape, and under contract
//
// A code with no customers is a dot. `borders` has pairs such as "01 12". If it's none, the codes
// are in a row.
pub fn award(codes: Str, borders: Str? = none, limits: [(Str, Int)] = []) -> (Plan, Neighbors) {
  var customers = List<Placed>(), neighbors = Neighbors(), offers = unlimited("ABC")
  for at, word in codes.words().list() {
    neighbors.join("{at}", "{at}")
    if borders is none and at > 0 { neighbors.join("{at - 1}", "{at}") }
    for mark in word.replace(".", "").chars {
      today = match mark {
        '*' => "AB"
        '?' | '!' => ""
        else => "{mark}"
      }

      customers.push(placed(today, "{at}", has_contract: mark == '!'))
    }
  }

  for pair in (borders else "").words() { neighbors.join(pair[..1], pair[1..]) }
  for (depot, limit) in limits { offers[depot] = :at_most(limit) }
  (Plan(customers, neighbors.codes(), offers), neighbors)
}

// The message that the reader refuses the text with, or "none".
pub fn mistake_in<T: Owned>(reader: fn(Str) -> T fails Mistake, text: Str) -> Text {
  _ = reader(text) catch e { return e.message }
  "none"
}
