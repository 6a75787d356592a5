// The maps that the command is run on. They all lie on the same ground, from latitude 0 to 2, and a
// depot's shape is the same in every trade:
//
//     longitude   0 ... 4 ... 6 ... 9     12 ... 16
//     A or West   |-----------|
//     B or East         |-----------|
//     C                                   |-------|
import ../input_files { InputRows }
import ../samples { box, feature }

table longitudes_of(depot: Str) -> (Int, Int) {
  "A" or "West" => (0, 6)
  "B" or "East" => (4, 9)
  "C"           => (12, 16)
  else          => panic("{depot} has no ground")
}

pub fn shape(depot: Str, trade: Str = "plumbing") -> Text {
  (west, east) = longitudes_of(depot)
  feature(depot, trade, "[{box(west, 0, east, 2)}]")
}

pub table Place         | longitude: Int {
  in_a                  | 1
  in_a_and_on_edge_of_b | 4
  in_a_and_b            | 5
  in_b                  | 8
  in_c                  | 13
  outside               | 30
}

// Some customers who are alike.
pub data Group { count: Int, code: Text, place: Place, has_contract: Bool, trade: Text }

pub fn group(
  count: Int,
  code: Str,
  place: Place,
  has_contract: Bool = false,
  trade: Str = "plumbing",
) -> Group {
  Group { count, code, place, has_contract, trade }
}

// The customers are named c1, c2 and so on, in order. Unless the test says otherwise, there are
// just A and B, which offer plumbing with no limit on their capacity.
pub fn map_of(
  customers: [Group],
  neighbors: [Text],
  shapes: [Text] = [shape("A"), shape("B")],
  depots: [Text] = ["A,plumbing,", "B,plumbing,"],
  overrides: [Text] = [],
) -> InputRows {
  var rows = List<Text>()
  for alike in customers {
    contract = if alike.has_contract { "yes" } else { "no" }
    for _ in 0..alike.count {
      rows.push("c{rows.size + 1},{alike.trade},{alike.code},1,{alike.place.longitude},{contract}")
    }
  }

  InputRows { shapes, depots, customers: rows, neighbors, overrides }
}

// A has 01, B has 03, and the counts give 02 to A.
pub fn disputed_code() -> InputRows {
  map_of(
    customers: [
      group(2, "01", :in_a),
      group(3, "02", :in_a),
      group(1, "02", :in_b),
      group(2, "03", :in_b),
    ],
    neighbors: ["01,02", "02,03"],
  )
}

// A row of seven codes, where the hole at 02 makes a pocket of A's 03. The last three are a gap.
pub fn false_pocket() -> InputRows {
  map_of(
    customers: [
      group(4, "01", :in_a),
      group(2, "03", :in_a),
      group(1, "03", :in_b),
      group(2, "04", :in_b),
      group(1, "07", :outside, has_contract: true),
    ],
    neighbors: ["01,02", "02,03", "03,04", "04,05", "05,06", "06,07"],
  )
}

// It has a customer of every kind. Flo and Gus are north of every shape, and East has a shape for
// heating, which it doesn't offer.
pub fn west_and_east() -> InputRows {
  InputRows {
    shapes: [shape("West"), shape("East"), shape("West", "heating"), shape("East", "heating")],
    depots: ["West,plumbing,10", "East,plumbing,2", "West,heating,"],
    customers: [
      "ann,plumbing,01,1,1,yes",
      "bo,plumbing,02,1,5,no",
      "cy,plumbing,02,1,7,no",
      "di,plumbing,02,1,8,no",
      "ed,plumbing,02,1,3,yes",
      "flo,plumbing,01,5,1,no",
      "gus,plumbing,03,5,5,yes",
      "ann,heating,01,1,1,no",
      "cy,heating,02,1,7,yes",
    ],
    neighbors: ["01,02", "02,03"],
  }
}

// Adds the code 04, which West wins but which touches only East's 02. East has room for it if its
// capacity is 6.
pub fn west_with_pocket(east_capacity: Int) -> InputRows {
  var map = west_and_east()
  map.depots = ["West,plumbing,10", "East,plumbing,{east_capacity}", "West,heating,"]
  map.customers += ["hal,plumbing,01,1,1,no", "ida,plumbing,04,1,1,yes", "jo,plumbing,04,1,8,no"]
  map.neighbors.push("02,04")
  map
}
