import ./samples { box, collection, feature, mistake_in, with_radius }

fn draw(features: [Text]) -> Drawing {
  read(collection(features), depots.read("depot,trade,capacity\nA,heating,\nB,heating,\n"))
}

fn Drawing.depots_at(self, x: F64, y: F64, trade: Trade = :heating) -> List<Depot> {
  location = Point.from_degrees(x, y) else panic("a test's point is on Earth")
  @place(Customer { id: "c", trade, code: none, location, has_contract: false }, trade).today
}

test "a customer is served by each depot whose shape for that trade covers them" {
  drawn = draw([
    feature("b", "heating", "[{box(3, 0, 9, 2)}]"),
    feature("A", "heating", "[{box(0, 0, 5, 2)}]"),
    feature("A", "heating", "[{box(0, 0, 2, 2)}]"),
    feature("B", "Plumbing", "[{box(0, 0, 2, 2)}]"),
  ])
  expect drawn.depots_at(1.0, 1.0) == ["A"]
  expect drawn.depots_at(4.0, 1.0) == ["A", "B"]
  expect drawn.depots_at(1.0, 4.0).is_empty()
  expect drawn.depots_at(1.0, 1.0, :plumbing) == ["B"]
  expect drawn.depots_at(1.0, 1.0, :electrical).is_empty()
}

test "a shape may have holes and several parts, and pins are skipped" {
  parts = "[[{box(0, 0, 6, 6)},{box(2, 2, 4, 4)}],[[[10,0,5],[14,0,5],[10,4,5]]]]"
  drawn = draw([feature("A", "heating", parts, "MultiPolygon"), feature("", "", "[3,3]", "Point")])
  expect drawn.depots_at(each(1.0, 11.0), 1.0) == ["A"]
  expect drawn.depots_at(3.0, 3.0).is_empty()
}

fn draw_one(shape: Str) -> Drawing { draw([copy shape]) }

test "a mistake in a shape says where it is" {
  square = "[{box(0, 0, 1, 1)}]"
  expect mistake_in(draw_one, feature("C", "heating", square))
    == `"features[0].properties.depot": isn't in the list of depots`
  expect mistake_in(draw_one, feature("A", "roofs", square)).contains("properties.trade")
  expect mistake_in(draw_one, feature("A", "heating", box(0, 0, 1, 1), "LineString"))
    .contains("geometry.type")
  expect mistake_in(draw_one, feature("A", "heating", "[]")).contains("geometry.coordinates")
  expect mistake_in(draw_one, feature("A", "heating", "[{box(1, 1, 1, 2)}]"))
    .contains("three different")
  expect mistake_in(draw_one, feature("A", "heating", "[{box(0, 0, 1, 91)}]"))
    .contains("coordinates[0][2]")
  expect mistake_in(draw_one, each("null", "\{}", "[")) != "none"
}

test "a second area isn't taken for a hole, and dropped" {
  expect mistake_in(draw_one, feature("A", "heating", "[{box(0, 0, 2, 2)},{box(5, 0, 7, 2)}]"))
    .contains("geometry.coordinates[1]")
}

// The second ring is a square of any size, anywhere around or in the outline from 3 to 7.
test "a later ring cuts a hole, or the shape is refused" {
  (west, south, side) = (each(0..=8), each(0..=8), each(1..=6))
  (east, north) = (west + side, south + side)
  shape = feature("A", "heating", "[{box(3, 3, 7, 7)},{box(west, south, east, north)}]")
  is_nested = 3 <= min(west, south) and max(east, north) <= 7
  has_corner_inside = (3 < west < 7 or 3 < east < 7) and (3 < south < 7 or 3 < north < 7)
  if is_nested or has_corner_inside {
    expect draw_one(shape).depots_at(F64(max(west, 3)) + 0.5, F64(max(south, 3)) + 0.5).is_empty()
  } else {
    expect mistake_in(draw_one, shape).contains("geometry.coordinates[1]")
  }
}

// Each kind of GeoJSON shape, at or around (1, 1).
fn each_kind_of_shape() -> (Str, Text) {
  ring = box(0, 0, 2, 2)
  each(
    ("Point", "[1,1]"),
    ("MultiPoint", "[[1,1]]"),
    ("LineString", ring),
    ("MultiLineString", "[{ring}]"),
    ("Polygon", "[{ring}]"),
    ("MultiPolygon", "[[{ring}]]"),
    ("GeometryCollection", "[]"),
  )
}

test "a feature serves its ground or is refused, unless it's a pin with no radius" {
  (kind, coordinates) = each_kind_of_shape()
  radius = each("", "null", "150000", "0.5", "0", "-1", `"5 km"`, `""`, "false", "[]")
  plain = feature("A", "heating", coordinates, kind)
  shape = if radius == "" { plain } else { with_radius(plain, radius) }
  if kind.ends_with("Polygon") {
    expect draw_one(shape).depots_at(1.0, 1.0) == ["A"]
  } else if kind.ends_with("Point") and radius is "" | "null" {
    expect draw_one(shape).territories.is_empty()
  } else {
    expect mistake_in(draw_one, shape).starts_with(`"features[0].`)
  }
}

test "a pin needs no properties, and a circle is refused without a depot or a trade" {
  pin = `{"type":"Feature","geometry":{"type":"Point","coordinates":[1,1]}`
  expect mistake_in(draw_one, pin + each("", `,"properties":null`, `,"properties":{}`) + "}")
    == "none"
  expect mistake_in(draw_one, pin + `,"properties":{"radius":5}}`).contains("properties.radius")
}
