fn ring(corners: [(Int, Int)]) -> Ring {
  Ring.of(corners.map(((x, y)) => Point { x, y })) else panic("a test's ring has three corners")
}

test "a polygon covers its inside and its edges, but not its holes" {
  polygon = Polygon {
    outline: ring([(0, 0), (10, 0), (10, 10), (0, 10)]),
    holes: [ring([(4, 4), (6, 4), (6, 6), (4, 6)])],
  }

  for (x, y) in [(1, 1), (0, 0), (10, 5), (5, 10), (4, 5), (1, 4)] {
    expect polygon.covers(Point { x, y })
  }

  for (x, y) in [(5, 5), (11, 5), (-1, 0), (5, 11)] { expect not polygon.covers(Point { x, y }) }
}

test "a notch isn't covered, even in line with an edge" {
  outline = ring([(0, 0), (6, 0), (6, 6), (4, 6), (4, 2), (2, 2), (2, 6), (0, 6)])
  expect outline.locate(Point { x: 3, y: each(3, 6) }) == :outside
  expect outline.locate(Point { x: each(1, 5), y: 2 }) == :inside
}

test "ground that a line goes around twice is covered" {
  outline = ring([(0, 0), (8, 0), (8, 8), (2, 8), (2, 2), (6, 2), (6, 6), (0, 6)])
  expect outline.locate(Point { x: 4, y: 4 }) == :inside
}

test "both halves of a figure eight are covered" {
  outline = ring([(0, 0), (10, 10), (10, 0), (0, 10)])
  expect outline.locate(Point { x: each(1, 9), y: 5 }) == :inside
  expect outline.locate(Point { x: 5, y: 1 }) == :outside
}

test "a shape may span the whole map" {
  (x, y) = (1_800_000_000, 900_000_000)
  outline = ring([(-x, -y), (x, y), (x, -y)])
  expect outline.locate(Point { x: 0, y: 0 }) == :on_edge
  expect outline.locate(Point { x: 1, y: 0 }) == :inside
  expect outline.locate(Point { x: -x, y }) == :outside
}

expect Ring.of([Point { x: 0, y: 0 }, Point { x: 1, y: 1 }, Point { x: 0, y: 0 }]) is none
expect Point.from_degrees(-71.0589, 42.3601) == Point { x: -710_589_000, y: 423_601_000 }
expect Point.from_degrees(180.1, 0.0) is none and Point.from_degrees(0.0, -90.1) is none
expect Point.from_degrees(F64.infinity(), 0.0) is none

type Small = Int where 0 <= it <= 6

// Adds up the angles that the edges span, as seen from the point.
fn position_by_angles(corners: [(Int, Int)], x: Int, y: Int) -> Position {
  var turned = 0.0
  for index, (from_x, from_y) in corners {
    (to_x, to_y) = corners[(index + 1) % corners.size]
    cross = (from_x - x) * (to_y - y) - (from_y - y) * (to_x - x)
    dot = (from_x - x) * (to_x - x) + (from_y - y) * (to_y - y)
    if cross == 0 and dot <= 0 { return :on_edge }
    turned += F64(cross).atan2(F64(dot))
  }

  if turned.abs() > 1.0 { :inside } else { :outside }
}

test "any scribble agrees with a sum of angles" (scribble: List<(Small, Small)>) {
  corners = scribble.map(((x, y)) => (Int(x), Int(y)))
  outline = Ring.of(corners.map(((x, y)) => Point { x, y })) else return
  for x in -1..=7 {
    for y in -1..=7 {
      expect outline.locate(Point { x, y }) == position_by_angles(corners, x, y)
    }
  }
}
