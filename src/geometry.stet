// Decides whether a place is inside a drawn shape. Coordinates are whole numbers, so the answer is
// exact, even for a place that's on a shape's edge.

// One unit is about a centimeter on the ground.
const units_per_degree = 10_000_000

pub type Longitude = Int where -180 * units_per_degree <= it <= 180 * units_per_degree
pub type Latitude = Int where -90 * units_per_degree <= it <= 90 * units_per_degree
pub data Point { x: Longitude, y: Latitude }

// Returns none if there's no such place on Earth.
pub fn Point.from_degrees(longitude: F64, latitude: F64) -> Point? {
  Point { x: try Longitude.of(try to_units(longitude)), y: try Latitude.of(try to_units(latitude)) }
}

fn to_units(degrees: F64) -> Int? { (degrees * F64(units_per_degree)).round().to_int() }

// A closed line. The last corner is joined to the first.
pub type Ring { corners: List<Point>, southwest: Point, northeast: Point }

// Returns none unless there are at least three different corners.
pub fn Ring.of(take corners: List<Point>) -> Ring? {
  if Set.of(corners).size < 3 { return none }

  var southwest = corners[0], northeast = corners[0]
  for corner in corners {
    southwest = Point { x: min(southwest.x, corner.x), y: min(southwest.y, corner.y) }
    northeast = Point { x: max(northeast.x, corner.x), y: max(northeast.y, corner.y) }
  }

  Ring { corners, southwest, northeast }
}

type Position = inside | on_edge | outside

// This counts windings and not crossings, because a hand-drawn line often overshoots and goes
// around some ground twice. Counting crossings would make that ground a hole.
fn Ring.locate(self, point: Point) -> Position {
  if not is_in_box(point, @southwest, @northeast) { return :outside }

  var windings = 0, from = @corners[@corners.size - 1]
  for to in @corners {
    if min(from.y, to.y) <= point.y <= max(from.y, to.y) {
      side = side_of(point, from, to)
      if side is :in_line and is_in_box(point, from, to) { return :on_edge }
      if side is :left and from.y <= point.y < to.y { windings += 1 }
      if side is :right and to.y <= point.y < from.y { windings -= 1 }
    }

    from = to
  }

  if windings == 0 { :outside } else { :inside }
}

// Whether the point is in the rectangle that has these two opposite corners.
fn is_in_box(point: Point, a: Point, b: Point) -> Bool {
  min(a.x, b.x) <= point.x <= max(a.x, b.x) and min(a.y, b.y) <= point.y <= max(a.y, b.y)
}

type Side = left | in_line | right

// Which side the point is on, for someone who walks from `from` to `to`.
fn side_of(point: Point, from: Point, to: Point) -> Side {
  claim never panics

  leftward = (to.x - from.x) * (point.y - from.y)
  rightward = (point.x - from.x) * (to.y - from.y)
  if leftward > rightward { :left } else if leftward < rightward { :right } else { :in_line }
}

pub data Polygon { outline: Ring, holes: List<Ring> = [] }

// A point on the edge of the outline, or of a hole, is covered.
pub fn Polygon.covers(self, point: Point) -> Bool {
  @outline.locate(point) is not :outside and not @holes.any(hole => hole.locate(point) is :inside)
}
