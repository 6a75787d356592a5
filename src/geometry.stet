// Decides whether a place is inside a drawn shape. Coordinates are whole numbers, so the answer is
// exact, even for a place that's on a shape's edge.

// One unit is about a centimeter on the ground.
const units_per_degree = 10_000_000

pub type Longitude = Int where -180 * units_per_degree <= it <= 180 * units_per_degree
pub type Latitude = Int where -90 * units_per_degree <= it <= 90 * units_per_degree
pub data Point { x: Longitude, y: Latitude }

// Returns none if there's no such place on Earth.
pub fn Point.from_degrees(longitude: F64, latitude: F64) -> Point? {
  Point { x: try Longitude.of(try to_units(longitude)), y: try Latitude.of(try to_units(latitude)) }
}

fn to_units(degrees: F64) -> Int? { (degrees * F64(units_per_degree)).round().to_int() }

// A closed line. The last corner is joined to the first.
pub type Ring { corners: List<Point>, southwest: Point, northeast: Point }
  claim @corners.size > 0
  claim every corner in @corners {
    @southwest.x <= corner.x <= @northeast.x and @southwest.y <= corner.y <= @northeast.y
  }

// Returns none unless there are at least three different corners.
pub fn Ring.of(take corners: List<Point>) -> Ring? {
  claim if result is some(ring) { ring.corners == old corners }

  if Set.of(corners).size < 3 { return none }

  var southwest = corners[0], northeast = corners[0]
  for corner in corners {
    southwest = Point { x: min(southwest.x, corner.x), y: min(southwest.y, corner.y) }
    northeast = Point { x: max(northeast.x, corner.x), y: max(northeast.y, corner.y) }
  }

  Ring { corners, southwest, northeast }
}

type Position = inside | on_edge | outside

// This counts windings and not crossings, because a hand-drawn line often overshoots and goes
// around some ground twice. Counting crossings would make that ground a hole.
fn Ring.locate(self, point: Point) -> Position {
  claim never panics
  claim result == position_of(point, @corners)

  if not is_in_box(point, @southwest, @northeast) {
    proof no_windings_beyond_box(self, point, @corners.size)
    return :outside
  }

  var windings = 0, from = @corners[@corners.size - 1]
  for at, to in @corners {
    invariant from == corner_before(@corners, at) and -at <= windings <= at

    // The count so far is the rule's, and the point is on none of the edges so far.
    invariant windings == windings_of(point, @corners, at)
    invariant every done in 0..at {
      not is_on_edge(point, corner_before(@corners, done), @corners[done])
    }

    if min(from.y, to.y) <= point.y <= max(from.y, to.y) {
      side = side_of(point, from, to)
      if side is :in_line and is_in_box(point, from, to) { return :on_edge }
      if side is :left and from.y <= point.y < to.y { windings += 1 }
      if side is :right and to.y <= point.y < from.y { windings -= 1 }
    }

    from = to
  }

  if windings == 0 { :outside } else { :inside }
}

// A hand-drawn hole may stray over its outline, but one that's outside it is some other area.
pub fn Ring.can_have_hole(self, hole: Ring) -> Bool {
  hole.corners.any(corner => @locate(corner) is :inside)
    or hole.corners.all(corner => @locate(corner) is :on_edge)
}

// Whether the point is in the rectangle that has these two opposite corners.
fn is_in_box(point: Point, a: Point, b: Point) -> Bool {
  min(a.x, b.x) <= point.x <= max(a.x, b.x) and min(a.y, b.y) <= point.y <= max(a.y, b.y)
}

type Side = left | in_line | right

// Which side the point is on, for someone who walks from `from` to `to`.
fn side_of(point: Point, from: Point, to: Point) -> Side {
  claim never panics
  claim (result is :left) == (cross_product(point, from, to) > 0)
  claim (result is :right) == (cross_product(point, from, to) < 0)

  leftward = (to.x - from.x) * (point.y - from.y)
  rightward = (point.x - from.x) * (to.y - from.y)
  if leftward > rightward { :left } else if leftward < rightward { :right } else { :in_line }
}

pub data Polygon { outline: Ring, holes: List<Ring> = [] }

pub fn Polygon.covers(self, point: Point) -> Bool {
  claim never panics
  claim result == @encloses(point)

  @outline.locate(point) is not :outside and not @holes.any(hole => hole.locate(point) is :inside)
}

// The rule that the code above is proved to follow.

// A point on the edge of the outline, or of a hole, is covered.
pub spec fn Polygon.encloses(self, point: Point) -> Bool {
  position_of(point, @outline.corners) is not :outside
    and every hole in @holes { position_of(point, hole.corners) is not :inside }
}

// Where a point is by the winding rule, which looks at every edge.
spec fn position_of(point: Point, corners: [Point]) -> Position {
  if any at in 0..corners.size { is_on_edge(point, corner_before(corners, at), corners[at]) } {
    return :on_edge
  }

  if windings_of(point, corners, corners.size) == 0 { :outside } else { :inside }
}

spec fn corner_before(corners: [Point], at: Int) -> Point {
  corners.get(if at == 0 { corners.size - 1 } else { at - 1 }) else Point { x: 0, y: 0 }
}

// This is positive if the point is to the left of the edge, and negative if it's to the right.
spec fn cross_product(point: Point, from: Point, to: Point) -> Int {
  (from.x - point.x) * (to.y - point.y) - (from.y - point.y) * (to.x - point.x)
}

spec fn is_on_edge(point: Point, from: Point, to: Point) -> Bool {
  cross_product(point, from, to) == 0
    and (from.x <= point.x <= to.x or to.x <= point.x <= from.x)
    and (from.y <= point.y <= to.y or to.y <= point.y <= from.y)
}

// An edge that passes east of the point counts 1 if it goes north, and -1 if it goes south.
spec fn winding_of(point: Point, from: Point, to: Point) -> Int {
  if from.y <= point.y < to.y and cross_product(point, from, to) > 0 { return 1 }
  if to.y <= point.y < from.y and cross_product(point, from, to) < 0 { return -1 }
  0
}

// The total for the edges that end at the first `count` corners.
spec fn windings_of(point: Point, corners: [Point], count: Int) -> Int {
  if not 0 < count <= corners.size { return 0 }
  windings_of(point, corners, count - 1)
    + winding_of(point, corner_before(corners, count - 1), corners[count - 1])
}

// From west of the box, every edge that passes the point counts, so they cancel out once the line
// is back where it began. From any other side, none does.
proof fn no_windings_beyond_box(ring: Ring, point: Point, count: Int) {
  require not is_in_box(point, ring.southwest, ring.northeast) and 0 <= count <= ring.corners.size
  claim windings_of(point, ring.corners, count)
    == if point.x < ring.southwest.x {
      northness(point, corner_before(ring.corners, count))
        - northness(point, corner_before(ring.corners, 0))
    } else {
      0
    }

  if count > 0 {
    no_windings_beyond_box(ring, point, count - 1)
    winding_from_one_side(point, corner_before(ring.corners, count - 1), ring.corners[count - 1])
  }
}

spec fn northness(point: Point, corner: Point) -> Int {
  if corner.y > point.y { 1 } else { 0 }
}

proof fn winding_from_one_side(point: Point, from: Point, to: Point) {
  claim if point.x > max(from.x, to.x) { winding_of(point, from, to) == 0 }
  claim if point.x < min(from.x, to.x) {
    winding_of(point, from, to) == northness(point, to) - northness(point, from)
  }
}
