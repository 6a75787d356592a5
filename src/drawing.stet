// The dispatchers' drawing, and who serves each customer according to it.
import json
import ./customers { Customer }
import ./depots { Depot, Depots }
import ./geometry { Point, Polygon, Ring }
import ./mistakes { Mistake }
import ./trades { Trade }

type Territory { depot: Depot, trade: Trade, polygons: List<Polygon> }

// The territories are in order of their depots' names.
pub type Drawing { territories: List<Territory> }

// `today` has the depots that serve the customer now, in order of their names. It has several if
// shapes overlap there, and none if the customer is outside every shape.
pub data Placed { customer: Customer, today: List<Depot> }

// Whether one of the depot's shapes for the trade covers the point.
pub spec fn Drawing.serves(self, depot: Depot, trade: Trade, point: Point) -> Bool {
  any territory in @territories {
    territory.depot == depot
      and territory.trade == trade
      and any polygon in territory.polygons { polygon.encloses(point) }
  }
}

// `today` has just the depots that the drawing shows there for the trade, each once.
pub spec fn Drawing.agrees_with(self, placed: Placed, trade: Trade) -> Bool {
  every depot: Depot {
    placed.today.count_of(depot)
      == if @serves(depot, trade, placed.customer.location) { 1 } else { 0 }
  }
}

pub fn Drawing.place(self, customer: Customer, trade: Trade) -> Placed {
  claim never panics
  claim result.customer == customer and @agrees_with(result, trade)

  var today = List<Depot>()
  for territory in @territories {
    if territory.trade == trade and territory.polygons.any(each => each.covers(customer.location)) {
      today.push_unique(territory.depot)
    }
  }

  Placed { customer, today }
}

// The depots that have a shape for the trade.
pub fn Drawing.depots_in(self, trade: Trade) -> Set<Depot> {
  Set.of(@territories.filter_map(each => if each.trade == trade { each.depot } else { none }))
}

// Reads a GeoJSON FeatureCollection whose features have the properties `depot` and `trade`.
pub fn read(text: Str, known: Depots) -> Drawing fails Mistake {
  document = json.parse(text) catch e { fail Mistake { message: "{e}" } }
  read_features(document.at("features"), known) catch json.Error(e) {
    fail Mistake { message: "{e}" }
  }
}

fn read_features(features: json.Node, known: Depots) -> Drawing {
  var territories = List<Territory>()
  for feature in features.items() {
    polygons = read_polygons(feature) else continue
    (depot, trade) = read_label(feature.at("properties"), known)
    territories.push(Territory { depot, trade, polygons })
  }

  Drawing { territories: territories.sorted_by(territory => depots.sort_key(territory.depot)) }
}

fn read_label(properties: json.Node, known: Depots) -> (Depot, Trade) {
  (depot, trade) = (properties.at("depot"), properties.at("trade"))
  (
    known.find(depot.text()) else fail depot.error("isn't in the list of depots"),
    Trade.read(trade.text()) else fail trade.error("has to be plumbing, heating or electrical"),
  )
}

// Returns none for a pin, such as one that marks a depot. A line or a circle is refused and not
// skipped, since it may be a territory that was drawn with the wrong tool.
fn read_polygons(feature: json.Node) -> List<Polygon>? {
  shape = feature.at("geometry")
  coordinates = shape.at("coordinates")
  match shape.at("type").text() {
    "Polygon" => [read_polygon(coordinates)]
    "MultiPolygon" => coordinates.list(min_items: 1, f: read_polygon)
    "Point" | "MultiPoint" => {
      // GeoJSON has no circles, so map editors save one as a pin with a radius.
      radius = feature.at("properties").at("radius")
      if radius.has_value() {
        fail radius.error("makes this pin a circle, so draw it as a polygon")
      }

      none
    }
    else => fail shape.at("type").error("has to be Polygon or MultiPolygon")
  }
}

fn read_polygon(node: json.Node) -> Polygon fails json.Error {
  var rings = node.list(min_items: 1, f: read_ring)
  outline = rings.remove(0)
  if rings.find_where(hole => not outline.can_have_hole(hole)) is some(at) {
    fail node.item(at + 1).error("isn't inside the first ring, so use a MultiPolygon for it")
  }

  Polygon { outline, holes: rings }
}

fn read_ring(node: json.Node) -> Ring fails json.Error {
  Ring.of(node.list(f: read_point)) else fail node.error("needs three different corners")
}

// An altitude may follow the two numbers.
fn read_point(node: json.Node) -> Point fails json.Error {
  Point.from_degrees(node.item(0).float(), node.item(1).float())
    else fail node.error("has to be a longitude from -180 to 180, and a latitude from -90 to 90")
}
