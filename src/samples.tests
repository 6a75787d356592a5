// Builds inputs for the tests.

// A GeoJSON ring around the rectangle from (west, south) to (east, north).
pub fn box(west: Int, south: Int, east: Int, north: Int) -> Text {
  "[[{west},{south}],[{east},{south}],[{east},{north}],[{west},{north}],[{west},{south}]]"
}

pub fn feature(depot: Str, trade: Str, coordinates: Str, kind: Str = "Polygon") -> Text {
  properties = "\{\"depot\":\"{depot}\",\"trade\":\"{trade}\"}"
  shape = "\{\"type\":\"{kind}\",\"coordinates\":{coordinates}}"
  "\{\"type\":\"Feature\",\"properties\":{properties},\"geometry\":{shape}}"
}

pub fn collection(features: [Text]) -> Text {
  "\{\"type\":\"FeatureCollection\",\"features\":[{features.join(",")}]}"
}
