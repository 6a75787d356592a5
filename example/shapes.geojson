{"type": "FeatureCollection", "features": [
  {"type": "Feature", "properties": {"depot": "West", "trade": "plumbing"},
   "geometry": {"type": "Polygon", "coordinates": [[[-71.3, 42.3], [-71.17, 42.3], [-71.17, 42.38], [-71.02, 42.38], [-71.02, 42.4], [-71.3, 42.4], [-71.3, 42.3]]]}},
  {"type": "Feature", "properties": {"depot": "East", "trade": "plumbing"},
   "geometry": {"type": "Polygon", "coordinates": [[[-71.19, 42.3], [-71.0, 42.3], [-71.0, 42.38], [-71.19, 42.38], [-71.19, 42.3]]]}},
  {"type": "Feature", "properties": {"depot": "West", "trade": "heating"},
   "geometry": {"type": "Polygon", "coordinates": [[[-71.3, 42.3], [-71.15, 42.3], [-71.15, 42.4], [-71.3, 42.4], [-71.3, 42.3]]]}},
  {"type": "Feature", "properties": {"depot": "East", "trade": "heating"},
   "geometry": {"type": "Polygon", "coordinates": [[[-71.15, 42.3], [-71.0, 42.3], [-71.0, 42.4], [-71.15, 42.4], [-71.15, 42.3]]]}},
  {"type": "Feature", "properties": {"depot": "East", "trade": "electrical"},
   "geometry": {"type": "Polygon", "coordinates": [[[-71.2, 42.3], [-71.0, 42.3], [-71.0, 42.4], [-71.2, 42.4], [-71.2, 42.3]]]}}
]}
