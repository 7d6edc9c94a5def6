// Points and polygons on flat paper, in millimeters.
import vectors { Vec2 }

pub type Point = Vec2<F64>
pub type Polygon = List<Point>

pub fn point(x: F64, y: F64) -> Point { Vec2 { x, y } }

pub fn points(pairs: [(F64, F64)]) -> Polygon { pairs.map(((x, y)) => point(x, y)) }

// Returns the point at distance 1 from the origin, at this angle from the x axis.
pub fn heading(degrees: F64) -> Point {
  point(degrees.to_radians().cos(), degrees.to_radians().sin())
}

pub fn rectangle(left: F64, top: F64, right: F64, bottom: F64) -> Polygon {
  points([(left, top), (right, top), (right, bottom), (left, bottom)])
}

pub fn diamond(center: Point, half_width: F64, half_height: F64) -> Polygon {
  corners = [(0.0, -half_height), (half_width, 0.0), (0.0, half_height), (-half_width, 0.0)]
  points(corners).map(corner => center + corner)
}

// Returns the least x and y, and then the greatest.
pub fn bounds(polygon: [Point]) -> (Point, Point) {
  var low = polygon[0], high = polygon[0]
  for p in polygon {
    low = low.min(p)
    high = high.max(p)
  }

  (low, high)
}

pub fn center(polygon: [Point]) -> Point {
  (low, high) = bounds(polygon)
  low.mix(high, 0.5)
}
