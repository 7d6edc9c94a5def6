// Points and polygons on flat paper, in millimeters.
import vectors { Vec2 }

pub type Point = Vec2<F64>
pub type Polygon = List<Point>

pub fn point(x: F64, y: F64) -> Point { Vec2 { x, y } }

pub fn points(pairs: [(F64, F64)]) -> Polygon { pairs.map(((x, y)) => point(x, y)) }

// Returns the point at distance 1 from the origin, at this angle from the x axis.
pub fn heading(degrees: F64) -> Point {
  point(degrees.to_radians().cos(), degrees.to_radians().sin())
}
