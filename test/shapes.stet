// Plain geometry for inspecting a model.
import vectors { Vec2, Vec3, vec2 }

pub type Flat = Vec2<F64>
pub type Solid = Vec3<F64>

pub fn middle(corners: [Flat]) -> Flat {
  var sum = vec2(0.0, 0.0)
  for corner in corners { sum += corner }
  sum * (1.0 / F64(corners.size))
}

pub fn nearest_on_segment(p: Flat, from: Flat, to: Flat) -> Flat {
  along = to - from
  from.mix(to, ((p - from).dot(along) / along.dot(along)).clamp(0.0, 1.0))
}

pub fn distance_to_segment(p: Flat, from: Flat, to: Flat) -> F64 {
  (p - nearest_on_segment(p, from, to)).length()
}

// Returns each side of a closed loop.
pub fn sides<T: Copy>(corners: [T]) -> List<(T, T)> {
  List.filled_by(corners.size, i => (corners[i], corners[(i + 1) % corners.size]))
}

// This is negative if the loop runs the other way round.
pub fn area(corners: [Flat]) -> F64 {
  var twice = 0.0
  for (a, b) in sides(corners) { twice += a.cross(b) }
  twice / 2.0
}

// Moves each corner a little way into the shape, which needn't be convex.
pub fn inset(corners: [Flat], by: F64) -> List<Flat> {
  step = if area(corners) > 0.0 { by } else { -by }
  inward = sides(corners).map(((a, b)) => (b - a).normalize_or_zero().perpendicular() * step)
  List.filled_by(
    corners.size,
    i => corners[i] + inward[i] + inward[(i - 1).floor_mod(corners.size)],
  )
}

pub fn is_inside(p: Flat, corners: [Flat]) -> Bool {
  var inside = false
  for i, a in corners {
    b = corners[(i + 1) % corners.size]
    if (a.y > p.y) != (b.y > p.y) and p.x < a.x + (b.x - a.x) * (p.y - a.y) / (b.y - a.y) {
      inside = not inside
    }
  }

  inside
}

// If two segments cross, returns how far along each they do, from 0 to 1.
pub fn crossing(a: (Flat, Flat), b: (Flat, Flat)) -> (F64, F64)? {
  skew = (a.1 - a.0).cross(b.1 - b.0)
  if skew.abs() < 1e-9 { return none }
  s = (b.0 - a.0).cross(b.1 - b.0) / skew
  t = (b.0 - a.0).cross(a.1 - a.0) / skew
  if 0.0 <= s <= 1.0 and 0.0 <= t <= 1.0 { (s, t) } else { none }
}

pub fn crosses_itself(corners: [Flat]) -> Bool {
  all = sides(corners)
  for i in 0..all.size {
    for j in i + 2..all.size {
      if j - i < all.size - 1 and crossing(all[i], all[j]) is not none { return true }
    }
  }

  false
}

pub fn extent(corners: [Flat]) -> (Flat, Flat) {
  var low = corners[0], high = corners[0]
  for p in corners {
    low = low.min(p)
    high = high.max(p)
  }

  (low, high)
}

// Returns points `step` apart, row by row, from `first` up to but not including `end`.
pub fn grid(first: Flat, end: Flat, step: F64) -> List<Flat> {
  var points = List<Flat>(), y = first.y
  while y < end.y {
    var x = first.x
    while x < end.x {
      points.push(vec2(x, y))
      x += step
    }

    y += step
  }

  points
}

// Divides a box into squares that are `step` wide, and returns their middles.
pub fn cell_middles(low: Flat, high: Flat, step: F64) -> List<Flat> {
  grid(low + vec2(step, step) * 0.5, high, step)
}

// Returns the gap between the boxes around two shapes, which is negative if they overlap.
pub fn box_gap(a: [Flat], b: [Flat]) -> F64 {
  (a_low, a_high) = extent(a)
  (b_low, b_high) = extent(b)
  gap = (a_low - b_high).max(b_low - a_high)
  max(gap.x, gap.y)
}

// Whether two flat, convex faces come within `gap`. If they do, a point on one's side does, and
// those are tried every tenth of a millimeter.
pub fn come_within(a: [Solid], b: [Solid], gap: F64) -> Bool {
  box_gap(a.map(p => p.xz()), b.map(p => p.xz())) < gap
    and (side_comes_within(a, b, gap) or side_comes_within(b, a, gap))
}

fn side_comes_within(a: [Solid], face: [Solid], gap: F64) -> Bool {
  for (from, to) in sides(a) {
    length = (to - from).length()
    var along = 0.0
    while along < length {
      distance = distance_to_face(from.mix(to, along / length), face)
      if distance < gap { return true }
      along += max(0.1, distance - gap)
    }
  }

  false
}

fn distance_to_face(p: Solid, face: [Solid]) -> F64 {
  normal = (face[1] - face[0]).cross(face[2] - face[1]).normalize_or_zero()
  var nearest = F64.infinity(), is_over_face = true
  for i, a in face {
    side = face[(i + 1) % face.size] - a
    nearest =
      min(nearest, (p - a - side * ((p - a).dot(side) / side.dot(side)).clamp(0.0, 1.0)).length())
    if side.cross(p - a).dot(normal) < 0.0 { is_over_face = false }
  }

  if is_over_face { (p - face[0]).dot(normal).abs() } else { nearest }
}
