// Measures how much of a hole in the wall is lit, exactly and by area. A shadow is given as the
// part of the wall whose light it stops.
import vectors { vec2 }
import ./paper { Cutout }
import ./shapes { Flat, Solid, box_gap, crossing, is_inside, sides }

// Returns the shadow of each flat part of an arm as it's cut out, with its tabs.
pub fn shadows_of(arm: Cutout, torch: Solid) -> List<List<Flat>> {
  var faces = List<List<Flat>>(), rest = copy arm.outline()
  for crease in arm.creases {
    across = (crease.to - crease.from).perpendicular()
    onward = across * across.dot(crease.from - arm.anchor)
    faces.push(clipped(rest, crease.from, onward * -1.0))
    rest = clipped(rest, crease.from, onward)
  }

  faces.push(rest)
  faces.filter(face => not face.is_empty()).map(face => face.map(p => {
    spot = arm.position(p)
    torch.mix(spot, torch.z / (torch.z - spot.z)).xy()
  }))
}

// Returns the part of a shape that lies in the direction `onward` from a line through `origin`.
fn clipped(corners: [Flat], origin: Flat, onward: Flat) -> List<Flat> {
  var kept = List<Flat>()
  for (a, b) in sides(corners) {
    (from, to) = (onward.dot(a - origin), onward.dot(b - origin))
    if from >= 0.0 { kept.push(a) }
    if (from >= 0.0) != (to >= 0.0) { kept.push(a.mix(b, from / (from - to))) }
  }

  kept
}

// Returns the share that no shadow covers, of the part of a hole that's between two levels.
pub fn lit_share(hole: [Flat], top: F64, bottom: F64, shadows: [List<Flat>]) -> F64 {
  part = clipped(clipped(hole, vec2(0.0, top), vec2(0.0, 1.0)), vec2(0.0, bottom), vec2(0.0, -1.0))
  near = shadows.filter(shadow => box_gap(shadow, part) < 0.0)
  edges = sides(part) + near.flat_map(shadow => sides(shadow))

  // Between two levels where an edge ends or crosses another, the edges bound only trapezoids. Each
  // of those is all lit or all dark, and its area is its height times its width halfway up.
  var levels = edges.map(edge => edge.0.y)
  for i, a in edges {
    for b in edges[..i] {
      if crossing(a, b) is some((along, _)) { levels.push(a.0.mix(a.1, along).y) }
    }
  }

  levels = levels.filter(y => top < y < bottom) + [top, bottom]
  levels.sort()
  var whole = 0.0, dark = 0.0
  for row in 1..levels.size {
    y = (levels[row - 1] + levels[row]) / 2.0
    xs = edges.filter_map(edge => x_at(edge, y)).sorted()
    for i in 1..xs.size {
      inner = vec2((xs[i - 1] + xs[i]) / 2.0, y)
      if not is_inside(inner, hole) { continue }
      size = (xs[i] - xs[i - 1]) * (levels[row] - levels[row - 1])
      whole += size
      if near.any(shadow => is_inside(inner, shadow)) { dark += size }
    }
  }

  1.0 - dark / whole
}

fn x_at(edge: (Flat, Flat), y: F64) -> F64? {
  (a, b) = edge
  if (a.y > y) == (b.y > y) { none } else { a.mix(b, (y - a.y) / (b.y - a.y)).x }
}
