// Measures the holes that make a letter, as someone with a craft knife would.
import ./shapes { Flat, crosses_itself, crossing, extent, is_inside, nearest_on_segment, sides }

// The height and the stroke are the owner's figures, and the bridge is in NOTES.md.
const height = 10.0
const min_stroke = 1.2
const min_bridge = 1.0
const tolerance = 0.001

pub fn corners_of(holes: [List<Flat>]) -> List<Flat> { holes.flat_map(hole => copy hole) }

pub fn is_cuttable(holes: [List<Flat>]) -> Bool {
  (low, high) = extent(corners_of(holes))
  (high.y - low.y - height).abs() < tolerance
    and leaves_no_island(holes)
    and has_no_thin_part(holes)
}

// Simple loops that are apart from each other can't cut anything else loose.
fn leaves_no_island(holes: [List<Flat>]) -> Bool {
  for i, hole in holes {
    if crosses_itself(hole) or holes[..i].any(other => overlap(hole, other)) { return false }
  }

  true
}

pub fn overlap(a: [Flat], b: [Flat]) -> Bool {
  is_inside(a[0], b)
    or is_inside(b[0], a)
    or sides(a).any(one => sides(b).any(another => crossing(one, another) is not none))
}

// Two sides are nearest where one of them ends.
fn has_no_thin_part(holes: [List<Flat>]) -> Bool {
  cuts = holes.flat_map(hole => sides(hole))
  for (corner, _) in cuts {
    for (from, to) in cuts {
      if corner == from or corner == to { continue }
      nearest = nearest_on_segment(corner, from, to)
      least = if holes.any(hole => spans(hole, corner, nearest)) { min_stroke } else { min_bridge }
      if (nearest - corner).length() < least - tolerance { return false }
    }
  }

  true
}

// Whether a line goes from card to card across a hole. It may run along the end of a stroke.
fn spans(hole: [Flat], from: Flat, to: Flat) -> Bool {
  [-0.0001, 0.0001].any(by => {
    aside = (to - from).perpendicular() * by
    [-0.01, 0.5, 1.01].map(part => is_inside(from.mix(to, part) + aside, hole))
      == [false, true, false]
  })
}
