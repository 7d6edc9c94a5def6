// Where the arms' shadows fall in the figures of light. A shadow is given as the part of the wall
// whose light it stops.
import ./arm { Arm, Panel, Section, mm }
import ./measures { marimba_width, torch_distance, torch_height }
import ./plane { point }

// A level stretch of the wall.
pub data Span { left: F64, right: F64, height: F64 }

// Whether the arm stops any of the light that passes through the wall straight above `span`.
pub fn shades_above(arm: Arm, span: Span) -> Bool {
  arm.panels.any(panel => {
    (left, right) = shaded_between(panel, span.height, F64.infinity()) else return false
    left < span.right and span.left < right
  })
}

// A part of a hole is measured in rows that are this high, with a span along the middle of each.
pub const row_height = 0.1

// Returns the share of the rows whose light gets past the arms. A shadow that slants across a row
// is taken to fill that row's height all the way, so this errs on the dark side.
pub fn lit_share(rows: [Span], arms: [Arm]) -> F64 {
  panels = arms.flat_map(arm => copy arm.panels[..])
  rows.sum(row => lit_width(row, panels)) / rows.sum(row => row.right - row.left)
}

fn lit_width(row: Span, panels: [Panel]) -> F64 {
  (bottom, top) = (row.height - row_height / 2.0, row.height + row_height / 2.0)
  shadows = panels.filter_map(panel => shaded_between(panel, bottom, top))

  // Everything to the left of `x` has been counted, so shadows that overlap count once.
  var lit = 0.0, x = row.left
  for (left, right) in shadows.sorted_by(shadow => shadow.0) {
    if left >= row.right { break }
    if left > x { lit += left - x }
    x = max(x, right)
  }

  if x < row.right { lit + (row.right - x) } else { lit }
}

// Returns how far left and right a panel's shadow reaches between two heights.
fn shaded_between(panel: Panel, bottom: F64, top: F64) -> (F64, F64)? {
  (near, far) = (shadow(panel.near), shadow(panel.far))
  (low, high) = if near.height < far.height { (near, far) } else { (far, near) }
  if high.height <= bottom or top <= low.height { return none }
  from = if low.height < bottom { level_between(low, high, bottom) } else { low }
  to = if top < high.height { level_between(low, high, top) } else { high }
  (min(from.left, to.left), max(from.right, to.right))
}

fn level_between(low: Span, high: Span, height: F64) -> Span {
  part = (height - low.height) / (high.height - low.height)
  Span {
    left: low.left + part * (high.left - low.left),
    right: low.right + part * (high.right - low.right),
    height,
  }
}

// The shadow of a crease is level, as the crease is.
fn shadow(section: Section) -> Span {
  torch = point(F64(marimba_width) / 2.0, F64(torch_height))
  part = F64(torch_distance * mm) / F64(torch_distance * mm + section.depth)
  left = torch.mix(point(F64(section.left), F64(section.height)) * (1.0 / F64(mm)), part)
  right = torch.mix(point(F64(section.right), F64(section.height)) * (1.0 / F64(mm)), part)
  Span { left: left.x, right: right.x, height: left.y }
}
