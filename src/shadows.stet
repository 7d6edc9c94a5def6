// Where the arms' shadows fall in the figures of light. A shadow is given as the part of the wall
// whose light it stops.
import ./arm { Arm, Section, mm }
import ./measures { marimba_width, torch_distance, torch_height }
import ./plane { point }

// A level stretch of the wall.
pub data Span { left: F64, right: F64, height: F64 }

// Whether the arm stops any of the light that passes through the wall straight above `span`.
pub fn shades_above(arm: Arm, span: Span) -> Bool {
  arm.panels.any(panel => {
    (near, far) = (shadow(panel.near), shadow(panel.far))
    (low, high) = if near.height < far.height { (near, far) } else { (far, near) }
    if high.height <= span.height { return false }

    // Only the part of the shadow from `bottom` to `high` is above the span.
    bottom = if low.height < span.height { level_between(low, high, span.height) } else { low }
    min(bottom.left, high.left) < span.right and span.left < max(bottom.right, high.right)
  })
}

fn level_between(low: Span, high: Span, height: F64) -> Span {
  part = (height - low.height) / (high.height - low.height)
  Span {
    left: low.left + part * (high.left - low.left),
    right: low.right + part * (high.right - low.right),
    height,
  }
}

// The shadow of a crease is level, as the crease is.
fn shadow(section: Section) -> Span {
  torch = point(F64(marimba_width) / 2.0, F64(torch_height))
  part = F64(torch_distance * mm) / F64(torch_distance * mm + section.depth)
  left = torch.mix(point(F64(section.left), F64(section.height)) * (1.0 / F64(mm)), part)
  right = torch.mix(point(F64(section.right), F64(section.height)) * (1.0 / F64(mm)), part)
  Span { left: left.x, right: right.x, height: left.y }
}
