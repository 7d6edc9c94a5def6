// The "From above" diagram, which shows how to thread the arms, on the sheet and in a kit's guide.
import markup
import ./arm { Section, mm }
import ./measures { marimba_front }
import ./plane { Point, point, rectangle }
import ./strips { Strip, millimeters }
import ./svg { caption, filled, label }

const scale = 0.56

// No lettering in the diagram is smaller than this, and a kit's guide relies on that.
pub const caption_size = 2.5

fn from_above(x: Int, depth: Int) -> Point { point(millimeters(x), millimeters(depth)) * scale }

// Draws the weave from above, with the wall along the x axis.
pub fn diagram(strips: [Strip]) -> Html {
  var art = caption("From", point(-11.0, 2.0), caption_size)
  art.add(caption("above", point(-11.0, 5.0), caption_size))
  for strip in strips {
    art.add(svg.outlined(strip.key_place().shape.map(p => p * scale), strip.ink, :slate))
  }

  for strip in strips { art.add(ribbon(strip, 0, strip.arm.mallet().depth)) }

  // No arm is simply on top, so the higher ones are drawn again wherever two overlap. Each layer
  // starts a little further back than the one below it, to hide that one's seam.
  for depth in 0..marimba_front * mm by slice_depth {
    var slices = strips.filter_map(strip => slice(strip, depth))
    slices.sort_by(slice => slice.near.height + slice.far.height)
    for i in 0..slices.size {
      below = slices[..i].filter(lower => overlap(slices[i], lower))
      slices[i].layer = 1 + (below.map(lower => lower.layer).max() else continue)
      from = max(0, depth - slices[i].layer * seam_depth)
      art.add(ribbon(strips[slices[i].number - 1], from, slices[i].far.depth))
    }
  }

  art.add(filled(rectangle(0.0, -0.8, 100.0, 0.0), :indigo))
  for strip in strips {
    top = from_above(strip.arm.shoulder().middle(), 0)
    art.add(label("{strip.number}", top - point(0.0, 2.4), 2.6))
  }

  art
}

const slice_depth = mm
const seam_depth = mm / 4

// `layer` is 0 for a slice that has no other under it.
data Slice { number: Int, near: Section, far: Section, layer: Int = 0 }

fn slice(strip: Strip, depth: Int) -> Slice? {
  end = strip.arm.mallet().depth
  if depth >= end { return none }
  Slice {
    number: strip.number,
    near: strip.arm.at(depth),
    far: strip.arm.at(min(depth + slice_depth, end)),
  }
}

// A slice that's drawn again paints a little outside its own box. It has gray edges, and it starts
// further back, where a slanted arm is further to one side. So slices this near count as
// overlapping, and the higher is drawn last. The figure is only a generous margin, but it decides
// which slices are drawn, so changing it changes the sheets.
const overlap_margin = 1500

fn overlap(a: Slice, b: Slice) -> Bool {
  min(a.near.left, a.far.left) - overlap_margin < max(b.near.right, b.far.right)
    and min(b.near.left, b.far.left) - overlap_margin < max(a.near.right, a.far.right)
}

// Draws the part of an arm that's between two depths, with gray edges.
fn ribbon(strip: Strip, from: Int, to: Int) -> Html {
  creases = strip.arm.panels.map(panel => panel.far).filter(crease => from < crease.depth < to)
  sections = [strip.arm.at(from)] + creases + [strip.arm.at(to)]
  left = sections.map(section => from_above(section.left, section.depth))
  right = sections.map(section => from_above(section.right, section.depth))
  var art = filled(left + right.reversed(), strip.ink)
  for i in 1..sections.size {
    art.add(svg.line(left[i - 1..=i], :slate))
    art.add(svg.line(right[i - 1..=i], :slate))
  }

  art
}
