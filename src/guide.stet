// The words and the diagram that tell the reader how to build the model.
import markup
import ./arm { Section, mm }
import ./chord { Chord }
import ./measures { marimba_front, torch_distance, torch_height }
import ./piece { Direction, Fold }
import ./plane { Point, point, rectangle }
import ./strips { Strip, millimeters }
import ./svg { caption, filled, label }
import ./wall { Initials }

pub const title = "The Players Who Stayed Late"

fn steps(initials: Initials?) -> List<Text> {
  holes = if initials is none { "four white players" } else { "white players and letters" }
  [
    "1. Print on thin card. Cut along the solid black lines, and cut the {holes} out of the wall. Score and fold every dashed line.",
    "2. Glue the back of each tab to the gray place with the same label. Begin with Q, R, Y and Z, then P and X, and then shoulders 1 to 8.",
    "3. Thread the arms as in the diagram. Glue each mallet to its note. In the dark, hold a small light {torch_height / 10} cm up, {torch_distance / 10} cm behind the wall's middle.",
  ]
}

// This is drawn from the origin, and is 190 mm wide.
pub fn heading(chord: Chord, initials: Initials?) -> Html {
  var art = caption(title, point(0.0, 0.0), 5.5)
  art.add(caption(chord.name, point(190.0, 0.0), name_size(chord.name), :pink, anchor: "end"))
  for row, step in steps(initials) {
    art.add(caption(step, point(0.0, 4.8 + 3.4 * F64(row)), 2.7))
  }

  art
}

// A long name is set smaller, to keep it off the title.
fn name_size(name: Str) -> F64 { min(5.5, 130.0 / F64(name.char_count())) }

pub fn legend() -> Html {
  var art: Html = ""
  for column, direction in Direction.all {
    x = 38.0 * F64(column)
    art.add(Fold { from: point(x, -0.9), to: point(x + 8.0, -0.9), direction }.draw())
    art.add(caption("{direction.sign} {direction.name} fold", point(x + 9.5, 0.0), 2.5))
  }

  art.add(caption("Angles are from flat. The frame's folds are all square.", point(0.0, 3.8), 2.5))
  art
}

const scale = 0.56

fn from_above(x: Int, depth: Int) -> Point { point(millimeters(x), millimeters(depth)) * scale }

// Draws the weave from above, with the wall along the x axis.
pub fn diagram(strips: [Strip]) -> Html {
  var art = caption("From", point(-11.0, 2.0), 2.5)
  art.add(caption("above", point(-11.0, 5.0), 2.5))
  for strip in strips {
    art.add(svg.outlined(strip.key_place().shape.map(p => p * scale), strip.ink, :slate))
  }

  for strip in strips { art.add(ribbon(strip, 0, strip.arm.mallet().depth)) }

  // No arm is simply on top, so the higher ones are drawn again wherever two overlap. Each layer
  // starts a little further back than the one below it, to hide that one's seam.
  for depth in 0..marimba_front * mm by slice_depth {
    var slices = strips.filter_map(strip => slice(strip, depth))
    slices.sort_by(slice => slice.near.height + slice.far.height)
    for i in 0..slices.size {
      below = slices[..i].filter(lower => overlap(slices[i], lower))
      slices[i].layer = 1 + (below.map(lower => lower.layer).max() else continue)
      from = max(0, depth - slices[i].layer * seam_depth)
      art.add(ribbon(strips[slices[i].number - 1], from, slices[i].far.depth))
    }
  }

  art.add(filled(rectangle(0.0, -0.8, 100.0, 0.0), :indigo))
  for strip in strips {
    top = from_above(strip.arm.shoulder().middle(), 0)
    art.add(label("{strip.number}", top - point(0.0, 2.4), 2.6))
  }

  art
}

const slice_depth = mm
const seam_depth = mm / 4

// `layer` is 0 for a slice that has no other under it.
data Slice { number: Int, near: Section, far: Section, layer: Int = 0 }

fn slice(strip: Strip, depth: Int) -> Slice? {
  end = strip.arm.mallet().depth
  if depth >= end { return none }
  Slice {
    number: strip.number,
    near: strip.arm.at(depth),
    far: strip.arm.at(min(depth + slice_depth, end)),
  }
}

fn overlap(a: Slice, b: Slice) -> Bool {
  reach = 1500
  min(a.near.left, a.far.left) - reach < max(b.near.right, b.far.right)
    and min(b.near.left, b.far.left) - reach < max(a.near.right, a.far.right)
}

// Draws the part of an arm that's between two depths, with gray edges.
fn ribbon(strip: Strip, from: Int, to: Int) -> Html {
  creases = strip.arm.panels.map(panel => panel.far).filter(crease => from < crease.depth < to)
  sections = [strip.arm.at(from)] + creases + [strip.arm.at(to)]
  left = sections.map(section => from_above(section.left, section.depth))
  right = sections.map(section => from_above(section.right, section.depth))
  var art = filled(left + right.reversed(), strip.ink)
  for i in 1..sections.size {
    art.add(svg.line(left[i - 1..=i], :slate))
    art.add(svg.line(right[i - 1..=i], :slate))
  }

  art
}
