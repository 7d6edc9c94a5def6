// The words and the diagram that tell the reader how to build the model.
import markup
import ./arm { Section, mm }
import ./chord { Chord }
import ./measures { marimba_front, torch_distance, torch_height }
import ./piece { Direction, Fold }
import ./plane { Point, point, rectangle }
import ./strips { Strip, millimeters }
import ./svg { caption, filled, label }

pub const title = "The Players Who Stayed Late"

const steps: List<Text> = [
  "1. Print on thin card. Cut along the solid black lines, and cut the four white players out of the wall. Score and fold every dashed line.",
  "2. Glue the back of each tab to the gray place with the same label. Begin with Q, R, Y and Z, then P and X, and then shoulders 1 to 8.",
  "3. Thread the arms as in the diagram, and glue each mallet to its note. In a dark room, hold a torch {torch_distance / 10} cm behind the wall and {torch_height / 10} cm up.",
]

// This is drawn from the origin, and is 190 mm wide.
pub fn heading(chord: Chord) -> Html {
  var art = caption(title, point(0.0, 0.0), 5.5)
  art.add(caption(chord.name, point(190.0, 0.0), name_size(chord.name), :pink, anchor: "end"))
  for row, step in steps {
    art.add(caption(step, point(0.0, 4.8 + 3.4 * F64(row)), 2.7))
  }

  art
}

// A long name is set smaller, to keep it off the title.
fn name_size(name: Str) -> F64 { min(5.5, 130.0 / F64(name.char_count())) }

pub fn legend() -> Html {
  var art: Html = ""
  for column, direction in Direction.all {
    x = 38.0 * F64(column)
    art.add(Fold { from: point(x, -0.9), to: point(x + 8.0, -0.9), direction }.draw())
    art.add(caption("{direction.sign} {direction.name} fold", point(x + 9.5, 0.0), 2.5))
  }

  art.add(caption("Angles are from flat. The frame's folds are all square.", point(0.0, 3.8), 2.5))
  art
}

const scale = 0.56

fn from_above(x: Int, depth: Int) -> Point { point(millimeters(x), millimeters(depth)) * scale }

// Draws the weave from above, with the wall along the x axis.
pub fn diagram(strips: [Strip]) -> Html {
  var art = caption("From", point(-11.0, 2.0), 2.5)
  art.add(caption("above", point(-11.0, 5.0), 2.5))
  for strip in strips {
    art.add(svg.outlined(strip.key_place().shape.map(p => p * scale), strip.ink))
  }

  for strip in strips {
    for panel in strip.arm.panels { art.add(ribbon(strip, panel.near, panel.far, 0.0)) }
  }

  // No arm is simply on top, so the higher ones are drawn again wherever two overlap.
  for depth in 0..marimba_front * mm by slice_depth {
    var slices = strips.filter_map(strip => slice(strip, depth))
    slices.sort_by(slice => slice.near.height + slice.far.height)
    for i, upper in slices {
      if not slices[..i].any(lower => overlap(upper, lower)) { continue }
      art.add(ribbon(strips[upper.number - 1], upper.near, upper.far, 0.08))
    }
  }

  art.add(filled(rectangle(0.0, -0.8, 100.0, 0.0), :indigo))
  for strip in strips {
    top = from_above(strip.arm.shoulder().middle(), 0)
    art.add(label("{strip.number}", top - point(0.0, 2.4), 2.6))
  }

  art
}

const slice_depth = mm

data Slice { number: Int, near: Section, far: Section }

fn slice(strip: Strip, depth: Int) -> Slice? {
  end = strip.arm.mallet().depth
  if depth >= end { return none }
  Slice {
    number: strip.number,
    near: strip.arm.at(depth),
    far: strip.arm.at(min(depth + slice_depth, end)),
  }
}

fn overlap(a: Slice, b: Slice) -> Bool {
  reach = 1500
  min(a.near.left, a.far.left) - reach < max(b.near.right, b.far.right)
    and min(b.near.left, b.far.left) - reach < max(a.near.right, a.far.right)
}

// Draws part of an arm, with black edges. Its color runs on by `bleed`, to hide the seams.
fn ribbon(strip: Strip, near: Section, far: Section, bleed: F64) -> Html {
  left = [from_above(near.left, near.depth), from_above(far.left, far.depth)]
  right = [from_above(near.right, near.depth), from_above(far.right, far.depth)]
  more = (left[1] - left[0]).normalize_or_zero() * bleed
  face = filled([left[0] - more, right[0] - more, right[1] + more, left[1] + more], strip.ink)
  "{face}{svg.line(left)}{svg.line(right)}"
}
