// Lays the sheet's pieces out at twice the size, over several pages.
import markup
import ./chord { Chord }
import ./gauges { gauges }
import ./kit_guide { kit_guide }
import ./measures { kit_scale }
import ./model { Model, strips_of }
import ./page { Paper, left, page, smallest_type, top }
import ./piece { Piece }
import ./plane { Point, point }
import ./seams { marimba_seam, split, wall_seam }
import ./strips { Strip }
import ./svg
import ./threading { threading_steps }
import ./weave

const scale = F64(kit_scale)

// Every chord has the same number of pages, so that a new kit wholly replaces an old one.
pub type Kit { chord: Chord, bodies: [Html; 7], pub readonly steps: List<Text> }

pub fn Kit.new(model: Model) -> Kit {
  // The steps depend on the chord alone, so initials can't change them.
  claim result.steps == threading_steps(strips_of(weave.for_chord(model.chord), model.chord))

  steps = threading_steps(model.strips)
  [wall_left, wall_right] = split(model.wall, wall_seam())
  [marimba_left, marimba_right] =
    split(model.marimba, marimba_seam(model.weave.keyboard, model.weave.keys))

  bodies = [
    kit_guide(model, steps),
    sideways(wall_left, left),
    sideways(wall_right, left),
    sideways(marimba_left, left),
    sideways(marimba_right, left),
    ends_and_gauges(model),
    side_by_side(model.strips),
  ]
  Kit { chord: model.chord, bodies, steps }
}

pub fn Kit.pages(self, paper: Paper) -> List<Text> {
  List.filled_by(@bodies.size, i => page(@chord, i + 1, @bodies.size, @bodies[i], paper))
}

fn ends_and_gauges(model: Model) -> Html {
  var art = enlarged(model.left_end, point(left, top))
  art.add(enlarged(model.right_end, point(left, top + 104.0)))
  for row, gauge in gauges(model.strips) {
    art.add(svg.moved(gauge.draw(), point(181.0, top + 25.0 * F64(row))))
  }

  art
}

fn side_by_side(arms: [Strip]) -> Html {
  var art: Html = ""
  for column, strip in arms { art.add(sideways(strip.piece(), left + 24.0 * F64(column))) }
  art
}

// Draws a piece so that what's level on the sheet runs down the page.
fn sideways(piece: Piece, x: F64) -> Html { enlarged(piece, point(x, top), 90.0 - piece.slant) }

fn enlarged(piece: Piece, corner: Point, degrees: F64 = 0.0) -> Html {
  piece.placed(corner, degrees, scale, angle_size: smallest_type / scale)
}
