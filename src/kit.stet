// Lays the sheet's pieces out at twice the size, over several pages.
import markup
import ./chord { Chord }
import ./ends { End }
import ./gauges { gauges }
import ./kit_guide { kit_guide }
import ./marimba { marimba }
import ./measures { kit_scale }
import ./page { Paper, left, page, smallest_type, top }
import ./piece { Piece }
import ./plane { Point, bounds, heading, point }
import ./seams { marimba_seam, split, wall_seam }
import ./strips { Strip, strips }
import ./svg
import ./threading { threading_steps }
import ./wall { Initials, wall }
import ./weave

const scale = F64(kit_scale)

// Every chord has the same number of pages, so that a new kit wholly replaces an old one.
pub type Kit { chord: Chord, bodies: [Html; 7], pub readonly steps: List<Text> }

pub fn Kit.new(chord: Chord, initials: Initials? = none) -> Kit {
  // The steps depend on the chord alone, so initials can't change them.
  claim result.steps == threading_steps(strips(weave.for_chord(chord), chord))

  woven = weave.for_chord(chord)
  arms = strips(woven, chord)
  steps = threading_steps(arms)
  [wall_left, wall_right] = split(wall(woven.players, arms, initials), wall_seam())
  [marimba_left, marimba_right] =
    split(marimba(woven.keyboard, arms), marimba_seam(woven.keyboard, woven.keys))

  bodies = [
    kit_guide(arms, steps, initials),
    sideways(wall_left, left),
    sideways(wall_right, left),
    sideways(marimba_left, left),
    sideways(marimba_right, left),
    ends_and_gauges(arms),
    side_by_side(arms),
  ]
  Kit { chord, bodies, steps }
}

pub fn Kit.pages(self, paper: Paper) -> List<Text> {
  List.filled_by(@bodies.size, i => page(@chord, i + 1, @bodies.size, @bodies[i], paper))
}

fn ends_and_gauges(arms: [Strip]) -> Html {
  var art = placed(End.left.panel(), point(left, top), 0.0)
  art.add(placed(End.right.panel(), point(left, top + 104.0), 0.0))
  for row, gauge in gauges(arms) {
    art.add(svg.moved(gauge.draw(), point(181.0, top + 25.0 * F64(row))))
  }

  art
}

fn side_by_side(arms: [Strip]) -> Html {
  var art: Html = ""
  for column, strip in arms { art.add(sideways(strip.piece(), left + 24.0 * F64(column))) }
  art
}

// Draws a piece so that what's level on the sheet runs down the page.
fn sideways(piece: Piece, x: F64) -> Html { placed(piece, point(x, top), 90.0 - piece.slant) }

// Draws a piece enlarged and turned clockwise, with the top left of its bounds at `corner`.
fn placed(piece: Piece, corner: Point, degrees: F64) -> Html {
  (low, _) = bounds(piece.outline.map(p => p.rotate(heading(degrees)) * scale))
  turn = "rotate({svg.number(degrees)}) scale({svg.number(scale)})"
  place = "translate({svg.coordinates([corner - low])}) {turn}"
  "<g id='{piece.name}' transform='{place}'>\n{piece.draw(angle_size: smallest_type / scale)}</g>\n"
}
