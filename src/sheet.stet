// Lays the pieces out on one sheet of A4.
import markup
import ./chord { Chord }
import ./ends { End }
import ./guide
import ./marimba { marimba }
import ./piece { Piece }
import ./plane { Point, bounds, heading, point, rectangle }
import ./strips { strips }
import ./svg
import ./wall { Initials, wall }
import ./weave

const width = 210.0
const height = 297.0

pub fn sheet(chord: Chord, initials: Initials? = none) -> Text {
  woven = weave.for_chord(chord)
  arms = strips(woven, chord)
  var body = svg.filled(rectangle(0.0, 0.0, width, height), :white)
  body.add(placed(wall(woven.players, arms, initials), point(10.0, 28.0)))
  body.add(placed(marimba(woven.keyboard, arms), point(11.0, 119.0)))
  body.add(placed(End.left.panel(), point(128.0, 180.0)))
  body.add(placed(End.right.panel(), point(128.0, 231.0)))
  for row, strip in arms {
    body.add(placed(strip.piece(), point(9.0, 180.0 + 8.6 * F64(row))))
  }

  body.add(svg.moved(guide.heading(chord, initials), point(10.0, 13.5)))
  body.add(svg.moved(guide.diagram(arms), point(21.0, 254.5)))
  body.add(svg.moved(guide.legend(), point(128.0, 284.0)))
  svg.document("{guide.title}: {chord.name}", width, height, body)
}

// Draws a piece with the top left of its bounds at `corner`.
fn placed(piece: Piece, corner: Point) -> Html {
  (low, _) = bounds(piece.outline.map(p => p.rotate(heading(-piece.slant))))
  place = "translate({svg.coordinates([corner - low])}) rotate({svg.number(-piece.slant)})"
  "<g id='{piece.name}' transform='{place}'>\n{piece.draw()}</g>\n"
}
