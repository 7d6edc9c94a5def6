// Lays the pieces out on one sheet of A4.
import markup
import ./chord { Chord }
import ./ends { End }
import ./marimba { marimba }
import ./piece { Piece }
import ./plane { Point, bounds, point, rectangle }
import ./svg
import ./wall { wall }
import ./weave

const title = "The Players Who Stayed Late"
const width = 210
const height = 297

pub fn sheet(chord: Chord) -> Text {
  woven = weave.for_chord(chord)
  var body = svg.filled(rectangle(0.0, 0.0, F64(width), F64(height)), :white)
  body.add(placed(wall(woven.players), point(10.0, 28.0)))
  body.add(placed(marimba(woven.keyboard), point(11.0, 119.0)))
  body.add(placed(End.left.panel(), point(128.0, 180.0)))
  body.add(placed(End.right.panel(), point(128.0, 231.0)))
  svg.document("{title}: {chord.name}", width, height, body)
}

// Draws a piece with the top left of its bounds at `corner`.
fn placed(piece: Piece, corner: Point) -> Html {
  (low, _) = bounds(piece.outline)
  place = "translate({svg.coordinates([corner - low])})"
  "<g id='{piece.name}' transform='{place}'>\n{piece.draw()}</g>\n"
}
