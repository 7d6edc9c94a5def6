// Lays the pieces out on one sheet of A4.
import markup
import ./guide
import ./model { Model }
import ./piece { Piece }
import ./plane { Point, point, rectangle }
import ./svg

const width = 210.0
const height = 297.0

pub fn sheet(model: Model) -> Text {
  var body = svg.filled(rectangle(0.0, 0.0, width, height), :white)
  body.add(level(model.wall, point(10.0, 28.0)))
  body.add(level(model.marimba, point(11.0, 119.0)))
  body.add(level(model.left_end, point(128.0, 180.0)))
  body.add(level(model.right_end, point(128.0, 231.0)))
  for row, strip in model.strips {
    body.add(level(strip.piece(), point(9.0, 180.0 + 8.6 * F64(row))))
  }

  body.add(svg.moved(guide.heading(model.chord, model.initials), point(10.0, 13.5)))
  body.add(svg.moved(guide.diagram(model.strips), point(21.0, 254.5)))
  body.add(svg.moved(guide.legend(), point(128.0, 284.0)))
  svg.document("{guide.title}: {model.chord.name}", width, height, body)
}

fn level(piece: Piece, corner: Point) -> Html { piece.placed(corner, -piece.slant) }
