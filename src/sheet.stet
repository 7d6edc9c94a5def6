// Lays the pieces out on one sheet of A4.
import markup
import ./chord { Chord }
import ./diagram { diagram }
import ./instructions
import ./legend { legend }
import ./model { Model }
import ./piece { Piece }
import ./plane { Point, point, rectangle }
import ./svg { caption }
import ./title { program_title, title_for }
import ./wall { Initials }

const width = 210.0
const height = 297.0

pub fn sheet(model: Model) -> Text {
  var body = svg.filled(rectangle(0.0, 0.0, width, height), :white)
  body.add(level(model.wall, point(10.0, 28.0)))
  body.add(level(model.marimba, point(11.0, 119.0)))
  body.add(level(model.left_end, point(128.0, 180.0)))
  body.add(level(model.right_end, point(128.0, 231.0)))
  for row, strip in model.strips {
    body.add(level(strip.piece(), point(9.0, 180.0 + 8.6 * F64(row))))
  }

  body.add(svg.moved(header(model.chord, model.initials), point(10.0, 13.5)))
  body.add(svg.moved(diagram(model.strips), point(21.0, 254.5)))
  body.add(svg.moved(legend(), point(128.0, 284.0)))
  svg.document(title_for(model.chord), width, height, body)
}

fn level(piece: Piece, corner: Point) -> Html { piece.placed(corner, -piece.slant) }

// Draws the title, the chord's name and the instructions from the origin, 190 mm wide.
fn header(chord: Chord, initials: Initials?) -> Html {
  var art = caption(program_title, point(0.0, 0.0), 5.5)
  art.add(caption(chord.name, point(190.0, 0.0), name_size(chord.name), :pink, anchor: "end"))
  for row, line in instructions.for_sheet(initials) {
    art.add(caption(line, point(0.0, 4.8 + 3.4 * F64(row)), 2.7))
  }

  art
}

// A long name is set smaller, to keep it off the title.
fn name_size(name: Str) -> F64 { min(5.5, 130.0 / F64(name.char_count())) }
