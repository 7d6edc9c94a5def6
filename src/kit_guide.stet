// The guide is a kit's first page. It has nothing to cut out, and tells the reader how to build the
// model.
import markup
import ./diagram { caption_size, diagram }
import ./instructions
import ./legend { legend }
import ./measures { kit_scale }
import ./model { Model }
import ./page { left, smallest_type, top }
import ./plane { point }
import ./svg { caption }
import ./wall { Initials }

const line_height = 5.6

// The diagram grows until its smallest lettering is as large as a kit's has to be.
const diagram_scale = smallest_type / caption_size

pub fn kit_guide(model: Model, steps: [Text]) -> Html {
  var art = svg.moved(numbered_instructions(model.initials), point(left, top + 6.0))

  // The legend grows as much as the pieces do, so that its dashes match theirs.
  art.add(svg.enlarged(legend(), point(left, 127.0), F64(kit_scale)))
  art.add(svg.enlarged(diagram(model.strips), point(left + 19.0, 148.0), diagram_scale))
  art.add(svg.moved(step_list(steps), point(left, 222.0)))
  art
}

fn numbered_instructions(initials: Initials?) -> Html {
  var art: Html = "", y = 0.0
  for i, lines in instructions.for_kit(initials) {
    art.add(caption("{i + 1}.", point(0.0, y), smallest_type))
    for line in lines {
      art.add(caption(line, point(6.0, y), smallest_type))
      y += line_height
    }

    y += 1.2
  }

  art
}

fn step_list(steps: [Text]) -> Html {
  var art = caption("Threading steps", point(0.0, 0.0), 5.5)
  for row, step in steps {
    art.add(caption(step, point(0.0, 7.0 + line_height * F64(row)), smallest_type))
  }

  art
}
