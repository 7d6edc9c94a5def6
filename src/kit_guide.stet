// The page of a kit that has nothing to cut out, and tells the reader how to build the model.
import markup
import ./guide
import ./measures { kit_scale, torch_distance, torch_height }
import ./model { Model }
import ./page { left, smallest_type, top }
import ./plane { point }
import ./svg { caption }
import ./wall { Initials }

const torch_behind = kit_scale * torch_distance / 10
const torch_up = kit_scale * torch_height / 10

// Each instruction is a list of its lines.
fn instructions(initials: Initials?) -> List<List<Text>> {
  var cutting: List<Text> = [
    "Cut along the solid black lines, and cut the four white players out of the wall.",
  ]
  if initials is not none {
    cutting.push("Cut the two large white letters out of the wall too. They are between the heads.")
  }

  [
    ["Print on thin card, at actual size. Check that each page's bar is 50 mm long."],
    cutting,
    [
      "Glue the back of each tab to the gray place with the same label. Begin with the",
      "seams, while the parts are flat. Their tabs are the patterned edges marked W",
      "and K. Lay each so that it just hides the gray, and the pattern runs on.",
    ],
    ["Score and fold every dashed line. Glue Q, R, Y and Z, and then P and X."],
    [
      "Where an arm has an angle printed by a fold, take the yellow gauge with that",
      "angle. Hold it square to the crease, with its pink corner inside the fold. Look",
      "along the crease, and bend the arm until it lines up with both sides of the corner.",
    ],
    [
      "Take the arms in the order of the threading steps. Glue an arm's shoulder, pass",
      "it over and under the arms that its step names, and glue its mallet to its note.",
      "An earlier arm may be above a mallet's place even if the step doesn't name it.",
      "If so, slide the mallet under it. Finish each arm before you begin the next.",
    ],
    [
      "In a dark room, hold a small light {torch_up} cm up, {torch_behind} cm behind the wall's middle.",
    ],
  ]
}

const line_height = 5.6

// The diagram's smallest lettering is 2.5 mm on the sheet.
const diagram_scale = smallest_type / 2.5

pub fn kit_guide(model: Model, steps: [Text]) -> Html {
  var art = svg.moved(numbered_instructions(model.initials), point(left, top + 6.0))

  // The legend grows as much as the pieces do, so that its dashes match theirs.
  art.add(svg.enlarged(guide.legend(), point(left, 127.0), F64(kit_scale)))
  art.add(svg.enlarged(guide.diagram(model.strips), point(left + 19.0, 148.0), diagram_scale))
  art.add(svg.moved(step_list(steps), point(left, 222.0)))
  art
}

fn numbered_instructions(initials: Initials?) -> Html {
  var art: Html = "", y = 0.0
  for i, lines in instructions(initials) {
    art.add(caption("{i + 1}.", point(0.0, y), smallest_type))
    for line in lines {
      art.add(caption(line, point(6.0, y), smallest_type))
      y += line_height
    }

    y += 1.2
  }

  art
}

fn step_list(steps: [Text]) -> Html {
  var art = caption("Threading steps", point(0.0, 0.0), 5.5)
  for row, step in steps {
    art.add(caption(step, point(0.0, 7.0 + line_height * F64(row)), smallest_type))
  }

  art
}
