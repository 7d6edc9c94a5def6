// Compares the sheet's "From above" diagram with the folded model, seen from above.
import vectors { vec2, vec3 }
import ./crossings { crossings }
import ./paper { Cutout }
import ./picture { Group }
import ./rays { Obstacles, agrees }
import ./shapes { Flat, middle }

// Each arm has its own color. All the way along it, the diagram has the color of whichever arm is
// highest there.
pub fn shows_the_weave(sheet: [Group], arms: [Cutout]) -> Bool {
  diagram = read_diagram(sheet, arms) else return false
  obstacles = Obstacles(arms)
  Set.of(arms.map(arm => copy arm.tabs[0].ink)).size == arms.size
    and arms.flat_map(along).all(p => {
      agrees(diagram.color_at(p), p, 0.4, spot => color_from_above(obstacles, spot))
    })
}

// Wherever two arms cross, the diagram has the color of the higher of those two, so that a person
// can tell how to thread them.
pub fn shows_every_crossing(sheet: [Group], arms: [Cutout]) -> Bool {
  diagram = read_diagram(sheet, arms) else return false
  arms.all(arm => crossings(arm, arms).filter(found => found.is_over).all(found => {
    [-0.4, 0.0, 0.4].all(aside => {
      p = vec2(found.at.x + aside, -found.at.z)
      diagram.color_at(p) == arm.tabs[0].ink
    })
  }))
}

// `origin` is where the model's origin is drawn.
data Diagram { drawing: Group, origin: Flat, scale: F64 }

// Returns the color that's shown for this x and depth of the model.
fn Diagram.color_at(self, p: Flat) -> Text {
  @drawing.seen_at(@origin + p * @scale)?.ink() else "none"
}

// Finds the diagram and lines it up with the model, if each arm's number is just behind its
// shoulder. The widest shape is the wall.
fn read_diagram(sheet: [Group], arms: [Cutout]) -> Diagram? {
  drawing = try sheet.first_where(group => group.prose().starts_with("From above"))
  wall = try drawing.marks.max_by(mark => mark.box.1.x - mark.box.0.x)
  var numbers = List<Flat>()
  for arm in arms {
    numbers.push(
      (try drawing.marks.first_where(mark => mark.words() == arm.tabs[0].label)).points[0]
    )
  }

  shoulders = arms.map(arm => joints(arm)[0].x)
  last = arms.size - 1
  scale = (numbers[last].x - numbers[0].x) / (shoulders[last] - shoulders[0])
  origin = vec2(numbers[0].x - scale * shoulders[0], wall.box.1.y)
  for i, at in numbers {
    if (at.x - origin.x - scale * shoulders[i]).abs() > 0.1 or not 0.0 < origin.y - at.y < 5.0 {
      return none
    }
  }

  if scale > 0.5 { Diagram { drawing, origin, scale } } else { none }
}

// Returns the x and the depth of the middle of each crease, and then of the mallet's head.
fn joints(arm: Cutout) -> List<Flat> {
  var middles = arm.creases.map(crease => crease.from.mix(crease.to, 0.5))
  middles.push(middle(arm.tabs[1].corners))
  middles.map(p => vec2(arm.position(p).x, -arm.position(p).z))
}

// Returns a point about every millimeter along the arm's middle line.
fn along(arm: Cutout) -> List<Flat> {
  ends = joints(arm)
  var points = List<Flat>()
  for i in 1..ends.size {
    count = (ends[i] - ends[i - 1]).length().ceil().to_int() else panic("the length is finite")
    for step in 1..=count {
      points.push(ends[i - 1].mix(ends[i], F64(step) / F64(count)))
    }
  }

  points
}

fn color_from_above(arms: Obstacles, p: Flat) -> Text {
  top = arms.first_hit(vec3(p.x, -1000.0, -p.y), vec3(p.x, 1000.0, -p.y)) else return "none"
  top.tabs[0].ink
}
