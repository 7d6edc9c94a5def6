// The two end panels. They're the marimba's sides, and they run back to hold the wall upright.
import ./measures { marimba_back, marimba_front, marimba_height, marimba_width }
import ./patterns { Band }
import ./piece { Fold, Paint, Patch, Piece, flap, paint }
import ./plane { Point, Polygon, diamond, point, points }

// `outward` is the direction in x that the printed side faces. The rest are its joints' labels.
pub table End | x: Int        | outward: F64 | wall: Str | top: Str | front: Str {
  left        | 0             | -1.0         | "P"       | "Q"      | "R"
  right       | marimba_width | 1.0          | "X"       | "Y"      | "Z"
}

const back = F64(marimba_back)
const front = F64(marimba_front)
const height = F64(marimba_height)
const brace_height = 48.0
const tab_width = 5.0

// The heights or depths between which each joint's fold runs.
const wall_fold = (brace_height - 1.0, 1.0)
const top_fold = (back + 1.0, front - 1.0)
const front_fold = (height - tab_width - 1.0, 1.0)

// Returns a point on the panel's piece.
fn End.at(self, depth: F64, up: F64) -> Point { point(-@outward * depth, -up) }

// Returns a flap on the wall or the marimba, with its fold along this end.
fn End.flap_between(self, from_y: F64, to_y: F64) -> Polygon {
  flap(point(F64(@x), from_y), point(F64(@x), to_y), point(@outward * tab_width, 0.0))
}

// Returns the place on the wall for this panel's tab.
pub fn End.wall_place(self) -> Patch {
  Patch { label: @wall, shape: @flap_between(-wall_fold.0, -wall_fold.1), ink: :turquoise }
}

// Returns the marimba's two tabs for this end, from back to front.
pub fn End.marimba_tabs(self) -> [Patch; 2] {
  floor = front + height
  [
    Patch { label: @top, shape: @flap_between(top_fold.0, top_fold.1), ink: :yellow },
    Patch {
      label: @front,
      shape: @flap_between(floor - front_fold.0, floor - front_fold.1),
      ink: :pink,
    },
  ]
}

pub fn End.panel(self) -> Piece {
  tab = flap(@at(0.0, wall_fold.0), @at(0.0, wall_fold.1), @at(-tab_width, 0.0))
  top = flap(@at(top_fold.0, height), @at(top_fold.1, height), @at(0.0, -tab_width))
  leg = flap(@at(front, front_fold.0), @at(front, front_fold.1), @at(-tab_width, 0.0))
  Piece {
    name: "{@name}-end",
    outline: @body() + tab,
    folds: [Fold { from: tab[0], to: tab[3], direction: :valley }],
    tabs: [Patch { label: @wall, shape: tab, ink: :turquoise }],
    places: [
      Patch { label: @top, shape: top, ink: :yellow },
      Patch { label: @front, shape: leg, ink: :pink },
    ],
    artwork: @artwork(),
  }
}

// Returns the outline without the tab.
pub fn End.body(self) -> Polygon {
  corners = points([
    (0.0, 0.0),
    (front, 0.0),
    (front, height),
    (back - 12.0, height),
    (4.0, brace_height),
    (0.0, brace_height),
  ])
  corners.map(p => @at(p.x, p.y))
}

fn End.artwork(self) -> List<Paint> {
  var art: List<Paint> = [paint(@body(), :turquoise)]
  near = @at(2.0, 0.0).x
  far = @at(front - tab_width - 2.0, 0.0).x
  art.append(Band { left: near, top: -17.0, right: far, bottom: -5.0, count: 5 }.diamonds([
    :pink,
    :yellow,
  ]))
  art.append(Band { left: near, top: 0.0, right: far, bottom: -3.0, count: 15 }.teeth([:indigo]))
  art.push(paint(diamond(@at(8.1, 28.0), 6.1, 6.0), :yellow))
  art.push(paint(diamond(@at(8.1, 28.0), 2.4, 2.4), :pink))
  art
}
