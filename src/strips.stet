// The arms as pieces. A strip's x is the model's, and its y runs from the shoulder's crease along
// the arm. Its outline and its creases come straight from the Arm that was checked.
import ./arm { Arm, Section, head_offset, mm }
import ./piece { Direction, Fold, Paint, Patch, Piece, flap, paint }
import ./plane { Point, Polygon, center, diamond, heading, point }
import ./svg { Ink }

// `number` counts from 1 at the audience's left, and `note` names the key.
pub data Strip { arm: Arm, number: Int, note: Text, ink: Ink }

pub fn millimeters(microns: Int) -> F64 { F64(microns) / F64(mm) }

const shoulder_tab_height = 4.5

// These two return a tab or its place, with its fold at this y.
fn Strip.shoulder_patch(self, y: F64) -> Patch {
  (left, right) = edges(@arm.shoulder(), y)
  Patch {
    label: "{@number}",
    shape: flap(left, right, point(0.0, -shoulder_tab_height)),
    ink: @ink,
  }
}

fn Strip.mallet_patch(self, y: F64) -> Patch {
  (left, right) = edges(@arm.mallet(), y)
  Patch { label: @note, shape: mallet_head(left, right), ink: @ink }
}

pub fn Strip.wall_place(self) -> Patch { @shoulder_patch(-millimeters(@arm.shoulder().height)) }
pub fn Strip.key_place(self) -> Patch { @mallet_patch(millimeters(@arm.mallet().depth)) }

fn edges(section: Section, y: F64) -> (Point, Point) {
  (point(millimeters(section.left), y), point(millimeters(section.right), y))
}

// Returns the round head, from one end of its crease to the other.
fn mallet_head(left: Point, right: Point) -> Polygon {
  middle = left.mix(right, 0.5) + point(0.0, millimeters(head_offset))
  radius = left - middle
  sweep = 180.0 + 2.0 * radius.y.abs().atan2(radius.x.abs()).to_degrees()
  List.filled_by(17, i => middle + radius.rotate(heading(-sweep * F64(i) / 16.0)))
}

// Returns the y of each crease, from the shoulder to the mallet.
pub fn Strip.crease_ys(self) -> [F64; 4] {
  [upper, fore, _] = @arm.panels
  [
    0.0,
    millimeters(upper.length),
    millimeters(upper.length + fore.length),
    millimeters(@arm.length()),
  ]
}

pub fn Strip.piece(self) -> Piece {
  ys = @crease_ys()
  tab = @shoulder_patch(0.0)
  head = @mallet_patch(ys[3])

  // The wall is as steep as can be, and the key is level.
  [upper, fore, stick] = @arm.panels
  descents = [90.0, upper.descent(), fore.descent(), stick.descent(), 0.0]
  var folds = List<Fold>()
  for i, section in [upper.near, fore.near, stick.near, stick.far] {
    (from, to) = edges(section, ys[i])
    turn = descents[i + 1] - descents[i]
    direction: Direction = if turn > 0.0 { :mountain } else { :valley }

    // The two outer folds find their own angles when they're glued.
    note_at = if i is 1 | 2 { @on_strip(0.5, ys[i] - 4.5) } else { none }
    folds.push(Fold { from, to, direction, degrees: turn.abs(), note_at })
  }

  Piece {
    name: "arm-{@number}",
    outline: tab.shape + head.shape.reversed(),
    folds,
    tabs: [tab, head],
    artwork: @artwork(),
    slant: slant(center(tab.shape), center(head.shape)),
  }
}

fn slant(from: Point, to: Point) -> F64 { (to.y - from.y).atan2(to.x - from.x).to_degrees() }

// Returns the point at `y` that's the fraction `across` of the way from the left edge to the right.
fn Strip.on_strip(self, across: F64, y: F64) -> Point {
  length = millimeters(@arm.length())
  (near_left, near_right) = edges(@arm.shoulder(), 0.0)
  (far_left, far_right) = edges(@arm.mallet(), length)
  near_left.mix(near_right, across).mix(far_left.mix(far_right, across), y / length)
}

fn Strip.stripe(self, left: F64, right: F64, from: F64, to: F64) -> Polygon {
  [@on_strip(left, from), @on_strip(right, from), @on_strip(right, to), @on_strip(left, to)]
}

// Draws a sleeve with a row of diamonds and a cuff, and then a hand around the mallet's stick.
// Nothing dark touches a crease, so that its dashes can be read.
fn Strip.artwork(self) -> List<Paint> {
  [_, elbow, wrist, end] = @crease_ys()
  var art: List<Paint> = [paint(@stripe(0.0, 1.0, 0.0, end), @ink)]
  for (from, to) in [(1.0, elbow - 8.0), (elbow + 1.0, wrist - 8.0)] {
    count = ((to - from) / 3.5).floor().to_int() else panic("the length is finite")
    for i in 0..count {
      middle = point(0.5, from + 3.5 * (F64(i) + 0.5))
      art.push(paint(diamond(middle, 0.3, 1.75).map(p => @on_strip(p.x, p.y)), :cream))
    }
  }

  art.push(paint(@stripe(0.0, 1.0, wrist - 1.0, wrist + 1.0), :white))
  art.push(paint(@stripe(0.32, 0.68, wrist + 2.0, end - 0.6), :wood))
  fist = [(0.0, 0.0), (1.0, 0.0), (1.0, 3.4), (0.75, 4.8), (0.25, 4.8), (0.0, 3.4)]
  art.push(paint(fist.map(((across, y)) => @on_strip(across, wrist + 1.0 + y)), :skin))
  art
}
