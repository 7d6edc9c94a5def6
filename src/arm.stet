// The shape of one arm, both folded and flat. Lengths here are whole microns.
//
// An arm is creased at its shoulder, elbow, wrist and mallet, and every crease is level and
// parallel to the wall. So folding never moves a point of the strip sideways, and the only lengths
// to get right are those between the creases.

pub const mm = 1000

pub type Microns = Int where -1_000_000 <= it <= 1_000_000

// No three distances between points in that range add up to more than this.
const longest = 9_000_000

// A cut across the folded arm at one depth. `left` and `right` are the x of its edges.
pub data Section { left: Microns, right: Microns, depth: Microns, height: Microns }

pub fn Section.middle(self) -> Int { (@left + @right) / 2 }

// The flat piece between two creases. `length` is how far apart they're drawn on the sheet.
pub type Panel { pub readonly near: Section, pub readonly far: Section, pub readonly length: Int }
  claim @near.depth < @far.depth
  // The paper is as long as the gap that it has to span, to within a micron.
  claim @length > 0 and is_root(@length, @far.depth - @near.depth, @far.height - @near.height)

spec fn is_root(length: Int, run: Int, rise: Int) -> Bool {
  length * length <= run * run + rise * rise < (length + 1) * (length + 1)
}

// The panels are the upper arm, the forearm and the mallet's stick.
pub type Arm { pub readonly panels: [Panel; 3] }
  claim @panels[0].far == @panels[1].near and @panels[1].far == @panels[2].near
  // Laid flat, the elbow and the wrist run from edge to edge of a straight strip. That's the strip
  // that's cut, since its outline has corners only at the shoulder and the mallet.
  claim is_on_strip(self, @panels[0].far, @panels[0].length)
  claim is_on_strip(self, @panels[1].far, @panels[0].length + @panels[1].length)

spec fn is_on_strip(arm: Arm, section: Section, along: Int) -> Bool {
  length = arm.panels[0].length + arm.panels[1].length + arm.panels[2].length
  is_between(section.left, arm.shoulder().left, arm.mallet().left, along, length)
    and is_between(section.right, arm.shoulder().right, arm.mallet().right, along, length)
}

// Whether `value` is `part / whole` of the way from `from` to `to`, to within a micron.
spec fn is_between(value: Int, from: Int, to: Int, part: Int, whole: Int) -> Bool {
  (value - from) * whole <= (to - from) * part < (value - from + 1) * whole
}

// A mallet's stick meets its round head at a crease that's this far behind the head's center.
pub const head_offset = 1900

pub fn Arm.shoulder(self) -> Section { @panels[0].near }
pub fn Arm.mallet(self) -> Section { @panels[2].far }
pub fn Arm.length(self) -> Int { @panels.sum(panel => panel.length) }

// Where a crease is, seen from the side.
pub data Joint { depth: Microns, height: Microns }

fn Section.joint(self) -> Joint { Joint { depth: @depth, height: @height } }

pub fn Arm.new(shoulder: Section, elbow: Joint, wrist: Joint, mallet: Section) -> Arm {
  require shoulder.depth < elbow.depth < wrist.depth < mallet.depth
  claim result.shoulder() == shoulder and result.mallet() == mallet

  upper = distance(shoulder.joint(), elbow)
  fore = distance(elbow, wrist)
  stick = distance(wrist, mallet.joint())
  at_elbow = section_at_joint(shoulder, mallet, elbow, upper, upper + fore + stick)
  at_wrist = section_at_joint(shoulder, mallet, wrist, upper + fore, upper + fore + stick)
  Arm {
    panels: [
      Panel { near: shoulder, far: at_elbow, length: upper },
      Panel { near: at_elbow, far: at_wrist, length: fore },
      Panel { near: at_wrist, far: mallet, length: stick },
    ],
  }
}

fn distance(a: Joint, b: Joint) -> Int {
  claim is_root(result, b.depth - a.depth, b.height - a.height) and result >= 0

  run = b.depth - a.depth
  rise = b.height - a.height
  (run * run + rise * rise).isqrt()
}

// Gives a joint the x at which the flat strip has straight edges, which are easy to cut.
fn section_at_joint(
  shoulder: Section,
  mallet: Section,
  joint: Joint,
  along: Int,
  length: Int,
) -> Section {
  Section {
    left: between(shoulder.left, mallet.left, along, length),
    right: between(shoulder.right, mallet.right, along, length),
    depth: joint.depth,
    height: joint.height,
  }
}

// Returns the value that's `part / whole` of the way from `from` to `to`.
fn between(from: Microns, to: Microns, part: Int, whole: Int) -> Microns {
  require 0 <= part <= whole and 0 < whole <= longest
  claim never panics
  claim is_between(result, from, to, part, whole)

  from + ((to - from) * part).floor_div(whole)
}

// Whether the section is on the flat paper between the panel's two creases.
spec fn is_on_panel(panel: Panel, section: Section) -> Bool {
  (near, far) = (panel.near, panel.far)
  (part, whole) = (section.depth - near.depth, far.depth - near.depth)
  is_between(section.left, near.left, far.left, part, whole)
    and is_between(section.right, near.right, far.right, part, whole)
    and is_between(section.height, near.height, far.height, part, whole)
}

pub fn Panel.at(self, depth: Microns) -> Section {
  require @near.depth <= depth <= @far.depth
  claim never panics
  claim result.depth == depth and is_on_panel(self, result)
  claim if depth == @near.depth { result == @near }
  claim if depth == @far.depth { result == @far }

  part = depth - @near.depth
  whole = @far.depth - @near.depth
  Section {
    left: between(@near.left, @far.left, part, whole),
    right: between(@near.right, @far.right, part, whole),
    depth,
    height: between(@near.height, @far.height, part, whole),
  }
}

pub fn Arm.at(self, depth: Microns) -> Section {
  require @shoulder().depth <= depth <= @mallet().depth

  panel =
    @panels.first_where(panel => depth <= panel.far.depth) else panic("the last panel reaches it")
  panel.at(depth)
}

// Returns how steeply the panel falls toward the audience, in degrees.
pub fn Panel.descent(self) -> F64 {
  F64(@near.height - @far.height).atan2(F64(@far.depth - @near.depth)).to_degrees()
}

// Paper has a thickness, and nobody folds exactly, so arms keep one of these gaps between them.
const side_gap = 1000
const height_gap = 2000

pub spec fn are_apart(a: Section, b: Section) -> Bool {
  a.right + 1000 <= b.left or b.right + 1000 <= a.left or (a.height - b.height).abs() >= 2000
}

// Whether two panels are apart at every depth that they both reach.
pub spec fn stay_apart(a: Panel, b: Panel) -> Bool {
  every depth in max(a.near.depth, b.near.depth)..=min(a.far.depth, b.far.depth) {
    are_apart(a.at(depth), b.at(depth))
  }
}

pub spec fn never_touch(a: Arm, b: Arm) -> Bool {
  every p in a.panels {
    every q in b.panels { stay_apart(p, q) }
  }
}

// This may refuse two arms that only just keep their gap.
pub fn are_clear(a: Arm, b: Arm) -> Bool {
  claim if result { never_touch(a, b) }

  a.panels.all(p => b.panels.all(q => p.is_clear_of(q)))
}

fn Panel.is_clear_of(self, other: Panel) -> Bool {
  claim if result { stay_apart(self, other) }

  from = max(@near.depth, other.near.depth)
  to = min(@far.depth, other.far.depth)
  from > to or are_clear_between(self, other, from, to)
}

const finest_slice = 400

// Halves the range of depths until the boxes around the two panels are apart in every part of it.
fn are_clear_between(a: Panel, b: Panel, from: Microns, to: Microns) -> Bool {
  require a.near.depth <= from <= to <= a.far.depth
  require b.near.depth <= from and to <= b.far.depth
  claim if result {
    every depth in from..=to { are_apart(a.at(depth), b.at(depth)) }
  }

  if a.bounds(from, to).is_apart_from(b.bounds(from, to)) { return true }
  if to - from <= finest_slice { return false }
  middle = from + (to - from) / 2
  are_clear_between(a, b, from, middle) and are_clear_between(a, b, middle, to)
}

data Bounds { left: Microns, right: Microns, low: Microns, high: Microns }

fn Bounds.is_apart_from(self, other: Bounds) -> Bool {
  @right + side_gap <= other.left
    or other.right + side_gap <= @left
    or @high + height_gap <= other.low
    or other.high + height_gap <= @low
}

spec fn holds(bounds: Bounds, section: Section) -> Bool {
  bounds.left <= section.left
    and section.right <= bounds.right
    and bounds.low <= section.height <= bounds.high
}

// Returns the box around the part of the panel between two depths.
fn Panel.bounds(self, from: Microns, to: Microns) -> Bounds {
  require @near.depth <= from <= to <= @far.depth
  claim every depth in from..=to { holds(result, @at(depth)) } by {
    runs_straight(self, from, depth)
    runs_straight(self, depth, to)
  }

  a = @at(from)
  b = @at(to)
  Bounds {
    left: min(a.left, b.left),
    right: max(a.right, b.right),
    low: min(a.height, b.height),
    high: max(a.height, b.height),
  }
}

// Whether going from `a` to `b` is a step in the direction from `start` to `end`.
spec fn heads_from(start: Int, end: Int, a: Int, b: Int) -> Bool {
  if start <= end { a <= b } else { a >= b }
}

// A panel's edges and height never turn back.
proof fn runs_straight(panel: Panel, from: Microns, to: Microns) {
  require panel.near.depth <= from <= to <= panel.far.depth
  claim heads_from(panel.near.left, panel.far.left, panel.at(from).left, panel.at(to).left)
  claim heads_from(panel.near.right, panel.far.right, panel.at(from).right, panel.at(to).right)
  claim heads_from(panel.near.height, panel.far.height, panel.at(from).height, panel.at(to).height)

  start = panel.near.depth
  whole = panel.far.depth - start
  between_keeps_order(panel.near.left, panel.far.left, from - start, to - start, whole)
  between_keeps_order(panel.near.right, panel.far.right, from - start, to - start, whole)
  between_keeps_order(panel.near.height, panel.far.height, from - start, to - start, whole)
}

proof fn between_keeps_order(from: Microns, to: Microns, less: Int, more: Int, whole: Int) {
  require 0 <= less <= more <= whole and 0 < whole <= longest
  claim heads_from(from, to, between(from, to, less, whole), between(from, to, more, whole))
}
