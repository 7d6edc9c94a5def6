// The shape of one arm, both folded and flat. Lengths here are whole microns.
//
// An arm has three creases, which are all level and parallel to the wall. So folding never moves a
// point of the strip sideways, and the only lengths to get right are those between the creases.
// There's just one elbow because that makes a triangle: once both ends are glued, the paper itself
// holds the arm where it was planned.

pub const mm = 1000

pub type Microns = Int where -1_000_000 <= it <= 1_000_000

// No two lengths between points in that range add up to more than this.
const longest = 6_000_000

// A cut across the folded arm at one depth. `left` and `right` are the x of its edges.
pub data Section { left: Microns, right: Microns, depth: Microns, height: Microns }

// `upper_length` and `fore_length` are the distances between the creases on the flat strip.
pub type Arm {
  pub readonly shoulder: Section,
  pub readonly elbow: Section,
  pub readonly mallet: Section,
  pub readonly upper_length: Int,
  pub readonly fore_length: Int,
}
  claim @shoulder.depth < @elbow.depth < @mallet.depth
  // The paper between two creases is as long as the gap that it has to span.
  claim spans(@upper_length, @shoulder, @elbow) and spans(@fore_length, @elbow, @mallet)

// Whether `length` is the distance between two creases, to within a micron.
spec fn spans(length: Int, a: Section, b: Section) -> Bool {
  squared =
    (b.depth - a.depth) * (b.depth - a.depth) + (b.height - a.height) * (b.height - a.height)
  length > 0 and length * length <= squared < (length + 1) * (length + 1)
}

// Where an elbow is, seen from the side.
pub data Elbow { depth: Microns, height: Microns }

pub fn Arm.new(shoulder: Section, elbow: Elbow, mallet: Section) -> Arm {
  require shoulder.depth < elbow.depth < mallet.depth
  claim result.shoulder == shoulder and result.mallet == mallet

  upper_length = distance(elbow.depth - shoulder.depth, elbow.height - shoulder.height)
  fore_length = distance(mallet.depth - elbow.depth, mallet.height - elbow.height)

  // This x gives the flat strip straight edges, which are easy to cut.
  length = upper_length + fore_length
  left = between(shoulder.left, mallet.left, upper_length, length)
  right = between(shoulder.right, mallet.right, upper_length, length)
  crease = Section { left, right, depth: elbow.depth, height: elbow.height }
  Arm { shoulder, elbow: crease, mallet, upper_length, fore_length }
}

fn distance(run: Int, rise: Int) -> Int { (run * run + rise * rise).isqrt() }

// Returns the value that's `part / whole` of the way from `from` to `to`.
fn between(from: Microns, to: Microns, part: Int, whole: Int) -> Microns {
  require 0 <= part <= whole and 0 < whole <= longest
  claim never panics
  claim (result - from) * whole <= (to - from) * part < (result - from + 1) * whole
  claim (if part == 0 { result == from }) and (if part == whole { result == to })

  from + ((to - from) * part).floor_div(whole)
}

// Returns the section at a depth between two creases.
fn section_between(near: Section, far: Section, depth: Microns) -> Section {
  require near.depth <= depth <= far.depth and near.depth < far.depth
  claim never panics

  part = depth - near.depth
  whole = far.depth - near.depth
  Section {
    left: between(near.left, far.left, part, whole),
    right: between(near.right, far.right, part, whole),
    depth,
    height: between(near.height, far.height, part, whole),
  }
}

pub fn Arm.at(self, depth: Microns) -> Section {
  require @shoulder.depth <= depth <= @mallet.depth
  claim every crease in [@shoulder, @elbow, @mallet] {
    if depth == crease.depth { result == crease }
  }

  if depth <= @elbow.depth {
    section_between(@shoulder, @elbow, depth)
  } else {
    section_between(@elbow, @mallet, depth)
  }
}

// Returns the angle of the fold at the elbow, in degrees. It's positive if the elbow points up.
pub fn Arm.bend(self) -> F64 { descent(@elbow, @mallet) - descent(@shoulder, @elbow) }

// Returns how steeply the arm falls between two creases, in degrees.
pub fn descent(near: Section, far: Section) -> F64 {
  F64(near.height - far.height).atan2(F64(far.depth - near.depth)).to_degrees()
}

// Paper has a thickness, and nobody folds exactly, so arms keep one of these gaps between them.
const side_gap = 1500
const height_gap = 2500

pub spec fn are_apart(a: Section, b: Section) -> Bool {
  a.right + 1500 <= b.left or b.right + 1500 <= a.left or (a.height - b.height).abs() >= 2500
}

// Whether two arms are apart at every depth that they both reach.
pub spec fn never_touch(a: Arm, b: Arm) -> Bool {
  every depth in max(a.shoulder.depth, b.shoulder.depth)..=min(a.mallet.depth, b.mallet.depth) {
    are_apart(a.at(depth), b.at(depth))
  }
}

// This may refuse two arms that only just keep their gap.
pub fn are_clear(a: Arm, b: Arm) -> Bool {
  claim if result { never_touch(a, b) }

  from = max(a.shoulder.depth, b.shoulder.depth)
  to = min(a.mallet.depth, b.mallet.depth)
  from > to or are_clear_between(a, b, from, to)
}

const finest_slice = 400

// Halves the range of depths until the boxes around the two arms are apart in every part of it.
fn are_clear_between(a: Arm, b: Arm, from: Microns, to: Microns) -> Bool {
  require a.shoulder.depth <= from <= to <= a.mallet.depth
  require b.shoulder.depth <= from and to <= b.mallet.depth
  claim if result {
    every depth in from..=to { are_apart(a.at(depth), b.at(depth)) }
  }

  if a.bounds(from, to).is_apart_from(b.bounds(from, to)) { return true }
  if to - from <= finest_slice { return false }
  middle = from + (to - from) / 2
  are_clear_between(a, b, from, middle) and are_clear_between(a, b, middle, to)
}

data Bounds { left: Microns, right: Microns, low: Microns, high: Microns }

spec fn holds(bounds: Bounds, section: Section) -> Bool {
  bounds.left <= section.left
    and section.right <= bounds.right
    and bounds.low <= section.height <= bounds.high
}

fn Bounds.around(a: Section, b: Section, c: Section) -> Bounds {
  Bounds {
    left: min(a.left, min(b.left, c.left)),
    right: max(a.right, max(b.right, c.right)),
    low: min(a.height, min(b.height, c.height)),
    high: max(a.height, max(b.height, c.height)),
  }
}

fn Bounds.is_apart_from(self, other: Bounds) -> Bool {
  @right + side_gap <= other.left
    or other.right + side_gap <= @left
    or @high + height_gap <= other.low
    or other.high + height_gap <= @low
}

// Returns the box around the part of the arm between two depths.
fn Arm.bounds(self, from: Microns, to: Microns) -> Bounds {
  require @shoulder.depth <= from <= to <= @mallet.depth
  claim every depth in from..=to { holds(result, @at(depth)) } by {
    arm_is_bounded(self, from, depth, to)
  }

  near = @at(from)
  Bounds.around(near, if from <= @elbow.depth <= to { @elbow } else { near }, @at(to))
}

spec fn is_within(a: Int, middle: Int, b: Int) -> Bool { a <= middle <= b or b <= middle <= a }

spec fn lies_between(a: Section, middle: Section, b: Section) -> Bool {
  is_within(a.left, middle.left, b.left)
    and is_within(a.right, middle.right, b.right)
    and is_within(a.height, middle.height, b.height)
}

// An arm can only turn back at its elbow.
proof fn arm_is_bounded(arm: Arm, from: Microns, depth: Microns, to: Microns) {
  require arm.shoulder.depth <= from <= depth <= to <= arm.mallet.depth
  claim if from <= arm.elbow.depth <= to {
    lies_between(arm.at(from), arm.at(depth), arm.elbow)
      or lies_between(arm.elbow, arm.at(depth), arm.at(to))
  } else {
    lies_between(arm.at(from), arm.at(depth), arm.at(to))
  }

  if depth <= arm.elbow.depth {
    panel_is_straight(arm.shoulder, arm.elbow, from, depth, min(to, arm.elbow.depth))
  } else {
    panel_is_straight(arm.elbow, arm.mallet, max(from, arm.elbow.depth), depth, to)
  }
}

proof fn panel_is_straight(
  near: Section,
  far: Section,
  from: Microns,
  depth: Microns,
  to: Microns,
) {
  require near.depth <= from <= depth <= to <= far.depth and near.depth < far.depth
  claim lies_between(
    section_between(near, far, from),
    section_between(near, far, depth),
    section_between(near, far, to),
  )

  start = near.depth
  whole = far.depth - start
  between_keeps_order(near.left, far.left, from - start, depth - start, whole)
  between_keeps_order(near.left, far.left, depth - start, to - start, whole)
  between_keeps_order(near.right, far.right, from - start, depth - start, whole)
  between_keeps_order(near.right, far.right, depth - start, to - start, whole)
  between_keeps_order(near.height, far.height, from - start, depth - start, whole)
  between_keeps_order(near.height, far.height, depth - start, to - start, whole)
}

proof fn between_keeps_order(from: Microns, to: Microns, less: Int, more: Int, whole: Int) {
  require 0 <= less <= more <= whole and 0 < whole <= longest
  claim if from <= to {
    between(from, to, less, whole) <= between(from, to, more, whole)
  } else {
    between(from, to, less, whole) >= between(from, to, more, whole)
  }
}
