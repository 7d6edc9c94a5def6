// The rules for how a weave's arms cross: each goes over one arm and under another, and every
// crossing can be seen from above.
import ./arm { Arm, Panel, Section, are_clear, mm }
import ./crossing { crossing_of }

// Whether each arm goes over one arm, and under a different one.
pub spec fn are_woven(arms: [Arm]) -> Bool {
  every i in 0..arms.size { is_threaded(arms, i) }
}

spec fn is_threaded(arms: [Arm], i: Int) -> Bool {
  any low in 0..arms.size {
    any high in 0..arms.size {
      low != i
        and high != i
        and low != high
        and is_over(arms[i], arms[low])
        and is_over(arms[high], arms[i])
    }
  }
}

spec fn is_over(a: Arm, b: Arm) -> Bool {
  any p in a.panels {
    any q in b.panels { covers(p, q) }
  }
}

// Whether `a` hides the middle of `b` somewhere, seen from above. Grazing its edge isn't enough.
spec fn covers(a: Panel, b: Panel) -> Bool {
  any depth in max(a.near.depth, b.near.depth)..=min(a.far.depth, b.far.depth) {
    is_on_top(a.at(depth), b.at(depth))
  }
}

spec fn is_on_top(a: Section, b: Section) -> Bool {
  a.left < b.middle() < a.right and a.height >= b.height
}

// The search in tangle.stet would be content with an arm that goes over and under the same one, and
// crosses no other. This check isn't.
pub fn all_weave(arms: [Arm]) -> Bool {
  claim if result { are_woven(arms) }

  for i in 0..arms.size {
    if not weaves(arms, i) { return false }
  }

  true
}

fn weaves(arms: [Arm], i: Int) -> Bool {
  require 0 <= i < arms.size
  claim if result { is_threaded(arms, i) }

  for low in 0..arms.size {
    if low == i or not meeting(arms[i], arms[low]).goes_over { continue }
    for high in 0..arms.size {
      if high != i and high != low and meeting(arms[high], arms[i]).goes_over { return true }
    }
  }

  false
}

// How one arm passes another. Two arms that cross twice can go both over and under.
pub data Meeting { is_clear: Bool = true, goes_over: Bool = false, goes_under: Bool = false }

// An arm that ends just where it meets another hasn't passed it. Both have to go on this far for
// the crossing to count as an over and an under. One that falls short still has to be threaded, so
// `all_crossings_show` and the threading steps don't leave it out.
const overrun = mm

pub fn meeting(a: Arm, b: Arm) -> Meeting {
  claim if result.goes_over { is_over(a, b) }
  claim if result.goes_under { is_over(b, a) }

  var found = Meeting { is_clear: are_clear(a, b) }
  deepest = min(a.mallet().depth, b.mallet().depth) - overrun
  for p in a.panels {
    for q in b.panels {
      is_higher = passes_over(p, q, deepest) else continue
      if is_higher { found.goes_over = true } else { found.goes_under = true }
    }
  }

  found
}

// Whether `a` is the higher where two panels' middle lines cross, or none if they don't cross by
// the depth `deepest`.
fn passes_over(a: Panel, b: Panel, deepest: Int) -> Bool? {
  claim if result == true { covers(a, b) }
  claim if result == false { covers(b, a) }

  found = try crossing_of(a, b)
  if found.depth() > deepest { return none }
  if not found.upper.left < found.lower.middle() < found.upper.right {
    panic("the middle lines meet there to a few microns, and an arm is far wider")
  }

  found.first_is_upper
}

// Whether every crossing can be seen from above. The sheet's diagram is that view, and it's all
// that tells the reader how to thread the arms.
pub fn all_crossings_show(arms: [Arm]) -> Bool {
  panels = arms.flat_map(arm => copy arm.panels[..])
  for a in panels {
    for b in panels {
      found = crossing_of(a, b) else continue
      if panels.any(other => hides_middle(other, found.upper)) { return false }
    }
  }

  true
}

// The diagram has room for an arm's edge, and some color beside it, in this much of the model.
const sight_gap = mm

fn hides_middle(panel: Panel, below: Section) -> Bool {
  if not panel.near.depth <= below.depth <= panel.far.depth { return false }
  above = panel.at(below.depth)
  above.height > below.height and above.left - sight_gap < below.middle() < above.right + sight_gap
}
