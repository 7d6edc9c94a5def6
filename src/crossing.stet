// Finds where two arms cross, seen from above.
import ./arm { Panel, Section }

// The cuts across two panels, at the depth where their middle lines cross.
pub data PanelCrossing { upper: Section, lower: Section, first_is_upper: Bool }

pub fn PanelCrossing.depth(self) -> Int { @upper.depth }

// This finds a crossing however slight it is, right up to the panels' ends. It's inline because
// the search mostly asks about panels that don't cross, and those shouldn't pay for the rest.
pub inline fn crossing_of(first: Panel, second: Panel) -> PanelCrossing? {
  claim if result is some(found) {
    if found.first_is_upper {
      lies_over(found, first, second)
    } else {
      lies_over(found, second, first)
    }
  }

  depth = try crossing_depth(first, second)
  (a, b) = (first.at(depth), second.at(depth))
  if a.height > b.height {
    PanelCrossing { upper: a, lower: b, first_is_upper: true }
  } else {
    PanelCrossing { upper: b, lower: a, first_is_upper: false }
  }
}

// Whether the crossing's sections are these two panels', at a depth that they both reach.
spec fn lies_over(found: PanelCrossing, upper: Panel, lower: Panel) -> Bool {
  depth = found.depth()
  max(upper.near.depth, lower.near.depth) <= depth <= min(upper.far.depth, lower.far.depth)
    and found.upper == upper.at(depth)
    and found.lower == lower.at(depth)
    and found.upper.height >= found.lower.height
}

fn crossing_depth(a: Panel, b: Panel) -> Int? {
  near = max(a.near.depth, b.near.depth)
  far = min(a.far.depth, b.far.depth)
  if near >= far { return none }
  near_lead = a.at(near).middle() - b.at(near).middle()
  far_lead = a.at(far).middle() - b.at(far).middle()
  if (near_lead < 0) == (far_lead < 0) { return none }
  near + (far - near) * near_lead / (near_lead - far_lead)
}
