// Finds where two arms cross, seen from above.
import ./arm { Panel }

// Returns the depth at which two panels' middle lines cross.
pub fn crossing_depth(a: Panel, b: Panel) -> Int? {
  near = max(a.near.depth, b.near.depth)
  far = min(a.far.depth, b.far.depth)
  if near >= far { return none }
  near_lead = a.at(near).middle() - b.at(near).middle()
  far_lead = a.at(far).middle() - b.at(far).middle()
  if (near_lead < 0) == (far_lead < 0) { return none }
  near + (far - near) * near_lead / (near_lead - far_lead)
}
