// Checks what a kit adds to help with the arms: the gauges and the threading steps.
import ./crossings { Crossing, crossings }
import ./paper { Cutout }
import ./picture { Group, attribute, number }
import ./shapes { Flat, is_inside, middle }

// Anything to cut out that isn't a piece has to be a gauge, for an angle that's printed on an arm.
pub fn gauges_fit(groups: [Group]) -> Bool {
  printed = groups.filter(group => group.name.starts_with("arm")).flat_map(arm => {
    arm.marks.filter(mark => mark.words().ends_with("°")).map(mark => degrees_in(mark.words()))
  })

  gauges = groups.filter(group => group.name.is_empty() and has_cuts(group))
  gauges.map(gauge => angle_of(gauge) else -1.0).sorted() == distinct(printed)
}

// A gauge's corner is the angle between two panels only as it's seen along their crease. That works
// however the crease slants, and however little of the gauge is on the card.
pub fn explains_the_gauges(guide: [Group]) -> Bool {
  ["square to the crease", "pink corner", "Look along the crease", "lines up with both sides"].all(
    words => guide.any(group => group.prose().contains(words))
  )
}

fn distinct(angles: [F64]) -> List<F64> {
  var sorted = angles.sorted()
  sorted.dedup()
  sorted
}

pub fn has_cuts(group: Group) -> Bool {
  group.marks.any(mark => attribute(mark.element, "class") == "cut")
}

fn degrees_in(words: Str) -> F64 {
  number(words.trim_prefix("▲").trim_prefix("▼").trim_suffix("°"))
}

// Returns the angle on a gauge's label, if its one pink corner fits inside that fold.
fn angle_of(gauge: Group) -> F64? {
  [cut] = gauge.marks.filter(mark => attribute(mark.element, "class") == "cut") else return none
  [label] = gauge.marks.filter(mark => mark.shape is :words(_)) else return none
  outline = cut.points
  is_pink = outline.map(p => gauge.seen_at(p.mix(middle(outline), 0.1))?.ink() == "#f0338d")
  at = try is_pink.find(true)
  a = outline[(at + 1) % outline.size] - outline[at]
  b = outline[(at + outline.size - 1) % outline.size] - outline[at]
  degrees = degrees_in(label.words())
  fits = is_pink.count(pink => pink) == 1
    and is_inside(label.points[0], outline)
    and min(a.length(), b.length()) >= 12.0
    and (a.cross(b).abs().atan2(a.dot(b)).to_degrees() - (180.0 - degrees)).abs() < 0.05
    and outline.all(p => is_between(p - outline[at], a, b))
  if fits { degrees } else { none }
}

// Whether `p` is inside the corner at the origin that has sides `a` and `b`.
fn is_between(p: Flat, a: Flat, b: Flat) -> Bool {
  a.cross(p) * a.cross(b) >= 0.0 and b.cross(p) * b.cross(a) >= 0.0
}

// The steps leave out whatever is beyond a mallet's fold, so every guide has to cover that.
pub fn explains_unnamed_arms(guide: [Group]) -> Bool {
  ["above a mallet's place", "even if the step doesn't name it", "slide the mallet under"].all(
    words => guide.any(group => group.prose().contains(words))
  )
}

// Works the steps out from the folded arms, as the owner worded the rule.
pub fn steps_for(arms: [Cutout]) -> List<Text> {
  // z runs away from the audience, so these go from shoulder to mallet.
  met = arms.map(arm => crossings(arm, arms).sorted_by(found => -found.at.z))
  others = met.map(
    all => all.map(
      found => arms.find_where(arm => arm.name == found.other) else panic("it's an arm")
    )
  )
  order = easiest_order(met, others)
  List.filled_by(arms.size, step => {
    arm = order[step]
    var line = "Arm {arms[arm].tabs[0].label}: "
    for i, found in met[arm] {
      other = others[arm][i]
      if order[..step].has(other) {
        line.add("{if found.is_over { "over" } else { "under" }} {arms[other].tabs[0].label}, ")
      }
    }

    "{line}to {arms[arm].tabs[1].label}"
  })
}

// Goes through every order from the lowest, and keeps the first that has the fewest unders.
fn easiest_order(met: [List<Crossing>], others: [List<Int>]) -> List<Int> {
  var order = List.filled_by(met.size, arm => arm), best = copy order, fewest = Int.max_value()
  loop {
    var unders = 0
    for step, arm in order {
      for i, found in met[arm] {
        if not found.is_over and order[..step].has(others[arm][i]) { unders += 1 }
      }
    }

    if unders < fewest {
      fewest = unders
      best = copy order
    }

    if not advance(edit order) { return best }
  }
}

// Moves on to the next order, as in a dictionary. Returns false after the last.
fn advance(edit order: List<Int>) -> Bool {
  for i in reverse 1..order.size {
    if order[i - 1] > order[i] { continue }
    larger = order.find_last_where(arm => arm > order[i - 1]) else panic("order[i] is larger")
    order.swap(i - 1, larger)
    order[i..].reverse()
    return true
  }

  false
}
