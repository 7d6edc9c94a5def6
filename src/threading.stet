// Chooses the order to glue the arms in, and says how to thread each one through those before it.
import ./arm { Arm }
import ./crossing { crossing_of }
import ./strips { Strip }

// `upper` and `lower` are indexes of arms.
data Crossing { upper: Int, lower: Int, depth: Int }

// Returns one line for each arm, in the order to glue them in.
pub fn threading_steps(strips: [Strip]) -> List<Text> {
  found = crossings(strips.map(strip => strip.arm))
  steps(found, List.filled_by(strips.size, arm => arm)).map(step => {
    moves = step.crossings.map(crossing => {
      if crossing.upper == step.arm {
        "over {strips[crossing.lower].number}, "
      } else {
        "under {strips[crossing.upper].number}, "
      }
    })

    "Arm {strips[step.arm].number}: {moves.join("")}to {strips[step.arm].note}"
  })
}

// Returns every crossing, from the wall outward. Unlike `weave_rules.meeting`, this counts one
// that's at the very end of a stick, since that has to be threaded too.
fn crossings(arms: [Arm]) -> List<Crossing> {
  var found = List<Crossing>()
  for i in 0..arms.size {
    for j in 0..i {
      for a in arms[i].panels {
        for b in arms[j].panels {
          met = crossing_of(a, b) else continue
          (upper, lower) = if met.first_is_upper { (i, j) } else { (j, i) }
          found.push(Crossing { upper, lower, depth: met.depth() })
        }
      }
    }
  }

  found.sorted_by(crossing => crossing.depth)
}

// `crossings` are the arm's with those that are already glued.
data Step { arm: Int, crossings: List<Crossing> }

fn steps(crossings: [Crossing], arms: [Int]) -> List<Step> {
  proved require arms.all_distinct(arm => arm)
  claim is_permutation(result.map(step => step.arm), arms)
  claim every other: List<Int> {
    if is_permutation(other, arms) {
      unders(crossings, result.map(step => step.arm)) <= unders(crossings, other)
    }
  }

  // A crossing of two of these arms is in the step of whichever is glued later, and in no other.
  claim every found in crossings {
    every later in 0..result.size {
      every earlier in 0..later {
        if found.is_of(result[later].arm, result[earlier].arm) {
          every i in 0..result.size { result[i].crossings.has(found) == (i == later) }
        }
      }
    }
  }

  order = best_plan(crossings, arms).order
  prove order.all_distinct(arm => arm)
  all = List.filled_by(order.size, i => {
    Step { arm: order[i], crossings: crossings.filter(found => found.joins(order[i], order[..i])) }
  })

  prove all.map(step => step.arm) == order
  all
}

spec fn Crossing.is_of(self, a: Int, b: Int) -> Bool {
  (@upper == a and @lower == b) or (@upper == b and @lower == a)
}

fn Crossing.joins(self, arm: Int, others: [Int]) -> Bool {
  (@upper == arm and others.has(@lower)) or (@lower == arm and others.has(@upper))
}

// Whichever arm is glued first, each arm that it lies over has to be threaded under it later.
spec fn unders(crossings: [Crossing], order: [Int]) -> Int {
  first = order.first() else return 0
  later = order[1..]
  crossings.count(found => found.upper == first and later.has(found.lower))
    + unders(crossings, later)
}

data Plan { order: List<Int>, unders: Int }

// Tries every order of these arms. Of those that tie, it keeps the first that it finds.
fn best_plan(crossings: [Crossing], arms: [Int]) -> Plan {
  claim is_permutation(result.order, arms) and result.unders == unders(crossings, result.order)
  claim every other: List<Int> {
    if is_permutation(other, arms) { result.unders <= unders(crossings, other) }
  }

  if arms.is_empty() { return Plan { order: [], unders: 0 } }
  var best = best_plan_from(crossings, arms, 0)
  for first in 1..arms.size {
    invariant every other: List<Int> {
      if is_permutation(other, arms) and arms[..first].has(other[0]) {
        best.unders <= unders(crossings, other)
      }
    }

    plan = best_plan_from(crossings, arms, first)
    if plan.unders < best.unders { best = plan }
  }

  best
}

fn best_plan_from(crossings: [Crossing], arms: [Int], first: Int) -> Plan {
  require 0 <= first < arms.size
  claim is_permutation(result.order, arms) and result.unders == unders(crossings, result.order)
  claim every other: List<Int> {
    if is_permutation(other, arms) and other[0] == arms[first] {
      result.unders <= unders(crossings, other)
    }
  }

  later = arms[..first] + arms[first + 1..]
  rest = best_plan(crossings, later)
  beneath = crossings.count(found => found.upper == arms[first] and later.has(found.lower))
  prove every other: List<Int> {
    if is_permutation(other, arms) and other[0] == arms[first] {
      beneath + rest.unders <= unders(crossings, other)
    }
  } by {
    if is_permutation(other, arms) and other[0] == arms[first] {
      starts_alike(crossings, arms, first, other)
    }
  }

  proof starts_alike(crossings, arms, first, [arms[first]] + rest.order)
  Plan { order: [arms[first]] + rest.order, unders: beneath + rest.unders }
}

// What an order's first arm costs doesn't depend on how the rest are ordered.
proof fn starts_alike(crossings: [Crossing], arms: [Int], first: Int, order: [Int]) {
  require 0 <= first < arms.size and is_permutation(order, arms) and order[0] == arms[first]

  spec later = arms[..first] + arms[first + 1..]
  claim is_permutation(order[1..], later)
  claim unders(crossings, order)
    == crossings.count(found => found.upper == arms[first] and later.has(found.lower))
      + unders(crossings, order[1..])

  prove every found in crossings { later.has(found.lower) == order[1..].has(found.lower) }
}
