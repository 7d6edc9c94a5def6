// Finds where the folded arms cross, seen from above.
import ./paper { Cutout }
import ./shapes { Solid, crossing }

// `at` is on the middle line of the arm that was asked about, and `other` names the one it crosses.
// `overrun` is how much further from the wall they both go.
pub data Crossing { at: Solid, other: Text, is_over: Bool, overrun: F64 }

pub fn crossings(arm: Cutout, arms: [Cutout]) -> List<Crossing> {
  var found = List<Crossing>()
  for other in arms {
    if other.name == arm.name { continue }
    end = max(middle_line(arm)[2].1.z, middle_line(other)[2].1.z)
    for a in middle_line(arm) {
      for b in middle_line(other) {
        (s, t) = crossing((a.0.xz(), a.1.xz()), (b.0.xz(), b.1.xz())) else continue
        at = a.0.mix(a.1, s)
        is_over = at.y < b.0.mix(b.1, t).y
        found.push(Crossing { at, other: other.name, is_over, overrun: at.z - end })
      }
    }
  }

  found
}

fn middle_line(arm: Cutout) -> List<(Solid, Solid)> {
  joints = arm.creases.map(crease => arm.position(crease.from.mix(crease.to, 0.5)))
  List.filled_by(3, i => (joints[i], joints[i + 1]))
}
