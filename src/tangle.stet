// Picks a pose for each of eight arms, so that none touch and each goes over one arm and under
// another. The method is simulated annealing.
import random
import ./arm { Arm }
import ./weave_rules { Meeting, meeting }

type Tangle { arms: [Arm; 8], meetings: [[Meeting; 8]; 8] = [[Meeting {}; 8]; 8] }

fn Tangle.put(edit self, i: Int, arm: Arm) {
  claim every j in 0..8 {
    @arms[j] == if j == i { arm } else { (old @arms)[j] }
  }

  @arms[i] = arm
  for j in 0..8 {
    if j == i { continue }
    found = meeting(arm, @arms[j])
    @meetings[i][j] = found
    @meetings[j][i] = Meeting { ..found, goes_over: found.goes_under, goes_under: found.goes_over }
  }
}

// Counts the pairs that touch, the arms that go over no other, and those that go under no other.
fn Tangle.faults(self) -> Int {
  var count = 0
  for i, row in @meetings {
    count += row[..i].count(found => not found.is_clear)
    if not row.any(found => found.goes_over) { count += 1 }
    if not row.any(found => found.goes_under) { count += 1 }
  }

  count
}

const max_moves = 1000

// The odds of keeping a move that adds one fault, which lets the search out of a dead end.
const setback_odds = 0.01

// `poses[i]` lists the ways that arm `i` can reach its key.
pub fn untangle(poses: [List<Arm>], edit rng: random.Rng) -> List<Arm>? {
  require poses.size == 8
  claim if result is some(arms) {
    arms.size == 8 and every i in 0..8 { poses[i].has(arms[i]) }
  }

  if poses.any(choices => choices.is_empty()) { return none }
  var tangle = Tangle { arms: [poses[0][0]; 8] }
  for i in 0..8 { tangle.put(i, poses[i][rng.below(poses[i].size)]) }

  var faults = tangle.faults()
  for _ in 0..max_moves {
    i = rng.below(8)
    var next = tangle
    next.put(i, poses[i][rng.below(poses[i].size)])
    added = next.faults() - faults
    if added <= 0 or (added == 1 and rng.chance(setback_odds)) {
      tangle = next
      faults += added
    }

    if faults == 0 { return copy tangle.arms[..] }
  }

  none
}
