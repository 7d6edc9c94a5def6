import ./chord as chords

// Two neighboring notes crowd the mallets together, so they're the hardest to weave.
const samples: List<Text> = ["C", "Am7", "Absus2", "D/F#", "G5", "C C#", "E F", "C D E F G A B Eb"]

test "each arm runs from its own shoulder to its own key" {
  held = chords.parse(each(samples))
  weave = for_chord(held)
  shoulders = players.shoulders(weave.players)
  expect Set.of(weave.keys).size == 8
  expect Set.of(weave.keys.map(key => key.pitch())) == Set.of(held.notes.map(note => note.pitch()))
  for i, arm in weave.arms {
    expect arm.shoulder().middle() == shoulders[i].x * 1000
    expect arm.mallet().middle() == weave.keyboard.x(weave.keys[i]) * 1000
  }
}

test "each arm goes over one arm and under another" {
  arms = for_chord(chords.parse(each(samples))).arms
  for a in arms {
    expect arms.any(b => weave_rules.meeting(a, b).goes_over)
    expect arms.any(b => weave_rules.meeting(a, b).goes_under)
  }
}

test "a weave depends on the notes and the bass, and not on the name" {
  arms = for_chord(chords.parse("C6")).arms
  expect for_chord(chords.parse("c a g e")).arms == arms
  expect for_chord(chords.parse("Am7")).arms != arms
}

test "arms that touch are refused" {
  weave = for_chord(chords.parse("C"))
  var arms = copy weave.arms
  others = poses(players.shoulders(weave.players)[0], weave.keyboard, weave.keys[0], [])
  arms[0] = others.first_where(arm => arms[1..].any(other => not are_clear(arm, other)))
    else panic("some pose touches another arm")
  expect Weave.of(weave.players, weave.keyboard, weave.keys, arms) is none
}

test "arms that go over and under each other aren't woven without a third" {
  arms = for_chord(chords.parse(each(samples))).arms
  expect all_weave(arms)
  for i, a in arms {
    for b in arms[..i] { expect not all_weave([a, b]) }
  }
}

test "the search gives up when it's out of attempts" {
  expect search(chords.parse("F G A"), 10) is none
}

// Whether two arms overlap at this depth, with no higher arm across the middle of the overlap.
fn overlap_in_view(arms: [Arm], a: Arm, b: Arm, depth: Int) -> Bool {
  (mine, theirs) = (a.at(depth), b.at(depth))
  (left, right) = (max(mine.left, theirs.left), min(mine.right, theirs.right))
  others = arms.filter(arm => depth <= arm.mallet().depth).map(arm => arm.at(depth))
  right - left >= mm and not others.any(other => {
    other.height > max(mine.height, theirs.height) and other.left < (left + right) / 2 < other.right
  })
}

test "two arms don't cross out of sight, under a third" {
  arms = for_chord(chords.parse(each("Bb F#", "E F"))).arms
  for i, a in arms {
    for b in arms[..i] {
      end = min(a.mallet().depth, b.mallet().depth)
      if b.at(end).middle() < a.at(end).middle() { continue }
      expect any step in 0..=end / 250 { overlap_in_view(arms, a, b, 250 * step) }
    }
  }
}
