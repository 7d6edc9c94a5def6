import server/scenarios { CommandResult, run_command }
import /test/printer { model_for }
import ./main { with_tool }

// Each paragraph has a comment, one or more commands, and the steps that each of those prints.
const known_steps: [u8] = embed "../test/known_steps.txt"

test "the command prints the known steps" with scenarios {
  paragraphs = known_steps.utf8_lossy().split_text("\n\n").map(paragraph => "{paragraph}")
  lines = each(paragraphs).lines()
  commands = lines.filter_map(line => line.strip_prefix("$ marimba "))
  steps = lines.filter(line => line.starts_with("Arm "))
  expect not commands.is_empty() and steps.size == 8
  with_tool(() => {
    for words in commands {
      expect run_command(words) == CommandResult { stdout: steps.join("\n") + "\n" }
    }
  })
}

fn lines_for(words: Str) -> List<Text> { threading_steps(model_for(words).strips) }

// Returns the words for each crossing of two arms, in the line of whichever is glued later.
fn moves_between(lines: [Text], a: Int, b: Int) -> List<Text> {
  lines.flat_map(line => {
    (arm, some(moves)) = line.cut_text(": ") else panic("a line has a colon")
    other = if arm == "Arm {a}" { b } else if arm == "Arm {b}" { a } else { return [] }
    moves.split_text(", ").filter(move => move.ends_with("er {other}")).map(move => "{move}")
  })
}

test "two arms that cross twice are named twice" {
  expect moves_between(lines_for("G A C D F#"), 7, 8).size == 2
  expect moves_between(lines_for("A Bb B C Db F Ab"), 5, 6) == ["over 5", "over 5"]
}

// The first two pairs end less than a micron past each other, and less than a micron short. The
// third cross by five microns, and cross back.
test "a crossing counts right up to the mallet's fold, however slight it is" {
  expect moves_between(lines_for("Db E F F# C"), 2, 5).size == 1
  expect moves_between(lines_for("Bb B C F# G"), 4, 6).size == 0
  expect moves_between(lines_for("Bb B C Db D G"), 1, 2).size == 2
}

type SmallArm = Int where 0 <= it < 4

test "the order has the fewest unders, and then the lowest arms" (
  pairs: List<(SmallArm, SmallArm)>,
) {
  found = pairs.map(((upper, lower)) => Crossing { upper, lower, depth: 0 })
  lists = List.filled_by(256, n => copy [n / 64, n / 16 % 4, n / 4 % 4, n % 4][..])
  orders = lists.filter(order => Set.of(order).size == 4)
  ranked = orders.map(order => {
    unders =
      pairs.count(((upper, lower)) => (order.find(lower) else 0) > (order.find(upper) else 0))
    (unders, copy order)
  })

  expect steps(found, [0, 1, 2, 3]).map(step => step.arm) == ranked.sorted()[0].1
}
