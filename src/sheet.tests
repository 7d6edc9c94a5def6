// These tests fold the sheet that's printed, with an inspector that knows nothing of the program.
import /test/inspector { faults, faults_of }
import /test/paper { fold }
import /test/printer { sheet_for }

test "the sheet folds into a model that keeps every rule" {
  (text, notes) = each(
    ("C", "C E G"),
    ("Am7", "A C E G"),
    ("D/F#", "F♯ D A"),
    ("Bbm7b5", "B♭ D♭ E A♭"),
    ("G5", "G D"),
    ("C# C", "C♯ C"),
    ("E F", "E F"),
    ("C A B", "C A B"),  // This had no weave when each octave held just two keys.
    ("B C D E F G A Eb", "B C D E F G A E♭"),
    // In each of these, arm 8 used to go under another only at the very end of its stick.
    ("A Db D G", "A D♭ D G"),
    ("Ab A C C# D F G", "A♭ A C C♯ D F G"),
    ("B D Eb F# G A Bb", "B D E♭ F♯ G A B♭"),
    ("Ab", "A♭ C E♭"),   // The middle arm of three used to show through in the diagram.
    ("Bb F#", "B♭ F♯"),  // Two arms used to cross right under a third.
    ("Cb B# E#", "B C F"),
  )
  expect faults_of(sheet_for(text), notes) == []
}

test "a mallet's stick isn't drawn as a line to cut along" {
  folded = fold(sheet_for("Ebm7"))
  for arm in folded.arms {
    (wrist, neck) = (arm.creases[2], arm.creases[3])
    stick = wrist.from.mix(wrist.to, 0.5).mix(neck.from.mix(neck.to, 0.5), 0.85)
    expect folded.print_on(arm).seen_at(stick)?.ink() != svg.Ink.black.hex
  }
}

test "a sheet with initials keeps every rule" {
  initials = each("JM", "WW", "BQ")
  expect faults(sheet_for("Am7", initials), ["A", "C", "E", "G"], initials) == []
}

test "initials add their holes and reword one instruction, and change nothing else" {
  words = each("Am7", "C# C")
  (plain, lettered) = (sheet_for(words), sheet_for(words, "JO"))
  old_lines =
    plain.replace("four white players", "white players and letters").lines().map(line => "{line}")
  added = lettered.lines().filter(line => not old_lines.has(line))
  expect added.size == 3 and added.all(line => line.starts_with("<polygon class='cut'"))
  expect lettered.lines().filter(line => not added.has(line)).join("\n") == old_lines.join("\n")
}
