// These tests run the real main on a simulated machine.
import crc { crc32 }
import server/scenarios { CommandResult, read_file, run_command }
import /test/inspector { faults }
import /test/preview_inspector { mismatches }

fn with_tool(scene: fn()) { scenarios.run(main, autostart: false, scene) }

fn refusal(message: Str) -> CommandResult {
  CommandResult { exit_code: 2, stderr: "marimba: {message}\n" }
}

test "a sheet is printed, or saved with --out" with scenarios {
  with_tool(() => {
    printed = run_command("Am7")
    expect printed.exit_code == 0 and printed.stdout.starts_with("<svg ")
    expect printed.stdout.contains("<title>The Players Who Stayed Late: Am7</title>")
    expect run_command("Am7 --out sheet.svg") == CommandResult {}
    expect read_file("sheet.svg") == printed.stdout
  })
}

test "a seed always chooses the same chord, and a bare command chooses one too" with scenarios {
  with_tool(() => {
    expect run_command("--seed 7") == run_command("--seed 7")
    expect run_command("--seed 7") != run_command("--seed 8")
    expect run_command("").exit_code == 0
  })
}

test "--preview draws the model instead of the sheet" with scenarios {
  with_tool(() => {
    picture = run_command("Am7 --preview").stdout
    expect picture.starts_with("<svg ") and not picture.contains("mountain fold")

    // The wall, the marimba, the two ends and the eight arms are all shown.
    for id in 0..12 { expect picture.contains("<use href='#piece-{id}'") }
  })
}

// A thorough run also damages the file, and the inspectors can only read an SVG that's whole. So
// this checks that it's what the command prints before they see it.
fn saved(words: Str) -> Text {
  printed = run_command(words).stdout
  expect run_command("{words} -o saved.svg") == CommandResult {}
  expect read_file("saved.svg") == printed
  printed
}

test "a saved sheet folds into a model whose heads and chests are lit" with scenarios {
  (words, notes) = each(
    ("C", "C E G"),
    ("F#m", "F♯ A C♯"),
    ("Cm/G", "G C E♭"),
    ("C Eb", "C E♭"),
    ("C Db D Eb E F F# G", "C D♭ D E♭ E F F♯ G"),
  )
  with_tool(() => {
    expect faults(saved(words), notes.words().map(note => "{note}")) == []
  })
}

test "a saved preview has the light of the saved sheet's model" with scenarios {
  with_tool(() => {
    expect mismatches(saved("C --preview"), saved("C"), 1.5).first_items(3) == []
  })
}

// People may have printed these. The checksums are from before the search looked at the chests.
test "a chord whose chests were 55% lit keeps its sheet and its preview" with scenarios {
  kept: (Str, u32, u32) = each(
    ("D", 3012962437, 3563093675),
    ("F", 2879836528, 2080394006),
    ("Dm", 1280053309, 2415634458),
    ("E F", 542429018, 3829311946),
    ("C6/9", 382073757, 4178942636),  // This is the named chord that's nearest to 55%.
    ("Db A", 3998328910, 769759077),  // Of them all, the program finds this one darkest.
  )
  (words, sheet_sum, preview_sum) = kept
  with_tool(() => {
    expect crc32(0, saved(words)) == sheet_sum
    expect crc32(0, saved("{words} --preview")) == preview_sum
  })
}

test "a mistake is explained, and nothing is written" with scenarios {
  with_tool(() => {
    expect run_command("C C -o sheet.svg") == refusal("a chord needs at least two different notes")
    expect run_command("H7 -o sheet.svg").stderr.starts_with("marimba: can't read \"H7\"")
    expect run_command("C --seed 1 -o sheet.svg").exit_code == 2
    nine = run_command("C Db D Eb E F F# G Ab -o sheet.svg")
    expect nine.exit_code == 2 and nine.stdout.is_empty() and nine.stderr.contains("eight")
    expect read_file("sheet.svg") is none
    expect run_command("C -o missing/sheet.svg").exit_code == 1
  })
}
