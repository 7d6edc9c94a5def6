// These tests run the real main on a simulated machine.
import server/scenarios { CommandResult, read_file, run_command, write_file }
import /test/inspector { faults, faults_of }
import /test/preview_inspector { mismatches }
import /test/printer { model_for }

pub fn with_tool(scene: fn()) { scenarios.run(main, autostart: false, scene) }

fn refusal(message: Str) -> CommandResult {
  CommandResult { exit_code: 2, stderr: "marimba: {message}\n" }
}

test "a sheet is printed, or saved with --out" with scenarios {
  with_tool(() => {
    printed = run_command("Am7")
    expect printed.exit_code == 0 and printed.stdout.starts_with("<svg ")
    expect printed.stdout.contains("<title>The Players Who Stayed Late: Am7</title>")
    expect run_command("Am7 --out sheet.svg") == CommandResult {}
    expect read_file("sheet.svg") == printed.stdout
  })
}

test "a seed always chooses the same chord, and a bare command chooses one too" with scenarios {
  with_tool(() => {
    expect run_command("--seed 7") == run_command("--seed 7")
    expect run_command("--seed 7") != run_command("--seed 8")
    expect run_command("").exit_code == 0
  })
}

test "--preview draws the model instead of the sheet" with scenarios {
  with_tool(() => {
    picture = run_command("Am7 --preview").stdout
    expect picture.starts_with("<svg ") and not picture.contains("mountain fold")

    // The wall, the marimba, the two ends and the eight arms are all shown.
    for id in 0..12 { expect picture.contains("<use href='#piece-{id}'") }
  })
}

// A thorough run also damages the file, and the inspectors can only read an SVG that's whole. So
// this checks that it's what the command prints before they see it.
pub fn saved(words: Str) -> Text {
  printed = run_command(words).stdout
  expect run_command("{words} -o saved.svg") == CommandResult {}
  expect read_file("saved.svg") == printed
  printed
}

test "a saved sheet folds into a model whose heads and chests are lit" with scenarios {
  (words, notes) = each(
    ("C", "C E G"),
    ("F#m", "F♯ A C♯"),
    ("Cm/G", "G C E♭"),
    ("C Eb", "C E♭"),
    ("C Db D Eb E F F# G", "C D♭ D E♭ E F F♯ G"),
  )
  with_tool(() => { expect faults_of(saved(words), notes) == [] })
}

test "a saved preview has the light of the saved sheet's model" with scenarios {
  with_tool(() => {
    expect mismatches(saved("C --preview"), saved("C"), 1.5).first_items(3) == []
  })
}

test "a mistake is explained, and nothing is written" with scenarios {
  with_tool(() => {
    expect run_command("C C -o sheet.svg") == refusal("a chord needs at least two different notes")
    expect run_command("H7 -o sheet.svg").stderr.starts_with("marimba: can't read \"H7\"")
    both = run_command("C --seed 1 -o sheet.svg")
    expect both.exit_code == 2 and both.stdout.is_empty() and both.stderr.contains("seed")
    nine = run_command("C Db D Eb E F F# G Ab -o sheet.svg")
    expect nine.exit_code == 2 and nine.stdout.is_empty() and nine.stderr.contains("eight")
    expect read_file("sheet.svg") is none
  })
}

test "a sheet isn't saved in a folder that's missing" with scenarios {
  with_tool(() => {
    failed = run_command("C -o missing/sheet.svg")
    expect failed.exit_code == 1 and failed.stdout.is_empty() and failed.stderr.contains("missing")
    expect read_file("missing/sheet.svg") is none
  })
}

test "a sign with no letter is refused, and its word is quoted as it was typed" with scenarios {
  (words, quoted) = each(
    ("C E ♭ G -o sheet.svg", "♭"),
    ("♭7 --preview", "♭7"),
    ("C/♭ --kit kit", "C/♭"),
    ("♭♭,D", "♭♭"),
    ("C E ♯ G", "♯"),
  )
  with_tool(() => {
    refused = run_command(words)
    expect refused.exit_code == 2 and refused.stdout.is_empty()
    expect refused.stderr.starts_with("marimba: can't read \"{quoted}\":")
    expect read_file("kit/page-1.svg") is none and read_file("sheet.svg") is none
  })
}

test "a new kit replaces every page of an old one, and leaves other files alone" with scenarios {
  (option, paper) = each(("", Paper.a4), ("--paper letter", Paper.letter))
  with_tool(() => {
    expect run_command("Dm --kit kits/new").exit_code == 0
    write_file("kits/new/page-9.svg", "mine")
    expect run_command("D --kit kits/new {option}").exit_code == 0
    for i, svg in Kit(model_for("D")).pages(paper) {
      expect read_file("kits/new/page-{i + 1}.svg") == svg
    }

    expect read_file("kits/new/page-8.svg") is none and read_file("kits/new/page-9.svg") == "mine"
  })
}

test "a kit that's refused writes nothing" with scenarios {
  (words, reason) = each(
    ("C --kit kit --preview", "kit"),
    ("C --kit kit -o sheet.svg", "kit"),
    ("C --paper letter", "kit"),
    ("C --paper a4 -o sheet.svg", "kit"),
    ("C --kit kit --paper a3", "paper"),
    ("H7 --kit kit", "H7"),
  )
  with_tool(() => {
    refused = run_command(words)
    expect refused.exit_code == 2 and refused.stdout.is_empty() and refused.stderr.contains(reason)
    expect read_file("kit/page-1.svg") is none and read_file("sheet.svg") is none
  })
}

test "no steps are printed if a page can't be saved" with scenarios {
  (obstacle, named) = each(("taken", "taken"), ("taken/page-7.svg/inside", "page-7.svg"))
  with_tool(() => {
    write_file(obstacle, "This is in the way.\n")
    failed = run_command("C --kit taken")
    expect failed.exit_code == 1 and failed.stdout.is_empty() and failed.stderr.contains(named)
    expect read_file(obstacle) == "This is in the way.\n"
  })
}

test "--initials cuts two letters in the sheet, from either case" with scenarios {
  with_tool(() => {
    svg = saved("Am7 --initials JM")
    expect faults(svg, ["A", "C", "E", "G"], "JM") == []
    for letters in ["jm", "Jm"] { expect run_command("Am7 --initials {letters}").stdout == svg }
  })
}

test "--initials works with a seed and a preview, and may repeat a letter" with scenarios {
  with_tool(() => {
    picture = saved("--seed 7 --initials ww --preview")
    expect mismatches(picture, sheet(Model(chord.from_seed(7), "WW")), 1.5).first_items(3) == []
  })
}

test "--initials works with a kit" with scenarios {
  with_tool(() => {
    expect run_command("D/F# --initials sT --kit kit --paper letter").exit_code == 0
    for i, svg in Kit(model_for("D/F#", "ST")).pages(:letter) {
      expect read_file("kit/page-{i + 1}.svg") == svg
    }
  })
}

test "anything but two letters from A to Z is refused, and nothing is written" with scenarios {
  // É is two bytes long, and the last four have the characters on either side of the alphabets.
  letters = each("", "J", "JMT", "J7", "ÉM", "É", "@M", "J[", "`m", "j\{")
  with_tool(() => {
    for output in ["", "--preview", "-o sheet.svg", "--kit kit"] {
      refused = run_command("C --initials {letters} {output}")
      expect refused.exit_code == 2 and refused.stdout.is_empty()
      expect refused.stderr.contains("--initials")
    }

    expect read_file("kit/page-1.svg") is none and read_file("sheet.svg") is none
  })
}

test "if an option is given twice, the last one counts" with scenarios {
  with_tool(() => {
    expect run_command("--seed 8 -s 7 --initials J --initials JM -o first.svg --out last.svg")
      == CommandResult {}
    expect read_file("last.svg") == sheet(Model(chord.from_seed(7), "JM"))
    repeated = "--seed 8 -s 7 --kit first --kit last --paper a4 --paper letter"
    expect run_command(repeated).exit_code == 0
    for i, svg in Kit(Model(chord.from_seed(7))).pages(:letter) {
      expect read_file("last/page-{i + 1}.svg") == svg
    }

    expect read_file("first.svg") is none and read_file("first/page-1.svg") is none
  })
}
