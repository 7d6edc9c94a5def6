// These tests run the real main on a simulated machine.
import crc { crc32 }
import server/scenarios { CommandResult, read_file, run_command, write_file }
import /test/inspector { faults }
import /test/picture { groups }
import /test/preview_inspector { mismatches }

pub fn with_tool(scene: fn()) { scenarios.run(main, autostart: false, scene) }

fn refusal(message: Str) -> CommandResult {
  CommandResult { exit_code: 2, stderr: "marimba: {message}\n" }
}

test "a sheet is printed, or saved with --out" with scenarios {
  with_tool(() => {
    printed = run_command("Am7")
    expect printed.exit_code == 0 and printed.stdout.starts_with("<svg ")
    expect printed.stdout.contains("<title>The Players Who Stayed Late: Am7</title>")
    expect run_command("Am7 --out sheet.svg") == CommandResult {}
    expect read_file("sheet.svg") == printed.stdout
  })
}

test "a seed always chooses the same chord, and a bare command chooses one too" with scenarios {
  with_tool(() => {
    expect run_command("--seed 7") == run_command("--seed 7")
    expect run_command("--seed 7") != run_command("--seed 8")
    expect run_command("").exit_code == 0
  })
}

test "--preview draws the model instead of the sheet" with scenarios {
  with_tool(() => {
    picture = run_command("Am7 --preview").stdout
    expect picture.starts_with("<svg ") and not picture.contains("mountain fold")

    // The wall, the marimba, the two ends and the eight arms are all shown.
    for id in 0..12 { expect picture.contains("<use href='#piece-{id}'") }
  })
}

// A thorough run also damages the file, and the inspectors can only read an SVG that's whole. So
// this checks that it's what the command prints before they see it.
fn saved(words: Str) -> Text {
  printed = run_command(words).stdout
  expect run_command("{words} -o saved.svg") == CommandResult {}
  expect read_file("saved.svg") == printed
  printed
}

test "a saved sheet folds into a model whose heads and chests are lit" with scenarios {
  (words, notes) = each(
    ("C", "C E G"),
    ("F#m", "F♯ A C♯"),
    ("Cm/G", "G C E♭"),
    ("C Eb", "C E♭"),
    ("C Db D Eb E F F# G", "C D♭ D E♭ E F F♯ G"),
  )
  with_tool(() => {
    expect faults(saved(words), notes.words().map(note => "{note}")) == []
  })
}

test "a saved preview has the light of the saved sheet's model" with scenarios {
  with_tool(() => {
    expect mismatches(saved("C --preview"), saved("C"), 1.5).first_items(3) == []
  })
}

// People may have printed these. Their weaves are from before the search looked at the chests.
test "a chord whose chests were 55% lit keeps its sheet and its preview" with scenarios {
  kept: (Str, u32, u32) = each(
    ("D", 3101196833, 3563093675),
    ("F", 553273152, 2080394006),
    ("Dm", 3986677925, 2415634458),
    ("Dm --initials JM", 2558872206, 3799619595),
    ("E F", 3524781211, 3829311946),
    ("C6/9", 844184911, 4178942636),  // This is the named chord that's nearest to 55%.
    ("Db A", 1952497479, 769759077),  // Of them all, the program finds this one darkest.
  )
  (words, sheet_sum, preview_sum) = kept
  with_tool(() => {
    expect crc32(0, saved(words)) == sheet_sum
    expect crc32(0, saved("{words} --preview")) == preview_sum
  })
}

test "a mistake is explained, and nothing is written" with scenarios {
  with_tool(() => {
    expect run_command("C C -o sheet.svg") == refusal("a chord needs at least two different notes")
    expect run_command("H7 -o sheet.svg").stderr.starts_with("marimba: can't read \"H7\"")
    both = run_command("C --seed 1 -o sheet.svg")
    expect both.exit_code == 2 and both.stdout.is_empty() and both.stderr.contains("seed")
    nine = run_command("C Db D Eb E F F# G Ab -o sheet.svg")
    expect nine.exit_code == 2 and nine.stdout.is_empty() and nine.stderr.contains("eight")
    expect read_file("sheet.svg") is none
  })
}

test "a sheet isn't saved in a folder that's missing" with scenarios {
  with_tool(() => {
    failed = run_command("C -o missing/sheet.svg")
    expect failed.exit_code == 1 and failed.stdout.is_empty() and failed.stderr.contains("missing")
    expect read_file("missing/sheet.svg") is none
  })
}

test "a sign with no letter is refused, and its word is quoted as it was typed" with scenarios {
  (words, quoted) = each(
    ("C E ♭ G -o sheet.svg", "♭"),
    ("♭7 --preview", "♭7"),
    ("C/♭ --kit kit", "C/♭"),
    ("♭♭,D", "♭♭"),
    ("C E ♯ G", "♯"),
  )
  with_tool(() => {
    refused = run_command(words)
    expect refused.exit_code == 2 and refused.stdout.is_empty()
    expect refused.stderr.starts_with("marimba: can't read \"{quoted}\":")
    expect read_file("kit/page-1.svg") is none and read_file("sheet.svg") is none
  })
}

test "a new kit replaces every page of an old one, and leaves other files alone" with scenarios {
  (option, paper) = each(("", Paper.a4), ("--paper letter", Paper.letter))
  with_tool(() => {
    expect run_command("Dm --kit kits/new").exit_code == 0
    write_file("kits/new/page-9.svg", "mine")
    expect run_command("D --kit kits/new {option}").exit_code == 0
    for i, svg in Kit(chord.parse("D")).pages(paper) {
      expect read_file("kits/new/page-{i + 1}.svg") == svg
    }

    expect read_file("kits/new/page-8.svg") is none and read_file("kits/new/page-9.svg") == "mine"
  })
}

test "a kit that's refused writes nothing" with scenarios {
  (words, reason) = each(
    ("C --kit kit --preview", "kit"),
    ("C --kit kit -o sheet.svg", "kit"),
    ("C --paper letter", "kit"),
    ("C --paper a4 -o sheet.svg", "kit"),
    ("C --kit kit --paper a3", "paper"),
    ("H7 --kit kit", "H7"),
  )
  with_tool(() => {
    refused = run_command(words)
    expect refused.exit_code == 2 and refused.stdout.is_empty() and refused.stderr.contains(reason)
    expect read_file("kit/page-1.svg") is none and read_file("sheet.svg") is none
  })
}

test "no steps are printed if a page can't be saved" with scenarios {
  (obstacle, named) = each(("taken", "taken"), ("taken/page-7.svg/inside", "page-7.svg"))
  with_tool(() => {
    write_file(obstacle, "This is in the way.\n")
    failed = run_command("C --kit taken")
    expect failed.exit_code == 1 and failed.stdout.is_empty() and failed.stderr.contains(named)
    expect read_file(obstacle) == "This is in the way.\n"
  })
}

test "--initials cuts two letters in the sheet, from either case" with scenarios {
  with_tool(() => {
    svg = saved("Am7 --initials JM")
    expect faults(svg, ["A", "C", "E", "G"], "JM") == []
    for letters in ["jm", "Jm"] { expect run_command("Am7 --initials {letters}").stdout == svg }
  })
}

test "--initials works with a seed and a preview, and may repeat a letter" with scenarios {
  with_tool(() => {
    picture = saved("--seed 7 --initials ww --preview")
    expect mismatches(picture, sheet(chord.from_seed(7), "WW"), 1.5).first_items(3) == []
  })
}

test "--initials works with a kit" with scenarios {
  with_tool(() => {
    expect run_command("D/F# --initials sT --kit kit --paper letter").exit_code == 0
    for i, svg in Kit(chord.parse("D/F#"), "ST").pages(:letter) {
      expect read_file("kit/page-{i + 1}.svg") == svg
    }
  })
}

test "anything but two letters from A to Z is refused, and nothing is written" with scenarios {
  // É is two bytes long, and the last four have the characters on either side of the alphabets.
  letters = each("", "J", "JMT", "J7", "ÉM", "É", "@M", "J[", "`m", "j\{")
  with_tool(() => {
    for output in ["", "--preview", "-o sheet.svg", "--kit kit"] {
      refused = run_command("C --initials {letters} {output}")
      expect refused.exit_code == 2 and refused.stdout.is_empty()
      expect refused.stderr.contains("--initials")
    }

    expect read_file("kit/page-1.svg") is none and read_file("sheet.svg") is none
  })
}

test "a kit stays as it was" {
  kept: (Str, Paper, Initials?, u32, u32) = each(
    ("C", Paper.a4, none, 3612701871, 3731222239),
    ("Ebm7", Paper.letter, none, 2763919894, 1064380426),
    ("Ebm9", Paper.letter, "JM", 2117841105, 3527293486),
  )
  (words, paper, initials, guide_sum, pieces_sum) = kept
  pages = Kit(chord.parse(words), initials).pages(paper)
  expect crc32(0, pages[0]) == guide_sum
  expect crc32(0, pages[1..].join("")) == pieces_sum
}

// Returns all the words of a picture, as they're read from one line to the next.
fn words_in(svg: Str) -> Text { groups(svg).map(part => part.prose()).join(" ") }

fn guide_for(words: Str) -> Text { words_in(Kit(chord.parse(words)).pages(:a4)[0]) }

test "the sheet and the guide ask for a small light, behind the middle of the wall" {
  expect words_in(sheet(chord.parse("Am7"), "JM"))
    .contains("hold a small light 35 cm up, 80 cm behind the wall's middle.")
  expect guide_for("Am7").contains("hold a small light 70 cm up, 160 cm behind the wall's middle.")
}

// Arm 1's wrist slants so much that a gauge which is square to it has only 3 mm on the card.
test "the guide says to look along a crease, and not to lay the arm on the gauge" {
  told = guide_for("Cmaj7")
  expect told.contains("Look along the crease") and not told.contains("lies along")
}

// Arm 2 is above F5's place, but arm 5's step doesn't name it.
test "the guide warns that a mallet's place may be under an earlier arm" {
  expect guide_for("Ebm9").contains("An earlier arm may be above a mallet's place")
}

test "if an option is given twice, the last one counts" with scenarios {
  with_tool(() => {
    expect run_command("--seed 8 -s 7 --initials J --initials JM -o first.svg --out last.svg")
      == CommandResult {}
    expect read_file("last.svg") == sheet(chord.from_seed(7), "JM")
    repeated = "--seed 8 -s 7 --kit first --kit last --paper a4 --paper letter"
    expect run_command(repeated).exit_code == 0
    for i, svg in Kit(chord.from_seed(7)).pages(:letter) {
      expect read_file("last/page-{i + 1}.svg") == svg
    }

    expect read_file("first.svg") is none and read_file("first/page-1.svg") is none
  })
}
