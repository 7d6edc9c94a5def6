// These tests run the real main on a simulated machine.
import server/scenarios { CommandResult, read_file, run_command }

fn with_tool(scene: fn()) { scenarios.run(main, autostart: false, scene) }

fn refusal(message: Str) -> CommandResult {
  CommandResult { exit_code: 2, stderr: "marimba: {message}\n" }
}

test "a sheet is printed, or saved with --out" with scenarios {
  with_tool(() => {
    printed = run_command("Am7")
    expect printed.exit_code == 0 and printed.stdout.starts_with("<svg ")
    expect printed.stdout.contains("<title>The Players Who Stayed Late: Am7</title>")
    expect run_command("Am7 --out sheet.svg") == CommandResult {}
    expect read_file("sheet.svg") == printed.stdout
  })
}

test "a seed always chooses the same chord, and a bare command chooses one too" with scenarios {
  with_tool(() => {
    expect run_command("--seed 7") == run_command("--seed 7")
    expect run_command("--seed 7") != run_command("--seed 8")
    expect run_command("").exit_code == 0
  })
}

test "--preview draws the model instead of the sheet" with scenarios {
  with_tool(() => {
    picture = run_command("Am7 --preview").stdout
    expect picture.starts_with("<svg ") and not picture.contains("mountain fold")

    // The wall, the marimba, the two ends and the eight arms are all shown.
    for id in 0..12 { expect picture.contains("<use href='#piece-{id}'") }
  })
}

test "a mistake is explained, and nothing is written" with scenarios {
  with_tool(() => {
    expect run_command("C C -o sheet.svg") == refusal("a chord needs at least two different notes")
    expect run_command("H7 -o sheet.svg").stderr.starts_with("marimba: can't read \"H7\"")
    expect run_command("C --seed 1 -o sheet.svg").exit_code == 2
    expect read_file("sheet.svg") is none
    expect run_command("C -o missing/sheet.svg").exit_code == 1
  })
}
