import cli
import io
import system
import ./chord { Chord }
import ./preview { preview }
import ./sheet { sheet }

// Makes a cut-and-fold paper marimba whose players hold a chord. With no chord, it chooses one.
data Options {
  words: List<Text>,  // a name such as Am7 or D/F#, or two to eight notes such as C E G
  seed: Int?,         // let this number choose the chord
  preview: Bool,      // draw the finished model by torchlight, instead of the sheet
  out: cli.File?,     // save to this file instead of printing
} where words.is_empty() or seed is none, "give a chord or a seed, but not both"

Options is cli.Cli { words as "CHORD", seed as "-s --seed", out as "-o --out" }

const fresh_seeds = 1_000_000

fn chosen_chord(options: Options) -> Chord {
  if options.words.is_empty() {
    return chord.from_seed(options.seed else Random.below(fresh_seeds))
  }

  chord.parse(options.words.join(" "))
}

fn main() -> u8 {
  options = cli.read<Options>("marimba") catch e { return cli.report(e) }
  held = chosen_chord(options) catch e {
    return io.report(2, "marimba: {system.unquoted_line(e.message())}")
  }

  picture = if options.preview { preview(held) } else { sheet(held) }
  io.save_or_print(options.out?.path(), add => add(picture)) catch e {
    return io.report(1, "marimba: {e}")
  }

  0
}
