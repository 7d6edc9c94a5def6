import cli
import io
import system
import ./chord { Chord }
import ./kit { Kit }
import ./model { Model }
import ./page { Paper }
import ./preview { preview }
import ./sheet { sheet }
import ./wall { Initials }

// Makes a cut-and-fold paper marimba whose players hold a chord. With no chord, it chooses one.
data Options {
  words: List<Text>,  // a name such as Am7 or D/F#, or two to eight notes such as C E G
  seed: Int?,  // let this number choose the chord
  initials: Initials?,  // cut these two letters through the wall, between the heads
  preview: Bool,  // draw the finished model by torchlight, instead of the sheet
  out: cli.File?,  // save to this file instead of printing
  kit: cli.File?,  // save a kit at twice the size in this folder, and print its threading steps
  paper: Paper?,  // print the kit on this paper, which is a4 by default
}
  where words.is_empty() or seed is none, "give a chord or a seed, but not both",
    kit is none or (out is none and not preview), "--kit can't go with --out or --preview",
    paper is none or kit is not none, "--paper needs --kit"

Options is cli.Cli {
  words as "CHORD",
  seed as "-s --seed",
  initials as "--initials LETTERS",
  out as "-o --out",
  kit as "--kit FOLDER",
  paper as "--paper"
}

const fresh_seeds = 1_000_000

fn chosen_chord(options: Options) -> Chord {
  if options.words.is_empty() {
    return chord.from_seed(options.seed else Random.below(fresh_seeds))
  }

  chord.parse(options.words.join(" "))
}

fn save_pages(pages: [Text], folder: Path) {
  claim if succeeds { io.save never failed }

  io.make_folders(folder)
  for i, svg in pages { io.save("{folder}/page-{i + 1}.svg", svg) }
}

fn deliver_kit(kit: Kit, paper: Paper, folder: Path) {
  claim before io.write_stdout(_) { save_pages returned _ }

  save_pages(kit.pages(paper), folder)
  io.write_stdout(kit.steps.map(step => "{step}\n").join(""))
}

fn main() -> u8 {
  options = cli.read<Options>("marimba") catch e { return cli.report(e) }
  held = chosen_chord(options) catch e {
    return io.report(2, "marimba: {system.unquoted_line(e.message())}")
  }

  model = Model(held, options.initials)
  if options.kit is some(folder) {
    deliver_kit(Kit(model), options.paper else :a4, folder.path()) catch e {
      return io.report(1, "marimba: {e}")
    }

    return 0
  }

  picture = if options.preview { preview(model) } else { sheet(model) }
  io.save_or_print(options.out?.path(), add => add(picture)) catch e {
    return io.report(1, "marimba: {e}")
  }

  0
}
