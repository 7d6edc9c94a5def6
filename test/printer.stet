// Runs the program, to give the inspectors something to read.
import /src/chord
import /src/kit { Kit }
import /src/page { Paper }
import /src/sheet { sheet }
import /src/wall { Initials }
import ./kit_inspector { Printout }

pub fn printout(words: Str, paper: Paper = :a4, initials: Initials? = none) -> Printout {
  held = chord.parse(words) catch _ { panic("a test's chord can be read") }
  kit = Kit(held, initials)
  Printout {
    name: held.name,
    paper: paper.name,
    pages: kit.pages(paper),
    steps: kit.steps,
    sheet: sheet(held, initials),
  }
}
