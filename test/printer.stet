// Runs the program, to give the inspectors something to read.
import /src/chord
import /src/kit { Kit }
import /src/model { Model }
import /src/page { Paper }
import /src/sheet { sheet }
import /src/wall { Initials }
import ./kit_inspector { Printout }

pub fn model_for(words: Str, initials: Initials? = none) -> Model {
  held = chord.parse(words) catch _ { panic("a test's chord can be read") }
  Model(held, initials)
}

pub fn sheet_for(words: Str, initials: Initials? = none) -> Text {
  sheet(model_for(words, initials))
}

pub fn printout(words: Str, paper: Paper = :a4, initials: Initials? = none) -> Printout {
  model = model_for(words, initials)
  kit = Kit(model)
  Printout {
    name: model.chord.name,
    paper: paper.name,
    pages: kit.pages(paper),
    steps: kit.steps,
    sheet: sheet(model),
  }
}
