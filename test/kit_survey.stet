// Inspects the kits for many chords, on each paper in turn.
import cores
import /src/chord
import /src/kit { Kit }
import /src/page { Paper }
import /src/sheet { sheet }
import /src/wall { Initials }
import ./kit_inspector { Fault, Printout, faults }
import ./letter_book { initials_for }

// Returns an exit code.
pub fn survey_kits(chords: [Text]) -> u8 {
  jobs = List.filled_by(chords.size, i => (copy chords[i], Paper.all[i % 2], initials_for(i)))
  var problems = 0
  for i, found in cores.map(jobs, ((words, paper, initials)) => inspect(words, paper, initials)) {
    if found.is_empty() { continue }
    Console.print("{chords[i]}: {found}")
    problems += 1
  }

  Console.print("{chords.size} kits, {problems} problems")
  if problems == 0 { 0 } else { 1 }
}

fn inspect(words: Str, paper: Paper, initials: Initials?) -> List<Fault> {
  held = chord.parse(words) catch _ { panic("the survey's chords can be read") }
  kit = Kit(held, initials)
  faults(Printout {
    name: held.name,
    paper: paper.name,
    pages: kit.pages(paper),
    steps: kit.steps,
    sheet: sheet(held, initials),
  })
}
