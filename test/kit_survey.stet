// Inspects the kits for many chords, on each paper in turn.
import cores
import /src/page { Paper }
import ./kit_inspector { faults }
import ./printer { printout }
import ./survey { initials_for }

// Returns an exit code.
pub fn survey_kits(chords: [Text]) -> u8 {
  jobs = List.filled_by(chords.size, i => (copy chords[i], Paper.all[i % 2], initials_for(i)))
  findings = cores.map(jobs, ((words, paper, initials)) => faults(printout(words, paper, initials)))
  var problems = 0
  for i, found in findings {
    if found.is_empty() { continue }
    Console.print("{chords[i]}: {found}")
    problems += 1
  }

  Console.print("{chords.size} kits, {problems} problems")
  if problems == 0 { 0 } else { 1 }
}
