// Inspects the sheets for many chords, and checks that no two of them have the same weave.
import cores
import /src/chord
import /src/sheet { sheet }
import ./inspector
import ./paper

data Finding { faults: List<inspector.Fault>, weave: Text }

// Returns an exit code.
pub fn survey(chords: [Text]) -> u8 {
  var owners = Map<Text, Text>(), problems = 0
  for i, finding in cores.map(chords, text => inspect(text)) {
    if not finding.faults.is_empty() {
      Console.print("{chords[i]}: {finding.faults}")
      problems += 1
    }

    if owners.get(finding.weave) is some(owner) {
      Console.print("{chords[i]} has the same weave as {owner}")
      problems += 1
    }

    owners[finding.weave] = chords[i]
  }

  Console.print("{chords.size} chords, {problems} problems")
  if problems == 0 { 0 } else { 1 }
}

fn inspect(text: Str) -> Finding {
  held = chord.parse(text) catch _ { panic("the survey's chords can be read") }
  svg = sheet(held)
  pitches = held.notes.map(note => Int(note.pitch()))
  Finding { faults: inspector.faults(svg, pitches), weave: joints(svg) }
}

// Lists where every arm's creases are in the model, to the nearest millimeter.
fn joints(svg: Str) -> Text {
  var text = ""
  for arm in paper.build(svg)[4..] {
    for crease in arm.creases { text.add("{arm.position(crease.from).map(x => x.round())}") }
  }

  text
}
