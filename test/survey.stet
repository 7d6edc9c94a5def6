// Inspects the sheets for many chords, and checks that no two of them have the same weave.
import cores
import /src/wall { Initials }
import ./chord_book { Entry }
import ./inspector
import ./paper { fold }
import ./printer { sheet_for }

data Finding { faults: List<inspector.Fault>, weave: Text }

// Returns an exit code.
pub fn survey(chords: [Entry]) -> u8 {
  var owners = Map<Text, Text>(), problems = 0
  places = List.filled_by(chords.size, i => i)

  // allow(slow-guard): it looks at two letters.
  for i, finding in cores.map(places, i => inspect(chords[i], initials_for(i))) {
    if not finding.faults.is_empty() {
      Console.print("{chords[i].text}: {finding.faults}")
      problems += 1
    }

    if owners.get(finding.weave) is some(owner) {
      Console.print("{chords[i].text} has the same weave as {owner}")
      problems += 1
    }

    owners[finding.weave] = chords[i].text
  }

  Console.print("{chords.size} chords, {problems} problems")
  if problems == 0 { 0 } else { 1 }
}

// Returns the initials for the chord at this place in a survey. Two chords in three have some, and
// they go through every pair of letters.
pub fn initials_for(place: Int) -> Text? {
  if place % 3 == 0 { return none }
  (first, second) = (place % 26, (place + place / 26) % 26)
  "{Char(u8('A' + first))}{Char(u8('A' + second))}"
}

fn inspect(entry: Entry, initials: Initials?) -> Finding {
  svg = sheet_for(entry.text, initials)
  Finding { faults: inspector.faults(svg, entry.keys, initials else ""), weave: joints(svg) }
}

// Lists where every arm's creases are in the model, to the nearest millimeter.
fn joints(svg: Str) -> Text {
  var text = ""
  for arm in fold(svg).arms {
    for crease in arm.creases { text.add("{arm.position(crease.from).map(x => x.round())}") }
  }

  text
}
