// Runs the search alone, with a tenth of its attempts, and checks that its weaves haven't changed.
import cores
import crc { crc32 }
import /src/chord
import /src/weave
import ./chord_book { Entry }

// Returns an exit code. `surveyed` is the checksum of the weaves as they were when
// slow/every_chord.stet last passed. Only that script shows that no chord is left without a weave,
// so run it before you change a checksum.
pub fn check_weaves(chords: [Entry], surveyed: u32) -> u8 {
  var checksum = u32(0), problems = 0
  for i, joints in cores.map(chords, entry => joints_of(entry)) {
    if joints is some(text) {
      checksum = crc32(checksum, text)
    } else {
      Console.print("{chords[i].text} has no weave")
      problems += 1
    }
  }

  if checksum != surveyed {
    Console.print("The weaves have changed. If slow/every_chord.stet passes, record {checksum}.")
    problems += 1
  }

  Console.print("{chords.size} chords, {problems} problems")
  if problems == 0 { 0 } else { 1 }
}

fn joints_of(entry: Entry) -> Text? {
  held = chord.parse(entry.text) catch _ { panic("the chord can be read") }
  found = try weave.search(held, 1000)
  found.arms.flat_map(arm => arm.panels.map(panel => "{panel.near}{panel.far}")).join("")
}
