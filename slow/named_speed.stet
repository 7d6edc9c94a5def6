// Checks that no named chord takes as long as a second. Run it on a machine that's otherwise idle.
// The initials are BB, since B has the most corners.
import /src/chord
import /src/kit { Kit }
import /src/model { Model }
import /src/preview { preview }
import /src/sheet { sheet }
import /test/chord_book

type Output = sheet | preview | kit

fn main() -> u8 {
  var slowest: (Duration, Text) = (0s, "")
  for entry in chord_book.named() {
    held = chord.parse(entry.text) catch _ { panic("a named chord can be read") }
    for output in Output.all {
      start = Clock.monotonic()
      model = Model(held, "BB")
      picture = match output {
        :sheet => sheet(model)
        :preview => preview(model)
        :kit => Kit(model).pages(:a4).join("")
      }

      taken = Clock.monotonic() - start
      if taken > slowest.0 { slowest = (taken, "{entry.text}, in {picture.size} bytes") }
    }
  }

  Console.print("The slowest took {slowest.0}: {slowest.1}")
  if slowest.0 < 1s { 0 } else { 1 }
}
