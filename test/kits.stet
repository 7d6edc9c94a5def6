// Inspects the kits for a spread of named chords, and for those that are hardest to get right.
import ./chord_book
import ./kit_survey { survey_kits }

const awkward: List<Text> = [
  // The marimba's seam is furthest to the left, and furthest to the right.
  "Eb E F# B C Db D",
  "D E G Bb B C",
  // Two arms cross twice.
  "G A C D F#",
  "A Bb B C Db F Ab",
  // Two middle lines cross, or miss, by only a few microns.
  "Eb G Bb",
  "Db E F F# C",
  "F# Ab B C F",
  "Bb B C F# G",
  "Ab A Db D F G",
  "Bb B C Db D G",
  // The seam's place isn't convex, since it takes in a step between two resonators.
  "Cm7",
]

fn main() -> u8 {
  var chords = copy awkward
  for i, entry in chord_book.named() {
    if i % 4 == 0 { chords.push(entry.text) }
  }

  survey_kits(chords)
}
