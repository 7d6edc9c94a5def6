// Inspects the sheet for every chord that the command accepts: each set of two to eight notes, with
// each of its notes in the bass. Run it after any change to the search, the players or the
// measures.
import /test/chord_book { Entry }
import /test/survey { survey }

const names: List<Text> = ["C", "C#", "D", "Eb", "E", "F", "F#", "G", "Ab", "A", "Bb", "B"]

fn main() -> u8 {
  var chords = List<Entry>()
  for bass in 0..12 {
    for others in 0..1 << 11 {
      var notes: List<Text> = [names[bass]]
      for step in 0..11 {
        if ((others >> step) & 1) == 1 { notes.push(names[(bass + 1 + step) % 12]) }
      }

      if 2 <= notes.size <= 8 { chords.push(chord_book.of_notes(notes)) }
    }
  }

  survey(chords)
}
