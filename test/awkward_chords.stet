// Inspects the sheets for the kinds of chord that no seed chooses.
import ./chord_book { Entry, of_notes, of_size, roots, semitones }
import ./survey { survey }

// Of all the 21,780 chords, the first four take the search longest, and the others once did.
const hardest: List<Text> = [
  "A G",
  "Db D Eb B C",
  "E F D",
  "Bb Eb E F F# G Ab",
  "A Bb F# Ab",
  "G A F",
  "D B C Db",
  "G Ab A E F F#",
  "Bb G Ab A",
  "G E F F#",
  "E F# G Ab A Bb",
  "G A B C D F",
  "F G A",
  "C B",
  "C C# D Eb F G Ab Bb",
  "D E A B C C#",
  "Eb C#",
]

fn main() -> u8 {
  var chords = hardest.map(text => of_notes(text.words().map(note => "{note}")))
  chords += slashes() + clusters()
  for i, entry in of_size(8) {
    if i % 61 == 0 { chords.push(entry) }
  }

  survey(distinct(chords))
}

// Returns each kind of named chord over three other basses. They cover every root and interval.
fn slashes() -> List<Entry> {
  var chords = List<Entry>()
  for kind in 0..chord_book.entries_on("C").size {
    for _ in 0..3 {
      root = chords.size % 12
      bass = (root + 1 + chords.size % 11) % 12
      chords.push(chord_book.entries_on(roots[root])[kind][0].over(roots[bass]))
    }
  }

  chords
}

// Returns every run of two to eight neighboring notes. The bass takes turns at each end of it.
fn clusters() -> List<Entry> {
  var chords = List<Entry>()
  for size in 2..=8 {
    for first in 0..12 {
      notes = List.filled_by(size, i => copy roots[(first + i) % 12])
      chords.push(of_notes(if (size + first) % 2 == 0 { notes } else { notes.reversed() }))
    }
  }

  chords
}

// The same notes over the same bass are meant to get the same weave, so this keeps one of each.
fn distinct(chords: [Entry]) -> List<Entry> {
  Map
    .of(chords, entry => {
      pitches = entry.keys.map(key => semitones(key))
      ((pitches[0], pitches.sorted()), copy entry)
    })
    .values()
}
