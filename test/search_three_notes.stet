// Runs the search on the chords of three notes that crowd the mallets most.
import ./chord_book { Entry, of_size, semitones }
import ./search { check_weaves }

fn main() -> u8 {
  check_weaves(of_size(3).filter(has_neighbors), surveyed: 468488136)
}

fn has_neighbors(entry: Entry) -> Bool {
  pitches = entry.keys.map(key => semitones(key))
  pitches.any(pitch => pitches.has((pitch + 1) % 12))
}
