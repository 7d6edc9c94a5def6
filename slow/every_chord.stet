// Inspects the sheet for every chord that the command accepts: each set of two to eight notes, with
// each of its notes in the bass. Run it after any change to the search, the players, the torch or
// the measures.
import /test/chord_book
import /test/survey { survey }

fn main() -> u8 { survey([2, 3, 4, 5, 6, 7, 8].flat_map(chord_book.of_size)) }
