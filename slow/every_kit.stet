// Inspects the kit for every chord that the command accepts. Run it after any change to the search,
// the measures or the kit.
import /test/chord_book
import /test/kit_survey { survey_kits }

fn main() -> u8 {
  survey_kits([2, 3, 4, 5, 6, 7, 8].flat_map(chord_book.of_size).map(entry => copy entry.text))
}
