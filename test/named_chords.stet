// Inspects the sheet for every chord that a seed can choose.
import ./chord_book
import ./survey { survey }

fn main() -> u8 { survey(chord_book.named()) }
