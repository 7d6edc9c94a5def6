// Inspects the sheet for every chord that a seed can choose.
import /src/chord
import ./survey { survey }

fn main() -> u8 { survey(chord.all_names()) }
