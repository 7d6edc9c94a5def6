// Runs the search on every chord of two notes, since those crowd the mallets.
import ./chord_book { of_size }
import ./search { check_weaves }

fn main() -> u8 { check_weaves(of_size(2), surveyed: 481208612) }
