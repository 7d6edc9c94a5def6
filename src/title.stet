// The program's name, as it's printed.
import ./chord { Chord }

pub const program_title = "The Players Who Stayed Late"

pub fn title_for(chord: Chord) -> Text { "{program_title}: {chord.name}" }
