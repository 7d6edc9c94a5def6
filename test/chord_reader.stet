// Says what any typed words mean, by the chord book. It shares no code with the program, and it
// tries every way to divide a name, where the program reads from the left.
import ./chord_book { entries_on, semitones }

// `pitches` are in semitones above C, with the bass first, and may repeat.
pub type Reading = pitches(List<Int>) | unreadable(Text)

pub fn read_words(words: [Text]) -> Reading {
  if words is [name] {
    return :pitches(read_name(name) else return :unreadable(name))
  }

  var pitches = List<Int>()
  for word in words { pitches.push(read_note(word) else return :unreadable(word)) }
  :pitches(pitches)
}

// A note is a letter, and then any sharps and flats.
fn read_note(word: Str) -> Int? {
  chars = word.char_list()
  is_note = chars.first() is some('A'..='G' | 'a'..='g')
    and chars[1..].all(sign => sign is '#' | '♯' | 'b' | '♭')
  if is_note { semitones(word[..1].upper_ascii() + word[1..]) } else { none }
}

// A name is a note and an ending, and may go on with a slash and another note.
fn read_name(name: Str) -> List<Int>? {
  for i in 0..=name.size {
    root = read_note(name.slice(0, i) else continue) else continue
    for j in i..=name.size {
      steps = endings.get(name.slice(i, j) else continue) else continue
      pitches = steps.map(step => (root + step) % 12)
      if j == name.size { return pitches }
      bass = read_note(name[j..].strip_prefix("/") else continue) else continue
      return [bass] + pitches
    }
  }

  none
}

const endings = steps_by_ending()

// Gives each ending's semitones above the root, both as the book spells it and with real signs.
fn steps_by_ending() -> Map<Text, List<Int>> {
  var found = Map<Text, List<Int>>()
  for names in entries_on("C") {
    for entry in names {
      (ending, steps) = (entry.text[1..], entry.keys.map(key => semitones(key)))
      found[ending] = steps
      found[ending.replace("b", "♭").replace("#", "♯")] = steps
    }
  }

  found
}
