import /test/chord_book
import /test/chord_reader { read_words }

fn spelled(text: Str) -> Text { parse(text).notes.map(note => note.key_name()).join(" ") }

test "names are read as a musician would read them" {
  expect spelled("C") == "C E G"
  expect spelled("Am7") == "A C E G"
  expect spelled("F#m7b5") == "F♯ A C E"
  expect spelled("B♭maj7") == "B♭ D F A"
  expect spelled("bb") == "B♭ D F"
  expect spelled("Gm") == "G B♭ D"
  expect spelled("Cdim7") == "C E♭ G♭ A"
  expect spelled("E7#9") == "E G♯ B D G"
  expect spelled("G13") == "G B D F A E"
  expect spelled("Dsus") == "D G A"
  expect spelled("A5") == "A E"
}

test "every name, on every root and over every bass, has the notes in the chord book" {
  root = each("C", "D", "E", "F", "G", "A", "B") + each("", "#", "b")
  for names in chord_book.entries_on(root) {
    for entry in names { expect spelled(entry.text) == entry.keys.join(" ") }
    for bass in chord_book.roots {
      slashed = names[0].over(bass)
      expect spelled(slashed.text) == slashed.keys.join(" ")
    }
  }
}

test "the chord book has every name that's read, and just the chords that a seed can choose" {
  expect chord_book.entries_on("C").map(names => names.map(entry => copy entry.text))
    == qualities.map(quality => quality.endings.map(ending => "C" + ending))
  expect chord_book.named().map(entry => copy entry.text) == all_names()
}

test "a seed chooses a named chord" (seed: Int) {
  chosen = from_seed(seed)
  entry = chord_book.named().first_where(entry => with_signs(entry.text) == chosen.name)
  expect entry?.keys == chosen.notes.map(note => "{note.key_name()}")
}

test "a slash names the bass, except in 6/9" {
  expect spelled("D/F#") == "F♯ D A"
  expect spelled("C/Bb") == "B♭ C E G"
  expect spelled("C6/9") == "C E G A D"
  expect spelled("C6/9/E") == "E C G A D"
}

test "several words are notes, and a repeated note counts once" {
  expect spelled("C E G") == "C E G"
  expect spelled(" e, g#,b ") == "E G♯ B"
  expect spelled("C# Db E Fb") == "C♯ E"
}

test "the name is set with real sharps and flats" {
  expect parse("bbm7b5/e").name == "B♭m7♭5/E"
  expect parse("c,eb,f#").name == "C E♭ F♯"
}

test "what isn't a chord is refused" {
  expect parse("H7") fails :unknown("H7")
  expect parse("C/") fails :unknown("C/")
  expect parse("C4 E4 G4") fails :unknown("C4")
  expect parse("C Am") fails :unknown("Am")
  expect parse("") fails :too_few_notes
  expect parse("C B#") fails :too_few_notes
  expect parse("C C# D D# E F F# G G#") fails :too_many_notes
}

test "no ending names two qualities" {
  endings = qualities.flat_map(quality => quality.endings)
  expect Set.of(endings).size == endings.size
}

test "every name that a seed can choose is read, with all of its notes" {
  for at, name in all_names() {
    expect parse(name).notes.size == qualities[at % qualities.size].degrees.words().count()
  }
}

test "any text is read or refused" (text: Text, root: Bool) {
  _ = parse(if root { "Eb" + text } else { text }) catch _ { return }
}

// Whether the text is read as the notes that the chord book finds in it, or else is refused for the
// right reason, with any word that can't be read given as it was typed.
fn is_read_as_typed(text: Str) -> Bool {
  words = text.split_in(ascii_set(" ,")).filter(word => not word.is_empty()).map(word => "{word}")
  meant = read_words(words)
  held = parse(text) catch e {
    return match meant {
      :unreadable(word) => e == :unknown(word)
      :pitches(all) => e == :too_few_notes and Set.of(all).size < 2
    }
  }

  meant is :pitches(all) and held.notes.map(note => note.pitch()) == Set.of(all).keys()
}

const symbols: List<Text> = ["C", "e", "B", "b", "H", "♭", "♯", "#", "m", "7", "9", "/", " ", ","]

test "any four symbols are read as the notes that were typed, or are refused" {
  var texts: List<Text> = [""]
  for _ in 0..4 {
    texts = texts.flat_map(text => symbols.map(symbol => text + symbol))
    expect texts.filter(text => not is_read_as_typed(text)).first_items(5) == []
  }
}

test "a chord with one slip is read as the notes that were typed, or is refused" {
  text = each("b♭m7♭5/a♭", "C7♭9", "F♯maj7♯11/C#", "Eb6/9/Bb", "BΔ7/b", "C E♭ G,bb, f♯ A♭♭")
  expect is_read_as_typed(text)

  // A slip adds a symbol, leaves one out, or changes one.
  for at in 0..=text.size {
    before = text.slice(0, at) else continue
    next_size = text[at..].char_list().first()?.utf8_size() else 0
    for after in [text[at..], text[at + next_size..]] {
      slips = symbols.map(symbol => "{before}{symbol}{after}") + ["{before}{after}"]
      expect slips.filter(slip => not is_read_as_typed(slip)) == []
    }
  }
}
