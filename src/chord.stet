// Reads chords, by name or note by note, and lets a seed choose one.
import random

// One of the twelve notes of the octave, in semitones above C.
pub type Pitch = Int where 0 <= it < 12

// A note as it's spelled, by its place on the line of fifths: F is -1, C is 0, G is 1, and a sharp
// adds 7. An interval is a distance on that line, so adding one to a root spells the note properly.
pub data Note { fifths: Int }

pub fn Note.pitch(self) -> Pitch { (@fifths * 7).floor_mod(12) }

// Returns the name of the key that plays this note, so C♭ is called B.
pub fn Note.key_name(self) -> Str {
  if @fifths < 0 { flat_names[@pitch()] } else { sharp_names[@pitch()] }
}

const sharp_names: List<Text> = ["C", "C♯", "D", "D♯", "E", "F", "F♯", "G", "G♯", "A", "A♯", "B"]
const flat_names: List<Text> = ["C", "D♭", "D", "E♭", "E", "F", "G♭", "G", "A♭", "A", "B♭", "B"]

// The first note is the bass.
pub type Chord { pub readonly name: Text, pub readonly notes: List<Note> }
  claim 2 <= @notes.size <= 8
  claim every i in 0..@notes.size {
    every j in 0..i { @notes[i].pitch() != @notes[j].pitch() }
  }

// Returns a number for the bass and the set of pitches, whatever the chord is called.
pub fn Chord.identity(self) -> Int {
  4096 * @notes[0].pitch() + @notes.sum(note => 1 << note.pitch())
}

// Returns the same chord, with the notes above the bass in a random order. That order doesn't
// depend on the one that they were given in.
pub fn Chord.shuffled(self, edit rng: random.Rng) -> Chord {
  claim result.notes[0] == @notes[0]
  claim is_permutation(result.notes, @notes)

  var notes = copy @notes
  var ranks = List.filled_by(12, pitch => pitch)
  rng.shuffle(edit ranks)
  for i in 1..notes.size {
    next = notes[i..].find_min_by(note => ranks[note.pitch()]) else panic("a note is left")
    notes.swap(i, i + next)
  }

  Chord { name: @name, notes }
}

pub type ChordError = unknown(Text) | too_few_notes | too_many_notes

pub fn ChordError.message(self) -> Text {
  match self {
    :unknown(word) => "can't read \"{word}\": give one chord, like Am7 or D/F#, or notes with no octaves, like C E G"
    :too_few_notes => "a chord needs at least two different notes"
    :too_many_notes => "eight arms can't hold more than eight different notes"
  }
}

// A kind of chord, with the endings that name it. A seed uses the first ending.
data Quality { endings: List<Text>, degrees: Text }

const qualities: List<Quality> = [
  Quality { endings: ["", "maj", "M", "major"], degrees: "1 3 5" },
  Quality { endings: ["m", "min", "minor", "-"], degrees: "1 b3 5" },
  Quality { endings: ["dim", "°"], degrees: "1 b3 b5" },
  Quality { endings: ["aug", "+"], degrees: "1 3 #5" },
  Quality { endings: ["5"], degrees: "1 5" },
  Quality { endings: ["sus2"], degrees: "1 2 5" },
  Quality { endings: ["sus4", "sus"], degrees: "1 4 5" },
  Quality { endings: ["6", "maj6"], degrees: "1 3 5 6" },
  Quality { endings: ["m6", "min6"], degrees: "1 b3 5 6" },
  Quality { endings: ["6/9", "69"], degrees: "1 3 5 6 2" },
  Quality { endings: ["add9", "add2"], degrees: "1 3 5 2" },
  Quality { endings: ["madd9"], degrees: "1 b3 5 2" },
  Quality { endings: ["7"], degrees: "1 3 5 b7" },
  Quality { endings: ["maj7", "M7", "Δ7"], degrees: "1 3 5 7" },
  Quality { endings: ["m7", "min7", "-7"], degrees: "1 b3 5 b7" },
  Quality { endings: ["mMaj7", "mmaj7", "mM7"], degrees: "1 b3 5 7" },
  Quality { endings: ["m7b5", "ø", "ø7"], degrees: "1 b3 b5 b7" },
  Quality { endings: ["dim7", "°7"], degrees: "1 b3 b5 bb7" },
  Quality { endings: ["7sus4", "7sus"], degrees: "1 4 5 b7" },
  Quality { endings: ["7b5"], degrees: "1 3 b5 b7" },
  Quality { endings: ["7#5", "aug7", "+7"], degrees: "1 3 #5 b7" },
  Quality { endings: ["7b9"], degrees: "1 3 5 b7 b2" },
  Quality { endings: ["7#9"], degrees: "1 3 5 b7 #2" },
  Quality { endings: ["7#11"], degrees: "1 3 5 b7 #4" },
  Quality { endings: ["maj7#11"], degrees: "1 3 5 7 #4" },
  Quality { endings: ["9"], degrees: "1 3 5 b7 2" },
  Quality { endings: ["maj9", "M9"], degrees: "1 3 5 7 2" },
  Quality { endings: ["m9", "min9"], degrees: "1 b3 5 b7 2" },
  Quality { endings: ["11"], degrees: "1 3 5 b7 2 4" },
  Quality { endings: ["m11", "min11"], degrees: "1 b3 5 b7 2 4" },
  Quality { endings: ["13"], degrees: "1 3 5 b7 2 6" },
  Quality { endings: ["maj13", "M13"], degrees: "1 3 5 7 2 6" },
  Quality { endings: ["m13", "min13"], degrees: "1 b3 5 b7 2 4 6" },
]

const roots: List<Text> = ["C", "Db", "D", "Eb", "E", "F", "F#", "G", "Ab", "A", "Bb", "B"]

// Reads a chord's name, such as "Am7" or "D/F#", or several notes, such as "C E G" or "c,e,g".
pub fn parse(text: Str) -> Chord {
  spaced = text.replace(",", " ")
  words = spaced.words().list()
  var notes = List<Note>()
  if words is [name] {
    notes = notes_of_name(name) else fail ChordError.unknown(name)
  } else {
    for word in words {
      notes.push(whole_note(word) else fail ChordError.unknown(word))
    }
  }

  chord_of(words.map(with_signs).join(" "), notes)
}

// Returns the name of every quality on every root.
pub fn all_names() -> List<Text> {
  roots.flat_map(root => qualities.map(quality => root + quality.endings[0]))
}

pub fn from_seed(seed: Int) -> Chord {
  var rng = random.new(seed)
  name = rng.choice(all_names()) else panic("there are chords to choose from")
  parse(name) catch _ { panic("every listed name can be read") }
}

fn chord_of(name: Str, spelled: [Note]) -> Chord {
  var notes = List<Note>()
  for note in spelled {
    if not notes.any(earlier => earlier.pitch() == note.pitch()) { notes.push(note) }
  }

  if notes.size < 2 { fail ChordError.too_few_notes }
  if notes.size > 8 { fail ChordError.too_many_notes }
  Chord { name, notes }
}

fn notes_of_name(name: Str) -> List<Note>? {
  if name.cut_last('/') is (upper, some(lower)) and whole_note(lower) is some(bass) {
    var notes: List<Note> = [bass]
    notes.append(try notes_from_root(upper))
    return notes
  }

  notes_from_root(name)
}

fn notes_from_root(name: Str) -> List<Note>? {
  (root, ending) = try leading_note(name)
  quality = try qualities.first_where(quality => quality.endings.any(known => known == ending))
  quality.degrees.words().map(degree => Note { fifths: root.fifths + interval(degree) })
}

// Returns how many fifths there are from the root to a degree such as "b3".
fn interval(degree: Str) -> Int {
  number = degree[degree.size - 1]
  place = "4152637".find(number) else panic("a degree ends with a number from 1 to 7")
  place - 1 + 7 * (degree.count("#") - degree.count("b"))
}

fn whole_note(word: Str) -> Note? {
  (note, rest) = try leading_note(word)
  if rest.is_empty() { note } else { none }
}

// Reads a letter with its sharps or flats, and returns the text that follows them too, with # and b
// for its signs.
fn leading_note(word: Str) -> (Note, Text)? {
  letter = try word.get(0)
  place = try "fcgdaeb".bytes.find(letter.lower_ascii())

  // A ♭ means the same as a b only after the letter, since the letter b is the note B.
  rest = word[1..].replace("♯", "#").replace("♭", "b")
  end = rest.skip(0, accidentals)
  signs = rest[..end]
  (Note { fifths: place - 1 + 7 * (signs.count("#") - signs.count("b")) }, rest[end..])
}

const accidentals = ascii_set("#b")

// Sets a word that has been read in print, so that "bb7/f" becomes "B♭7/F".
fn with_signs(word: Str) -> Text {
  word.split('/')
    .map(part => part[..1].upper_ascii() + part[1..].replace("b", "♭"))
    .join("/")
    .replace("#", "♯")
}
