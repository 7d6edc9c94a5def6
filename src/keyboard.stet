// Shares a chord out over eight keys, and lays out the keyboard around them. As on a Guatemalan
// marimba, each sharp is in line with its natural, and the bass is at the audience's right.
import random
import ./chord { Chord, Pitch }
import ./measures { key_spacing, marimba_back, marimba_front, marimba_width }

// A key's number counts semitones from C0.
pub data Key { number: Size }

pub fn Key.pitch(self) -> Pitch { @number % 12 }

pub fn Key.is_sharp(self) -> Bool { @pitch() is 1 | 3 | 6 | 8 | 10 }

// Returns the depth at which a mallet's head rests on the key.
pub fn Key.strike_depth(self) -> Int {
  if @is_sharp() { 59 } else { 50 }
}

// Counts the naturals from C0 to this key's own.
fn Key.column(self) -> Int {
  7 * (@number / 12) + [0, 0, 1, 1, 2, 3, 3, 4, 4, 5, 5, 6][@pitch()]
}

// Returns a name such as B♭3, spelled as the chord spells it. The key has to be in the chord.
pub fn Key.name_in(self, chord: Chord) -> Text {
  note = chord.notes.first_where(note => note.pitch() == @pitch()) else panic("it's in the chord")
  "{note.key_name()}{@number / 12}"
}

pub spec fn plays(keys: [Key], chord: Chord) -> Bool {
  keys.size == 8 and are_different(keys) and sound_just(keys, chord) and have_bass(keys, chord)
}

spec fn are_different(keys: [Key]) -> Bool {
  every i in 0..keys.size {
    every j in 0..i { keys[i] != keys[j] }
  }
}

// Whether the keys play all of the chord, and nothing else.
spec fn sound_just(keys: [Key], chord: Chord) -> Bool {
  has_all = every note in chord.notes {
    any key in keys { key.pitch() == note.pitch() }
  }

  has_no_other = every key in keys {
    any note in chord.notes { key.pitch() == note.pitch() }
  }

  has_all and has_no_other
}

// Whether the lowest key plays the chord's bass.
spec fn have_bass(keys: [Key], chord: Chord) -> Bool {
  any low in keys {
    low.pitch() == chord.notes[0].pitch() and keys.all(key => key.number >= low.number)
  }
}

pub spec fn are_within_four_octaves(keys: [Key]) -> Bool {
  every low in keys {
    every high in keys { high.number - low.number < 48 }
  }
}

pub proof fn plays_in_any_order(keys: [Key], dealt: [Key], chord: Chord) {
  require plays(keys, chord) and is_permutation(dealt, keys)
  claim plays(dealt, chord)
}

// Returns eight keys from the four octaves above the bass, which comes first.
pub fn share_out(chord: Chord, edit rng: random.Rng) -> [Key; 8] {
  claim plays(result, chord)
  claim are_within_four_octaves(result)

  order = chord.shuffled(edit rng)
  var octaves: [Octave; 8] = [0; 8]
  for i in 1..8 { octaves[i] = rng.below(4) }
  keys_in_order(order, octaves)
}

// An octave, counted from the bass.
type Octave = Int where 0 <= it < 4

// Goes round the notes until there are eight keys. Each note starts in its own octave, and is
// doubled in the next ones, wrapping round from the highest to the lowest.
fn keys_in_order(chord: Chord, octaves: [Octave; 8]) -> [Key; 8] {
  require octaves[0] == 0
  claim every i in 0..8 {
    every j in 0..i { result[i] != result[j] }
  }

  claim every key in result { 0 <= key.number - result[0].number < 48 }
  claim every i in 0..8 {
    result[i].pitch() == chord.notes[i % chord.notes.size].pitch()
  }

  claim every i in 0..chord.notes.size { result[i].pitch() == chord.notes[i].pitch() }

  var keys = [Key { number: 0 }; 8]
  bass = chord.notes[0].pitch()
  for i in 0..8 {
    (round, at) = (i / chord.notes.size, i % chord.notes.size)
    keys[i] = key_above(bass, (octaves[at] + round) % 4, chord.notes[at].pitch())
  }

  keys
}

fn key_above(bass: Pitch, octave: Octave, pitch: Pitch) -> Key {
  Key { number: 12 * (2 + octave) + pitch + if pitch < bass { 12 } else { 0 } }
}

// Four octaves can start on a sharp and end on a natural, which takes one more column than 4 × 7.
const column_count = 29

// A keyboard has at least one of the 63 naturals from C0 to B8.
type Column = Int where -column_count < it < 63

pub type Keyboard { first_column: Column }

// Returns the keyboard that has these keys in its middle.
pub fn Keyboard.around(keys: [Key]) -> Keyboard {
  claim if are_within_four_octaves(keys) {
    every key in keys { result.has(key) }
  }

  columns = keys.map(key => key.column())
  low = columns.min() else panic("there are keys")
  high = columns.max() else panic("there are keys")
  Keyboard { first_column: low - (column_count - (high - low + 1)) / 2 }
}

pub fn Keyboard.has(self, key: Key) -> Bool { 0 <= key.column() - @first_column < column_count }

// Returns every key, from the lowest.
pub fn Keyboard.keys(self) -> List<Key> {
  piano = List.filled_by(108, number => Key { number })
  piano.filter(key => @has(key))
}

// Returns the x of the key's middle.
pub fn Keyboard.x(self, key: Key) -> Int {
  marimba_width / 2 + key_spacing * (column_count / 2 - (key.column() - @first_column))
}

// A mallet's head is a little over 5 mm across. These two say that it can't hang off the marimba,
// or lie on another, and they don't depend on how the keys are laid out.
pub proof fn is_struck_on_the_marimba(keyboard: Keyboard, key: Key) {
  require keyboard.has(key)
  claim 3 <= keyboard.x(key) <= marimba_width - 3
  claim marimba_back + 3 <= key.strike_depth() <= marimba_front - 3
}

pub proof fn are_struck_apart(keyboard: Keyboard, a: Key, b: Key) {
  require a != b
  claim (keyboard.x(a) - keyboard.x(b)).abs() >= 6
    or (a.strike_depth() - b.strike_depth()).abs() >= 6
}
