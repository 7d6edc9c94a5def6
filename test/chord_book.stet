// What each chord's name means, written out as a chord book has it. It shares no code with the
// program, and it transposes by letters and semitones, where the program counts fifths.

// Each row has every name for one chord on C, and then its notes. README.md lists the first names.
const chords_on_c: List<(Text, Text)> = [
  ("C Cmaj CM Cmajor", "C E G"),
  ("Cm Cmin Cminor C-", "C E♭ G"),
  ("Cdim C°", "C E♭ G♭"),
  ("Caug C+", "C E G♯"),
  ("C5", "C G"),
  ("Csus2", "C D G"),
  ("Csus4 Csus", "C F G"),
  ("C6 Cmaj6", "C E G A"),
  ("Cm6 Cmin6", "C E♭ G A"),
  ("C6/9 C69", "C E G A D"),
  ("Cadd9 Cadd2", "C E G D"),
  ("Cmadd9", "C E♭ G D"),
  ("C7", "C E G B♭"),
  ("Cmaj7 CM7 CΔ7", "C E G B"),
  ("Cm7 Cmin7 C-7", "C E♭ G B♭"),
  ("CmMaj7 Cmmaj7 CmM7", "C E♭ G B"),
  ("Cm7b5 Cø Cø7", "C E♭ G♭ B♭"),
  ("Cdim7 C°7", "C E♭ G♭ B♭♭"),
  ("C7sus4 C7sus", "C F G B♭"),
  ("C7b5", "C E G♭ B♭"),
  ("C7#5 Caug7 C+7", "C E G♯ B♭"),
  ("C7b9", "C E G B♭ D♭"),
  ("C7#9", "C E G B♭ D♯"),
  ("C7#11", "C E G B♭ F♯"),
  ("Cmaj7#11", "C E G B F♯"),
  ("C9", "C E G B♭ D"),
  ("Cmaj9 CM9", "C E G B D"),
  ("Cm9 Cmin9", "C E♭ G B♭ D"),
  ("C11", "C E G B♭ D F"),
  ("Cm11 Cmin11", "C E♭ G B♭ D F"),
  // Over a major third, a thirteenth leaves out the eleventh, which would clash with it.
  ("C13", "C E G B♭ D A"),
  ("Cmaj13 CM13", "C E G B D A"),
  ("Cm13 Cmin13", "C E♭ G B♭ D F A"),
]

// `text` is what's typed, and `keys` names the keys that have to sound, with the bass first.
pub data Entry { text: Text, keys: List<Text> }

// Returns each chord on this root, under all of its names.
pub fn entries_on(root: Str) -> List<List<Entry>> {
  chords_on_c.map(((names, notes)) => {
    keys = notes.words().map(note => transposed(note, root))
    names.words().map(name => Entry { text: root + name[1..], keys })
  })
}

pub const roots: List<Text> = ["C", "Db", "D", "Eb", "E", "F", "F#", "G", "Ab", "A", "Bb", "B"]

// Returns the chords that a seed can choose.
pub fn named() -> List<Entry> {
  roots.flat_map(root => entries_on(root).map(names => copy names[0]))
}

// Returns every chord of this many notes, with each of its notes in the bass.
pub fn of_size(size: Int) -> List<Entry> {
  var chords = List<Entry>()
  for bass in 0..12 {
    for others in 0..1 << 11 {
      var notes: List<Text> = [roots[bass]]
      for step in 0..11 {
        if ((others >> step) & 1) == 1 { notes.push(roots[(bass + 1 + step) % 12]) }
      }

      if notes.size == size { chords.push(of_notes(notes)) }
    }
  }

  chords
}

// Returns the same chord with a slash and this bass.
pub fn Entry.over(self, bass: Str) -> Entry {
  others = @keys.filter(key => semitones(key) != semitones(bass))
  Entry { text: "{@text}/{bass}", keys: [transposed("C", bass)] + others }
}

// Returns the chord that's typed as these notes, which are all different.
pub fn of_notes(notes: [Text]) -> Entry {
  Entry { text: notes.join(" "), keys: notes.map(note => transposed("C", note)) }
}

// Returns how far a note or a key's label is above C, within the octave.
pub fn semitones(note: Str) -> Int {
  sharps = note.count("♯") + note.count("#") - note.count("♭") - note.count("b")
  (natural(letter(note)) + sharps).floor_mod(12)
}

const letters = "CDEFGAB"

fn letter(note: Str) -> Int {
  letters.find(note[0]) else panic("a note starts with a letter")
}

fn natural(place: Int) -> Int { [0, 2, 4, 5, 7, 9, 11][place % 7] }

// Names the key that's as far above `root` as `note` is above C.
fn transposed(note: Str, root: Str) -> Text {
  pitch = (semitones(root) + semitones(note)) % 12
  is_sharpened = (pitch - natural(letter(root) + letter(note))).floor_mod(12) < 6
  white_key(pitch) else {
    neighbor = white_key(pitch + if is_sharpened { -1 } else { 1 }) else panic("it's a black key")
    return neighbor + if is_sharpened { "♯" } else { "♭" }
  }
}

fn white_key(pitch: Int) -> Text? {
  place = try List.filled_by(7, natural).find(pitch)
  letters[place..place + 1]
}
