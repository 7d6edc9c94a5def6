import ./chord as chords

fn shared_out(text: Str, seed: Int) -> [Key; 8] {
  var rng = random.new(seed)
  share_out(chords.parse(text), edit rng)
}

test "two notes fill four octaves, from the bass up" {
  held = chords.parse("Eb5")
  names = shared_out("Eb5", 0).sorted_by(key => key.number).map(key => key.name_in(held)).join(" ")
  expect names == "E♭2 B♭2 E♭3 B♭3 E♭4 B♭4 E♭5 B♭5"
}

test "a sharp is in line with its natural, and higher keys are further left" {
  keyboard = Keyboard.around(shared_out("C", 0))
  x = [48, 49, 50, 52, 53].map(number => keyboard.x(Key { number }))
  expect x[0] == x[1] and x[2] == x[0] - 6 and x[4] == x[3] - 6
}

test "the keys that are played are on the keyboard, and it's on the marimba" (seed: Int) {
  keys = shared_out(each("C# C", "B A#", "C B", "F E G", "B13", "Db C D E F G A B"), seed)
  keyboard = Keyboard.around(keys)
  expect keys.all(key => keyboard.keys().has(key))
  expect keyboard.keys().all(key => 5 <= keyboard.x(key) <= marimba_width - 5)
}
