// Estimates how wide a line of lettering is, as a multiple of its font's size.
//
// There are two estimates, since neither could do the other's job. A kit's pages have room to spare
// but may have any chord's name, so they get one that's generous for every letter. The sheet's
// instructions fill their lines, and wouldn't fit by that one, but their words are fixed.

// This is a little generous for Helvetica.
pub fn generous_width(words: Str) -> F64 { words.char_list().sum(letter => widths(letter).1) }

// This is close for ordinary prose, in the font that a machine may use in place of Helvetica.
pub fn close_width(words: Str) -> F64 {
  fallback_widening * words.char_list().sum(letter => widths(letter).0)
}

// A machine that has no Helvetica or Arial may use DejaVu Sans, which is this much wider.
const fallback_widening = 1.14

// Returns a letter's width in Helvetica, or an average one for a capital, and then a generous
// width.
table widths(letter: Char) -> (F64, F64) {
  'i' or 'l' or '\''              => (0.222, 0.4)
  'j'                             => (0.222, 0.6)
  ' ' or ',' or '.' or 'f' or 't' => (0.278, 0.4)
  'r'                             => (0.333, 0.4)
  'c' or 'k' or 's' or 'v' or 'x' or 'y' or 'z' => (0.5, 0.6)
  'm' or 'w'                      => (0.833, 0.9)
  'a'..='z' or '0'..='9' or '°'   => (0.556, 0.6)
  else                            => (0.7, 1.0)
}
