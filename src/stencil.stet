// Capital letters to cut out of card. A closed bowl would drop its middle, so A, B, D, O, P, Q and
// R are broken by bridges. Every side is straight, to suit a craft knife.
import ./plane { Point, Polygon, center, point }

pub type Capital = u8 where 'A' <= it <= 'Z'

// Returns the holes that make a letter 10 mm tall, with y running down.
pub fn stencil(letter: Capital, middle: Point) -> List<Polygon> {
  holes = corners(letter).split('/').map(hole => hole.words().map(corner))
  shift = middle - center(holes.flat_map(hole => copy hole))
  holes.map(hole => hole.map(p => p + shift))
}

fn corner(text: Str) -> Point {
  [x, y] = text.split(',').filter_map(tenths => tenths.to_float()) else panic("a corner is x,y")
  point(x, y) * 0.1
}

// These are in tenths of a millimeter from the letter's top left, with a slash between two holes.
// A stroke is about 15 wide, and a bridge 10.
table corners(letter: Capital) -> Str {
  'A' => "36,0 54,0 90,100 74,100 66,77 36,77 41,62 60,62 45,20 16,100 0,100"
  'B' => """
    0,0 25,0 25,15 15,15 15,42 25,42 25,57 15,57 15,85 25,85 25,100 0,100 /
    35,0 56,0 73,17 73,38 64,48 77,60 77,83 60,100 35,100 35,85 54,85 62,77 62,65 54,57 35,57
    35,42 50,42 58,34 58,23 50,15 35,15
    """
  'C' => """
    24,0 56,0 76,20 65,31 49,15 30,15 15,30 15,70 30,85 49,85 65,69 76,80 56,100 24,100 0,76 0,24
    """
  'D' => """
    0,0 25,0 25,15 15,15 15,85 25,85 25,100 0,100 /
    35,0 53,0 78,25 78,75 53,100 35,100 35,85 47,85 63,69 63,31 47,15 35,15
    """
  'E' => "0,0 68,0 68,15 15,15 15,42 58,42 58,57 15,57 15,85 68,85 68,100 0,100"
  'F' => "0,0 66,0 66,15 15,15 15,44 56,44 56,59 15,59 15,100 0,100"
  'G' => """
    24,0 58,0 78,20 67,31 51,15 30,15 15,30 15,70 30,85 55,85 65,75 65,63 42,63 42,48 80,48 80,81
    61,100 24,100 0,76 0,24
    """
  'H' => "0,0 15,0 15,42 61,42 61,0 76,0 76,100 61,100 61,57 15,57 15,100 0,100"
  'I' => "0,0 45,0 45,15 30,15 30,85 45,85 45,100 0,100 0,85 15,85 15,15 0,15"
  'J' => "47,0 62,0 62,80 42,100 20,100 0,80 0,64 15,64 15,74 26,85 36,85 47,74"
  'K' => "0,0 15,0 15,44 55,0 75,0 37,42 78,100 60,100 27,53 15,66 15,100 0,100"
  'L' => "0,0 15,0 15,85 64,85 64,100 0,100"
  'M' => "0,0 18,0 46,52 74,0 92,0 92,100 77,100 77,27 53,72 39,72 15,27 15,100 0,100"
  'N' => "0,0 17,0 63,72 63,0 78,0 78,100 61,100 15,28 15,100 0,100"
  'O' => """
    22,0 38,0 38,15 28,15 15,28 15,72 28,85 38,85 38,100 22,100 0,78 0,22 /
    48,0 64,0 86,22 86,78 64,100 48,100 48,85 58,85 71,72 71,28 58,15 48,15
    """
  'P' => """
    0,0 25,0 25,15 15,15 15,47 25,47 25,62 15,62 15,100 0,100 /
    35,0 55,0 73,18 73,44 55,62 35,62 35,47 49,47 58,38 58,24 49,15 35,15
    """
  'Q' => """
    22,0 38,0 38,15 28,15 15,28 15,66 28,79 47,79 47,94 22,94 0,72 0,22 /
    48,0 64,0 86,22 86,66 80,75 94,89 83,100 44,61 55,50 71,66 71,28 58,15 48,15
    """
  'R' => """
    0,0 25,0 25,15 15,15 15,43 25,43 25,58 15,58 15,100 0,100 /
    35,0 55,0 73,18 73,42 60,55 81,100 64,100 45,58 35,58 35,43 50,43 58,35 58,24 49,15 35,15
    """
  'S' => """
    17,0 54,0 71,17 60,28 47,15 23,15 15,23 15,34 23,42 55,42 73,60 73,82 55,100 18,100 0,82 11,71
    25,85 49,85 58,76 58,66 49,57 17,57 0,40 0,17
    """
  'T' => "0,0 79,0 79,15 47,15 47,100 32,100 32,15 0,15"
  'U' => "0,0 15,0 15,72 28,85 48,85 61,72 61,0 76,0 76,78 54,100 22,100 0,78"
  'V' => "0,0 16,0 44,79 72,0 88,0 53,100 35,100"
  'W' => "0,0 15,0 29,66 45,14 59,14 75,66 89,0 104,0 83,100 68,100 52,44 36,100 21,100"
  'X' => "0,0 18,0 41,36 64,0 82,0 50,50 82,100 64,100 41,64 18,100 0,100 32,50"
  'Y' => "0,0 18,0 41,42 64,0 82,0 49,58 49,100 33,100 33,58"
  'Z' => "0,0 72,0 72,15 20,85 72,85 72,100 0,100 0,85 52,15 0,15"
}
