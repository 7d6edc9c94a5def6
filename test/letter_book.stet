// Reads a letter that's been cut out, by comparing it with an alphabet of dots.
import vectors { vec2 }
import ./lettering { corners_of }
import ./shapes { Flat, distance_to_segment, extent, is_inside, sides }

const alphabet = "ABCDEFGHIJKLMNOPQRSTUVWXYZ"

const book = """
  ..#..  ####.  .###.  ####.  #####  #####  .###.  #...#  #####  ....#  #...#  #....  #...#
  .#.#.  #...#  #...#  #...#  #....  #....  #...#  #...#  ..#..  ....#  #..#.  #....  ##.##
  .#.#.  #...#  #....  #...#  #....  #....  #....  #...#  ..#..  ....#  #.#..  #....  ##.##
  .#.#.  ####.  #....  #...#  ####.  ####.  #.###  #####  ..#..  ....#  ##...  #....  #.#.#
  .###.  #...#  #....  #...#  #....  #....  #...#  #...#  ..#..  #...#  #.#..  #....  #.#.#
  #...#  #...#  #...#  #...#  #....  #....  #...#  #...#  ..#..  #...#  #..#.  #....  #...#
  #...#  ####.  .###.  ####.  #####  #....  .###.  #...#  #####  .###.  #...#  #####  #...#

  #...#  .###.  ####.  .###.  ####.  .###.  #####  #...#  #...#  #...#  #...#  #...#  #####
  ##..#  #...#  #...#  #...#  #...#  #...#  ..#..  #...#  #...#  #.#.#  .#.#.  .#.#.  ....#
  ##..#  #...#  #...#  #...#  #...#  #....  ..#..  #...#  .#.#.  #.#.#  .#.#.  .#.#.  ...#.
  #.#.#  #...#  ####.  #...#  ####.  .###.  ..#..  #...#  .#.#.  #.#.#  ..#..  ..#..  ..#..
  #..##  #...#  #....  #.#.#  #.#..  ....#  ..#..  #...#  .#.#.  ##.##  .#.#.  ..#..  .#...
  #..##  #...#  #....  #..#.  #..#.  #...#  ..#..  #...#  ..#..  .#.#.  .#.#.  ..#..  #....
  #...#  .###.  #....  .##.#  #...#  .###.  ..#..  .###.  ..#..  .#.#.  #...#  ..#..  #####
  """

// Returns the letter that's most like the holes, as they are on the page.
pub fn read_letter(holes: [List<Flat>]) -> Text {
  // The outer dots are in the middles of the outer strokes.
  (low, high) = extent(corners_of(holes))
  first = low + vec2(0.7, 0.7)
  size = high - low - vec2(1.4, 1.4)
  var misfits = List.filled(alphabet.size, 0.0)
  rows = book.lines().filter(line => not line.is_empty())
  for i, row in rows {
    for column in 0..5 {
      gap = gap_to(holes, first + vec2(size.x * F64(column) / 4.0, size.y * F64(i % 7) / 6.0))
      for j, dots in row.words().list() {
        misfits[13 * (i / 7) + j] += if dots[column] == '#' { gap } else { max(0.0, 0.7 - gap) }
      }
    }
  }

  best = misfits.find_min_by(misfit => misfit) else panic("there are letters")
  alphabet[best..=best]
}

fn gap_to(holes: [List<Flat>], p: Flat) -> F64 {
  if holes.any(hole => is_inside(p, hole)) { return 0.0 }
  gaps = holes.flat_map(hole => sides(hole)).map(((from, to)) => distance_to_segment(p, from, to))
  gaps.min() else panic("a hole has sides")
}
