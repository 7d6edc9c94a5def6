// Inspects the initials in a sheet's wall, which is printed upright and as the audience sees it.
import ./letter_book { read_letter }
import ./lettering { corners_of, is_cuttable, overlap }
import ./paper { Cutout }
import ./picture { Group }
import ./shapes { Flat, distance_to_segment, extent, inset, middle, sides }

// This is the owner's figure.
const min_clearance = 2.0

// The shortest head is this tall, from the crown to the base of the neck.
const head_height = 13.0

// Returns the holes in each half of the wall that has any, from the left.
fn letters(wall: Cutout) -> List<List<List<Flat>>> {
  halves = [true, false].map(is_left => {
    wall.letter_holes().filter(hole => (hole[0].x < middle(wall.outline()).x) == is_left)
  })

  halves.filter(holes => not holes.is_empty())
}

pub fn read_initials(wall: Cutout) -> Text {
  letters(wall).map(holes => read_letter(holes)).join("")
}

// The instructions mention letters if there are any, and only then.
pub fn tells_what_to_cut(groups: [Group], wall: Cutout) -> Bool {
  groups.any(group => group.says("letters out of the wall")) != wall.letter_holes().is_empty()
}

// The letters are white, as the instructions say.
pub fn can_be_cut(wall: Cutout, printed: Group) -> Bool {
  letters(wall).all(holes => is_cuttable(holes)) and wall.letter_holes().all(hole => {
    inset(hole, 0.1).all(p => printed.seen_at(p)?.ink() == "#ffffff")
  })
}

pub fn are_in_place(wall: Cutout) -> Bool {
  if wall.letter_holes().is_empty() { return true }
  [first, second] = letters(wall).map(holes => corners_of(holes)) else return false
  [a, b, c, d] = wall.players().sorted_by(hole => middle(hole).x) else return false
  obstacles = wall.players() + wall.places.map(place => copy place.corners)
  is_between_heads(first, a, b)
    and is_between_heads(second, c, d)
    and (extent(first).0.y - extent(second).0.y).abs() < 0.001
    and wall.letter_holes().all(hole => {
      gap(hole, wall.outline()) >= min_clearance
        and obstacles.all(other => gap(hole, other) >= min_clearance and not overlap(hole, other))
    })
}

// The middle of the letter is level with some part of each head.
fn is_between_heads(letter: [Flat], left: [Flat], right: [Flat]) -> Bool {
  (low, high) = extent(letter)
  level = (low.y + high.y) / 2.0
  head(left).all(p => p.x < low.x)
    and head(right).all(p => high.x < p.x)
    and [extent(left).0.y, extent(right).0.y].all(crown => crown < level < crown + head_height)
}

fn head(player: [Flat]) -> List<Flat> {
  crown = extent(player).0.y
  player.filter(p => p.y < crown + head_height)
}

// Returns the least distance between two loops that don't cross.
fn gap(a: [Flat], b: [Flat]) -> F64 { min(corner_gap(a, b), corner_gap(b, a)) }

fn corner_gap(corners: [Flat], other: [Flat]) -> F64 {
  var least = F64.infinity()
  for (from, to) in sides(other) {
    for p in corners { least = min(least, distance_to_segment(p, from, to)) }
  }

  least
}
