// The wall that the players are cut out of. Its x is the model's, and its y is minus the height.
import ./ends { End }
import ./measures { marimba_width, wall_height, wall_overhang }
import ./patterns { Band }
import ./piece { Paint, Piece, paint }
import ./plane { Point, Polygon, diamond, point, rectangle }
import ./players { Player }
import ./stencil { stencil }
import ./strips { Strip }

const left = -F64(wall_overhang)
const right = F64(marimba_width + wall_overhang)
const top = -F64(wall_height)

pub type Initials = Text
  where it.size == 2 and it.bytes.all(c => c.is_letter()), "must be two letters from A to Z"

pub fn wall(players: [Player], strips: [Strip], initials: Initials? = none) -> Piece {
  var holes = players.map(player => player.silhouette().map(p => point(p.x, -p.y)))
  if initials is some(letters) { holes.append(letter_holes(letters)) }
  Piece {
    name: "wall",
    outline: rectangle(left, top, right, 0.0),
    holes,
    places: End.all.map(end => end.wall_place()) + strips.map(strip => strip.wall_place()),
    artwork: artwork(),
  }
}

// The wall has three columns of five diamonds, which stand between the players.
fn diamond_at(column: Int, row: Int) -> Point {
  point(F64(marimba_width * (column + 1)) / 4.0, -12.0 - 15.0 * F64(row))
}

// The letters go on the outer columns' top diamonds, which are level with the heads.
fn letter_holes(initials: Initials) -> List<Polygon> {
  capitals = initials.upper_ascii()
  stencil(capitals[0], diamond_at(0, 4)) + stencil(capitals[1], diamond_at(2, 4))
}

// The wall is dark, to hold back the torch's light and to set off the arms.
fn artwork() -> List<Paint> {
  var art: List<Paint> = [paint(rectangle(left, top, right, 0.0), :indigo)]
  for column in 0..3 {
    for row in 0..5 {
      middle = diamond_at(column, row)
      art.push(paint(diamond(middle, 6.0, 7.5), :violet))
      art.push(paint(diamond(middle, 3.2, 4.0), :indigo))
    }
  }

  art.append(Band { left, top, right, bottom: top + 4.0, count: 38 }.teeth([
    :pink,
    :yellow,
    :turquoise,
  ]))
  art.append(Band { left, top: 0.0, right, bottom: -3.0, count: 38 }.teeth([:violet]))
  art
}
