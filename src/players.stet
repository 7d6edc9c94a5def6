// The four musicians, as outlines on the wall. A point's y is its height above the table.
import random
import ./plane { Point, Polygon, bounds, heading, point, points }
import ./shadows { Span, row_height }

type Headwear = bare | headdress | fedora | sombrero

// The players stand in this order from the audience's left, and are named for their parts.
pub table Role | x: Int | shoulder_height: Int | headwear: Headwear | has_skirt: Bool {
  piccolo      | 22     | 60                   | :bare              | false
  tiple        | 67     | 61                   | :headdress         | true
  centro       | 111    | 63                   | :fedora            | false
  bajo         | 156    | 62                   | :sombrero          | false
}

// A player leans to the audience's left (-1) or right (1), or stands straight.
pub data Player { role: Role, lean: Int } where -1 <= lean <= 1

pub fn band(edit rng: random.Rng) -> List<Player> {
  claim result.size == 4

  Role.all.map(role => Player { role, lean: rng.between(-1, 1) })
}

// The middle of the level edge where an arm leaves the hole.
pub data Shoulder { x: Int, height: Int }

pub const shoulder_width = 6
const shoulder_offset = 10

// `side` is -1 for the shoulder on the audience's left, and 1 for the other.
fn Player.shoulder(self, side: Int) -> Shoulder {
  Shoulder {
    x: @role.x + @lean + side * shoulder_offset,
    height: @role.shoulder_height - side * @lean,
  }
}

// Each player has two shoulders in a row, and they're counted from the audience's left.
pub spec fn shoulder_at(players: [Player], i: Int) -> Shoulder {
  players[i / 2].shoulder(if i % 2 == 0 { -1 } else { 1 })
}

// Returns every shoulder, from the audience's left.
pub fn shoulders(players: [Player]) -> List<Shoulder> {
  claim result.size == 2 * players.size
  claim every i in 0..result.size { result[i] == shoulder_at(players, i) }

  var all = List<Shoulder>()
  for player in players { all.extend([player.shoulder(-1), player.shoulder(1)]) }
  all
}

// Returns the hole to cut. It has no arms, and it's a single loop, so it leaves no loose islands.
pub fn Player.silhouette(self) -> Polygon {
  var outline = @half(1)
  left = @half(-1)
  outline.append(left[1..left.size - 1].reversed())
  outline
}

const floor = 6.0
const head_tilt_degrees = 9.0

// Returns the middle of the neck's base.
fn Player.neck(self) -> Point {
  point(F64(@role.x) + 1.3 * F64(@lean), F64(@role.shoulder_height) + 2.0)
}

fn Player.half_head(self, side: Int) -> Polygon {
  tilt = heading(-head_tilt_degrees * F64(@lean))
  head(@role.headwear).map(p => @neck() + point(F64(side) * p.x, p.y).rotate(tilt))
}

// Returns a span at the base of the neck that's as wide as the head and its hat.
pub fn Player.under_head(self) -> Span {
  (low, high) = bounds(@half_head(-1) + @half_head(1))
  Span { left: low.x, right: high.x, height: @neck().y }
}

const chest_height = 8.0

// Returns the rows of the hole from the level of the higher shoulder down to `chest_height` below.
pub fn Player.chest(self) -> List<Span> {
  top = F64(max(@shoulder(-1).height, @shoulder(1).height))
  (left, right) = (@half(-1), @half(1))
  count = (chest_height / row_height).round().to_int() else panic("the height is finite")
  List.filled_by(count, row => {
    height = top - row_height * (F64(row) + 0.5)
    Span { left: x_at(left, height), right: x_at(right, height), height }
  })
}

// Returns where one side of the outline first comes down past a height that's below the crown.
fn x_at(side: [Point], height: F64) -> F64 {
  i = side.find_where(p => p.y < height) else panic("the outline goes down to the floor")
  (above, below) = (side[i - 1], side[i])
  above.mix(below, (above.y - height) / (above.y - below.y)).x
}

// Returns one side of the outline, from the crown to between the legs.
fn Player.half(self, side: Int) -> Polygon {
  outward = F64(side)
  lean = F64(@lean)
  var outline = @half_head(side)

  shoulder = @shoulder(side)
  for p in shoulder_line() {
    outline.push(point(F64(shoulder.x) + outward * p.x, F64(shoulder.height) + p.y))
  }

  // The hips swing out against the lean, and the feet stay put.
  waist = @neck().y - 23.0 - floor
  for p in lower_body(@role.has_skirt) {
    outline.push(point(F64(@role.x) + outward * p.x - 1.6 * lean * p.y, floor + waist * p.y))
  }

  outline
}

// Returns half a head, from the crown down to the neck, which is at the origin.
fn head(headwear: Headwear) -> Polygon {
  top = match headwear {
    :bare => points([(0.0, 13.2), (1.9, 12.9), (3.5, 11.9), (4.6, 10.3), (5.0, 8.3)])
    :headdress => points([
      (0.0, 17.0),
      (3.2, 16.6),
      (6.0, 15.3),
      (7.8, 13.3),
      (8.3, 11.0),
      (7.3, 8.9),
      (4.9, 7.6),
    ])
    :fedora => points([
      (0.0, 14.4),
      (2.2, 15.2),
      (4.2, 14.6),
      (4.9, 10.5),
      (8.4, 10.2),
      (8.2, 8.9),
      (4.8, 8.3),
    ])
    :sombrero => points([
      (0.0, 17.4),
      (2.2, 17.0),
      (3.8, 15.6),
      (4.9, 11.0),
      (9.0, 11.0),
      (12.6, 12.2),
      (11.8, 10.1),
      (8.8, 8.9),
      (4.8, 8.4),
    ])
  }

  top + points([(4.8, 6.0), (4.2, 3.8), (3.2, 2.2), (2.4, 1.4), (2.4, 0.0)])
}

// Returns the shoulder and the ribs, with the middle of the shoulder's level edge at the origin.
fn shoulder_line() -> Polygon {
  edge = F64(shoulder_width) / 2.0
  points([(-edge, 0.0), (edge, 0.0), (3.3, -1.8), (2.7, -4.2), (0.6, -7.2), (-0.8, -11.5)])
}

// Returns half of what's below the waist. A y of 1 is the waist, and 0 is the floor.
fn lower_body(has_skirt: Bool) -> Polygon {
  if has_skirt {
    points([
      (6.2, 1.0),
      (8.4, 0.82),
      (11.5, 0.2),
      (5.6, 0.18),
      (5.2, 0.08),
      (8.0, 0.03),
      (8.0, 0.0),
      (2.0, 0.0),
      (2.0, 0.18),
      (0.0, 0.18),
    ])
  } else {
    points([
      (7.4, 1.0),
      (8.6, 0.78),
      (8.4, 0.42),
      (7.8, 0.09),
      (11.0, 0.03),
      (11.0, 0.0),
      (3.0, 0.0),
      (2.4, 0.42),
      (0.0, 0.7),
    ])
  }
}
