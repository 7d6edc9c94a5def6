// Shines the torch through the folded model, from where the sheet's instructions put it.
import vectors { vec2, vec3 }
import ./paper { Cutout }
import ./picture { between, number }
import ./rays { Model }
import ./shapes { Flat, Solid, extent, is_inside }

// The torch is in line with the middle of the wall.
pub fn torch(svg: Str, wall: Cutout) -> Solid {
  behind = between(svg, "a torch ", " cm behind the wall") else panic("the torch has no distance")
  up = between(svg, "the wall and ", " cm up") else panic("the torch has no height")
  (low, high) = extent(wall.outline())
  vec3((low.x + high.x) / 2.0, high.y - 10.0 * number(up), 10.0 * number(behind))
}

pub fn table_y(model: Model) -> F64 { extent(model.pieces[0].outline()).1.y }

// A head, with its neck, starts this far above the higher shoulder, and a chest ends this far
// below.
const collar_height = 2.0
const chest_height = 8.0

// The arms are in front of the chests, so their shadows have to cross those. This floor isn't from
// the spec: it was set from the darkest chest that the program made.
const min_chest_share = 1.0 / 8.0

// Each player's head and chest come down on the table within half a meter. The frame shades none of
// either, and the arms shade none of the head and leave some of the chest.
pub fn throws_four_figures(model: Model, torch: Solid) -> Bool {
  wall = model.pieces[0]
  hinges = model.pieces[4..].map(arm => arm.position(arm.creases[0].from))
  wall.holes().all(hole => {
    (low, high) = extent(hole)
    shoulders = hinges.filter(hinge => low.x <= hinge.x <= high.x).map(hinge => hinge.y)
    top = shoulders.min() else return false
    levels = [low.y, top - collar_height, top, top + chest_height]
    shares =
      List.filled_by(3, i => lit_share(model, torch, points_in(hole, levels[i], levels[i + 1])))
    shares is [some(head), some(_), some(chest)] and head == 1.0 and chest >= min_chest_share
  })
}

// Returns points all over the part of a hole that's between two levels.
fn points_in(hole: [Flat], top: F64, bottom: F64) -> List<Flat> {
  (low, high) = extent(hole)
  var points = List<Flat>(), y = top + 0.5
  while y < bottom {
    var x = low.x + 0.5
    while x < high.x {
      if is_inside(vec2(x, y), hole) { points.push(vec2(x, y)) }
      x += 1.0
    }

    y += 1.0
  }

  points
}

// Returns the share of these points on the wall whose light gets past the arms, or none if any of
// it hits the frame or misses the table.
fn lit_share(model: Model, torch: Solid, points: [Flat]) -> F64? {
  var lit = 0
  for p in points {
    // The ray starts just past the wall, since `p` may be on the very edge of the hole.
    start = torch.mix(vec3(p.x, p.y, 0.0), 1.0001)
    landing = torch.mix(start, (table_y(model) - torch.y) / (start.y - torch.y))
    if not -500.0 < landing.z < 0.0 { return none }
    match model.first_hit(start, landing) {
      none => lit += 1
      some(piece) => if piece < 4 { return none }
    }
  }

  F64(lit) / F64(points.size)
}
