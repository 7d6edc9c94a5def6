// Shines the torch through the folded model, from where the sheet's instructions put it.
import vectors { vec2, vec3 }
import ./paper { Folded }
import ./picture { Group, number }
import ./rays { Obstacles }
import ./shade { lit_share, shadows_of }
import ./shapes { Flat, Solid, cell_middles, extent, is_inside }

// Returns how many centimeters up and behind the instructions put the torch, if they have all of
// these words. The torch is taken to be a point, in line with the middle of the wall, and what's
// found with it only holds for a builder who has been told the same.
pub fn torch_asked_for(groups: [Group]) -> (F64, F64)? {
  (up, behind) = centimeters(groups)
  words = "hold a small light {up} cm up, {behind} cm behind the wall's middle."
  if groups.any(group => group.prose().contains(words)) { (up, behind) } else { none }
}

fn centimeters(groups: [Group]) -> (F64, F64) {
  prose = groups.map(group => group.prose()).join(" ")
  up = word_before(prose, " cm up") else panic("the torch has no height")
  behind = word_before(prose, " cm behind the wall") else panic("the torch has no distance")
  (number(up), number(behind))
}

fn word_before(text: Str, phrase: Str) -> Str? {
  text[..try text.find_bytes(phrase)].cut_last(' ').1
}

// The folded model, with the torch in its place.
pub data Room { model: Folded, obstacles: Obstacles, torch: Solid }

pub fn Room.new(take model: Folded) -> Room {
  Room { obstacles: Obstacles(model.pieces()), torch: torch(model.groups, model), model }
}

// Returns where these instructions put the torch, behind this model.
pub fn torch(instructions: [Group], model: Folded) -> Solid {
  (up, behind) = centimeters(instructions)
  (low, high) = extent(model.wall.outline())
  vec3((low.x + high.x) / 2.0, model.table_y() - 10.0 * up, 10.0 * behind)
}

// A head, with its neck, starts this far above the higher shoulder, and a chest ends this far
// below.
const collar_height = 2.0
const chest_height = 8.0

// This is the owner's figure.
const min_chest_share = 0.5

// Each player's head and chest come down on the table within half a meter. The frame shades none of
// either, and the arms shade none of the head and at most half of the chest.
pub fn Room.has_four_figures(self) -> Bool {
  @figures().all(found => {
    found is some(figure) and figure.head == 1.0 and figure.chest >= min_chest_share
  })
}

// The share of each part that's lit, by area.
pub data Figure { head: F64, chest: F64 }

// Returns a figure for each player, or none if it has no shoulder or its light is lost to the
// frame.
pub fn Room.figures(self) -> List<Figure?> {
  hinges = @model.arms.map(arm => arm.position(arm.creases[0].from))
  shadows = @model.arms.flat_map(arm => shadows_of(arm, @torch))
  @model.wall.players().map(hole => {
    (low, high) = extent(hole)
    top = try hinges.filter(hinge => low.x <= hinge.x <= high.x).map(hinge => hinge.y).min()
    upper_body = points_in(hole, low.y, top) + points_in(hole, top, top + chest_height)
    if not upper_body.all(p => @clears_frame(p)) { return none }
    Figure {
      head: lit_share(hole, low.y, top - collar_height, shadows),
      chest: lit_share(hole, top, top + chest_height, shadows),
    }
  })
}

// Returns points all over the part of a hole that's between two levels.
fn points_in(hole: [Flat], top: F64, bottom: F64) -> List<Flat> {
  (low, high) = extent(hole)
  cell_middles(vec2(low.x, top), vec2(high.x, bottom), 1.0).filter(p => is_inside(p, hole))
}

// Whether the light through this point of the wall is headed for the table, and isn't stopped by
// the frame.
fn Room.clears_frame(self, p: Flat) -> Bool {
  // The ray starts just past the wall, since `p` may be on the very edge of the hole.
  start = @torch.mix(vec3(p.x, p.y, 0.0), 1.0001)
  landing = @torch.mix(start, (@model.table_y() - @torch.y) / (start.y - @torch.y))
  hits_frame = @obstacles.first_hit(start, landing) is some(piece) and not piece.is_arm()
  -500.0 < landing.z < 0.0 and not hits_frame
}
