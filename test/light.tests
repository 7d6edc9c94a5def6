import ./paper { fold }
import ./printer { sheet_for }

pub fn room_for(words: Str) -> Room { Room(fold(sheet_for(words))) }

// Whether the torch's ray through this point of the wall gets past the model.
pub fn is_lit(room: Room, p: Flat) -> Bool {
  room.obstacles.first_hit(room.torch, room.torch.mix(vec3(p.x, p.y, 0.0), 1.2)) is none
}

// Returns how much of each chest is lit, by following a ray through every 0.2 mm of it.
pub fn chests_by_rays(room: Room) -> List<F64> {
  hinges = room.model.arms.map(arm => arm.position(arm.creases[0].from).y)
  List.filled_by(4, player => {
    hole = room.model.wall.holes()[player]
    corner = vec2(extent(hole).0.x, min(hinges[2 * player], hinges[2 * player + 1]))
    chest = cell_middles(corner, corner + vec2(40.0, 8.0), 0.2).filter(p => is_inside(p, hole))
    lit = chest.count(p => is_lit(room, p))
    F64(lit) / F64(chest.size)
  })
}

test "the inspector's areas agree with its rays" {
  room = room_for(each("C", "Cm/G", "Dm"))
  by_rays = chests_by_rays(room)
  for i, figure in room.figures() {
    expect figure is some(lit) and (lit.chest - by_rays[i]).abs() < 0.01
  }
}
