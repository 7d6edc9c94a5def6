import ./paper
import ./picture
import ./printer { sheet_for }

// Returns how much of each chest is lit, by following a ray through every 0.2 mm of it.
pub fn chests_by_rays(svg: Str) -> List<F64> {
  model = Model(paper.build(picture.groups(svg)))
  lamp = torch(svg, model.pieces[0])
  hinges = model.pieces[4..].map(arm => arm.position(arm.creases[0].from).y)
  List.filled_by(4, player => {
    hole = model.pieces[0].holes()[player]
    corner = vec2(extent(hole).0.x, min(hinges[2 * player], hinges[2 * player + 1]))
    grid =
      List.filled_by(200 * 40, i => corner + vec2(F64(i % 200) + 0.5, F64(i / 200) + 0.5) * 0.2)
    chest = grid.filter(p => is_inside(p, hole))
    lit = chest.count(p => model.first_hit(lamp, lamp.mix(vec3(p.x, p.y, 0.0), 1.2)) is none)
    F64(lit) / F64(chest.size)
  })
}

test "the inspector's areas agree with its rays" {
  svg = sheet_for(each("C", "Cm/G", "Dm"))
  model = Model(paper.build(picture.groups(svg)))
  by_rays = chests_by_rays(svg)
  for i, figure in figures(model, torch(svg, model.pieces[0])) {
    expect figure is some(lit) and (lit.chest - by_rays[i]).abs() < 0.01
  }
}
