// These tests shine the torch through the model that's folded from the sheet.
import vectors { vec3 }
import /test/light { chests_by_rays, figures, table_y, torch }
import /test/paper
import /test/picture
import /test/printer { model_for, sheet_for }
import /test/rays { Model }
import ./sheet { sheet }

test "the torch's light gets through the middle of every face" {
  svg = sheet_for(each("Bb Db Eb E G Ab", "Dbm7"))
  model = Model(paper.build(picture.groups(svg)))
  wall = model.pieces[0]
  lamp = torch(svg, wall)
  for hole in wall.holes() {
    // A hole starts at the crown, and the face is about 68 mm up.
    face = vec3(hole[0].x, table_y(model) - 68.0, 0.0)
    expect model.first_hit(lamp, lamp.mix(face, 1.2)) is none
  }
}

test "the torch lights at least half of every chest" {
  svg = sheet_for(each("C", "F#m", "Cm/G", "C Eb", "C Db D Eb E F F# G"))
  expect chests_by_rays(svg).filter(share => share < 0.5) == []
}

// If it found too little, a chord whose chests are 55% lit could lose the sheet that it's had.
test "the program finds a little less light on a chest than the inspector does" {
  planned = model_for(each("C", "Cm/G", "Dm", "Ab", "C# C", "B C D E F G A Eb"))
  (woven, svg) = (planned.weave, sheet(planned))
  model = Model(paper.build(picture.groups(svg)))
  for i, figure in figures(model, torch(svg, model.pieces[0])) {
    found = lit_share(woven.players[i].chest(), woven.arms)
    expect figure is some(lit) and lit.chest - 0.05 < found <= lit.chest
  }
}
