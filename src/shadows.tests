// These tests shine the torch through the model that's folded from the sheet.
import vectors { vec2 }
import /test/light { Room, chests_by_rays, is_lit, room_for }
import /test/paper { fold }
import /test/printer { model_for }
import ./sheet { sheet }

test "the torch's light gets through the middle of every face" {
  room = room_for(each("Bb Db Eb E G Ab", "Dbm7"))
  for hole in room.model.wall.holes() {
    // A hole starts at the crown, and the face is about 68 mm up.
    expect is_lit(room, vec2(hole[0].x, room.model.table_y() - 68.0))
  }
}

test "the torch lights at least half of every chest" {
  room = room_for(each("C", "F#m", "Cm/G", "C Eb", "C Db D Eb E F F# G"))
  expect chests_by_rays(room).filter(share => share < 0.5) == []
}

// If it found too little, a chord whose chests are 55% lit could lose the sheet that it's had.
test "the program finds a little less light on a chest than the inspector does" {
  planned = model_for(each("C", "Cm/G", "Dm", "Ab", "C# C", "B C D E F G A Eb"))
  for i, figure in Room(fold(sheet(planned))).figures() {
    found = lit_share(planned.weave.players[i].chest(), planned.weave.arms)
    expect figure is some(lit) and lit.chest - 0.05 < found <= lit.chest
  }
}
