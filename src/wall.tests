import /test/initials { are_in_place, can_be_cut, read_initials }
import /test/paper { Cutout, read_piece }
import /test/picture { Group }
import /test/printer { model_for }
import ./players { Role }
import ./svg

fn printed(piece: Piece) -> (Cutout, Group) {
  group = picture.groups(svg.document("", 0.0, 0.0, "<g id='wall'>\n{piece.draw()}</g>\n"))[0]
  (read_piece(group, []) else panic("it has a name"), group)
}

// A player's hole and places depend only on the lean, and these chords have every lean of each.
const every_lean: List<Text> = ["C", "D", "E", "G7"]

test "the chords that the letters are tried with have each player in each lean" {
  seen = every_lean.flat_map(name => copy model_for(name).weave.players)
  expect Set.of(seen.map(player => (Int(player.role), player.lean))).size == 12
}

test "every letter fits in both places, however the players lean" {
  model = model_for(each(every_lean))
  for i in 0..26 {
    initials = "{Char(u8('A' + i))}{Char(u8('Z' - i))}"
    (cutout, group) = printed(wall(model.weave.players, model.strips, initials))
    expect read_initials(cutout) == initials
    expect are_in_place(cutout) and can_be_cut(cutout, group)
  }
}

test "the inspector notices a letter that's out of place" {
  // The bajo leans toward the second letter, with the brim of his sombrero.
  players = Role.all.map(role => Player { role, lean: -1 })
  right_wall = wall(players, [], "LW")
  expect are_in_place(printed(right_wall).0)

  (first, second) = each(
    (point(0.0, 0.0), point(0.5, 0.0)),
    (point(0.0, 0.5), point(0.0, 0.0)),
    (point(0.0, 15.0), point(0.0, 15.0)),
    (point(-38.0, 0.0), point(0.0, 0.0)),
  )
  var wrong = copy right_wall
  for edit p in wrong.holes[4] { p += first }
  for edit p in wrong.holes[5] { p += second }
  expect not are_in_place(printed(wrong).0)
}
