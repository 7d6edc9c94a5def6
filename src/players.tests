import /test/shapes { is_inside }

test "each shoulder is a level edge of the hole" {
  player = Player { role: each(Role.all), lean: each(-1, 0, 1) }
  outline = player.silhouette()
  for shoulder in shoulders([player]) {
    left = outline.find(point(F64(shoulder.x - 3), F64(shoulder.height)))
    right = outline.find(point(F64(shoulder.x + 3), F64(shoulder.height)))
    expect left is some(i) and right is some(j) and (i - j).abs() == 1
  }
}

test "however they lean, the players keep to their own parts of the wall" {
  player = Player { role: each(Role.all), lean: each(-1, 0, 1) }
  expect player.silhouette().all(p => (p.x - F64(player.role.x)).abs() < 18.0 and 6.0 <= p.y < 83.0)
}

test "a chest's rows run from edge to edge of the hole, for 8 mm below the higher shoulder" {
  player = Player { role: each(Role.all), lean: each(-1, 0, 1) }
  (outline, rows) = (player.silhouette(), player.chest())
  top = F64(player.role.shoulder_height + player.lean.abs())
  expect rows.size == 80
  for i, row in rows {
    expect (row.height - (top - 0.05 - 0.1 * F64(i))).abs() < 1e-9
    xs = [row.left - 0.001, row.left + 0.001, row.right - 0.001, row.right + 0.001]
    expect xs.map(x => is_inside(point(x, row.height), outline)) == [false, true, true, false]
  }
}
