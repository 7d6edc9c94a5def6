test "each shoulder is a level edge of the hole" {
  player = Player { role: each(Role.all), lean: each(-1, 0, 1) }
  outline = player.silhouette()
  for shoulder in shoulders([player]) {
    left = outline.find(point(F64(shoulder.x - 3), F64(shoulder.height)))
    right = outline.find(point(F64(shoulder.x + 3), F64(shoulder.height)))
    expect left is some(i) and right is some(j) and (i - j).abs() == 1
  }
}

test "however they lean, the players keep to their own parts of the wall" {
  player = Player { role: each(Role.all), lean: each(-1, 0, 1) }
  expect player.silhouette().all(p => (p.x - F64(player.role.x)).abs() < 18.0 and 6.0 <= p.y < 83.0)
}
