import /test/printer { model_for }

test "there's one gauge for each angle on the arms, whichever way they fold" {
  // These arms have both ▲20° and ▼20°, and no 50°.
  found = gauges(model_for("Em7b5").strips)
  expect found.map(gauge => gauge.degrees) == [20, 30, 40, 60, 70, 80]
}

test "a gauge's corner fits inside its fold" {
  (degrees, inside) = each((20, 160.0), (50, 130.0), (80, 100.0))
  [corner, first, .., last] = Gauge { degrees }.fan(side_length) else panic("a fan has a rim")
  (a, b) = (first - corner, last - corner)
  expect (a.cross(b).atan2(a.dot(b)).to_degrees() - inside).abs() < 1e-9
  expect min(a.length(), b.length()) >= 12.0
}
