test "the resonators lengthen toward the bass, and only the legs reach the table" {
  tips = resonators().map(resonator => resonator.tip)
  expect tips.is_sorted() and tips.all(tip => tip < floor - 1.0)
  expect lower_edge().filter(p => p.y == floor).map(p => p.x) == [0.0, 7.0, 171.0, 178.0]
}
