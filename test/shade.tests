import /src/plane { rectangle }

test "the dark counts once where shadows overlap, and only inside the hole" {
  hole = rectangle(0.0, 0.0, 8.0, 20.0)
  dark = [rectangle(-5.0, 0.0, 3.0, 30.0), rectangle(1.0, 0.0, 4.0, 30.0)]
  expect lit_share(hole, 4.0, 12.0, dark) == 0.5
  expect lit_share(hole, 4.0, 12.0, dark + [rectangle(6.0, 11.0, 9.0, 15.0)]) == 30.0 / 64.0
  expect lit_share(hole, 4.0, 12.0, [rectangle(0.0, 12.0, 8.0, 20.0)]) == 1.0
}
