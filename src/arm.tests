// These take millimeters.
fn section(x: Int, depth: Int, height: Int) -> Section {
  Section { left: (x - 2) * mm, right: (x + 2) * mm, depth: depth * mm, height: height * mm }
}

// Makes an arm whose forearm is centered on this height.
fn arm(from_x: Int, height: Int, to_x: Int) -> Arm {
  elbow = Joint { depth: 12 * mm, height: (height + 5) * mm }
  wrist = Joint { depth: 36 * mm, height: (height - 5) * mm }
  Arm(section(from_x, 0, 62), elbow, wrist, section(to_x, 48, 26))
}

test "an arm's panels are as long as Pythagoras says, and its flat strip is straight" {
  panels = arm(10, 48, 70).panels
  expect panels.map(panel => panel.length) == [15_000, 26_000, 20_808]
  expect panels[0].far.left == 8000 + 60_000 * 15_000 / 61_808
  expect panels[1].at(24 * mm).height == 48_000
  expect (panels[0].descent() - 36.87).abs() < 0.01
}

test "arms may cross at different heights, or run side by side" {
  expect are_clear(arm(10, 58, 70), arm(70, 32, 10))
  expect are_clear(arm(10, 44, 10), arm(16, 44, 16))
}

test "arms may not cross at one height, graze each other or end together" {
  expect not are_clear(arm(10, 44, 70), arm(70, 44, 10))
  expect not are_clear(arm(10, 45, 70), arm(70, 44, 10))
  expect not are_clear(arm(10, 44, 10), arm(14, 44, 14))
  expect not are_clear(arm(10, 58, 40), arm(70, 32, 40))
}
