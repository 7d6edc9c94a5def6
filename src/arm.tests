// These take millimeters.
fn section(x: Int, depth: Int, height: Int) -> Section {
  Section { left: (x - 2) * mm, right: (x + 2) * mm, depth: depth * mm, height: height * mm }
}

fn arm(from_x: Int, elbow_height: Int, to_x: Int) -> Arm {
  elbow = Elbow { depth: 24 * mm, height: elbow_height * mm }
  Arm(section(from_x, 0, 62), elbow, section(to_x, 48, 26))
}

test "an arm is made of a 7-24-25 triangle and the distance that's left" {
  raised = arm(10, 55, 70)
  expect raised.upper_length == 25_000 and raised.fore_length == 37_643
  expect raised.elbow.left == 31_945
  expect raised.at(12 * mm).height == 58_500
  expect raised.bend() > 30.0 and arm(10, 30, 70).bend() < -30.0
}

test "arms may cross at different heights, or run side by side" {
  expect are_clear(arm(10, 58, 70), arm(70, 32, 10))
  expect are_clear(arm(10, 44, 10), arm(16, 44, 16))
}

test "arms may not cross at one height, graze each other or end together" {
  expect not are_clear(arm(10, 44, 70), arm(70, 44, 10))
  expect not are_clear(arm(10, 45, 70), arm(70, 44, 10))
  expect not are_clear(arm(10, 44, 10), arm(15, 44, 15))
  expect not are_clear(arm(10, 58, 40), arm(70, 32, 40))
}
