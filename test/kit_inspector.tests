// These tests spoil a kit in one way or another, and check that the inspector notices.
import ./printer { printout, sheet_for }

// Returns the faults once `from` is replaced on the page with this number.
fn faults_with(kit: Printout, number: Int, from: Str, to: Str) -> List<Fault> {
  var spoiled = copy kit
  spoiled.pages[number - 1] = kit.pages[number - 1].replace(from, to)
  expect spoiled != kit
  faults(spoiled)
}

test "the inspector notices a page that's wrong" {
  kit = printout("C", :letter)
  expect faults(Printout { ..kit, paper: "a4" }) == [:wrong_paper]
  expect faults_with(kit, 3, "page 3 of 7", "page 2 of 7") == [:heading_is_wrong]
  expect faults_with(kit, 3, ">C<", ">D<") == [:heading_is_wrong]
  expect faults_with(kit, 3, "150,19 ", "149,19 ") == [:heading_is_wrong]
  expect faults_with(kit, 1, "translate(10,222)", "translate(10,226)") == [:too_near_the_edge]
  expect faults_with(kit, 1, "In a dark room, ", "In a dark room, ".repeat(4))
    == [:too_near_the_edge]
  expect faults_with(kit, 6, "translate(181,27)", "translate(161,27)") == [:pieces_collide]
  expect faults_with(kit, 7, "font-size='2.15'", "font-size='1.4'") == [:lettering_is_illegible]
  expect faults_with(kit, 2, "fill='#fff4d6'>W", "fill='#1c1230'>W") == [:lettering_is_illegible]
  expect faults_with(kit, 4, "fill='#6b6480'", "fill='#1c1230'") == [:cut_marks_mislead]
}

test "the inspector notices a kit that isn't the sheet's model" {
  kit = printout("C")
  expect faults(Printout { ..kit, sheet: printout("C/E").sheet }).has(:shape_differs)
  expect faults_with(kit, 6, "scale(2)", "scale(1.999)").has(:shape_differs)
  expect faults_with(
    kit,
    5,
    "'0.25' stroke-dasharray='1.6 0.5 0.3 0.5'",
    "'0.25' stroke-dasharray='0.5 0.5'",
  ) == [:shape_differs]
  expect faults_with(kit, 3, "fill='#4a358c'", "fill='#35246b'") == [:pattern_differs]
  expect faults_with(kit, 1, "scale(2)", "scale(1.8)") == [:fold_marks_mislead]
}

test "the inspector notices a seam that's wrong" {
  kit = printout("C")
  overlap = "points='86.5,-88 91.5,-88 91.5,0 86.5,0'"
  expect faults_with(kit, 2, ">W<", ">K<").has(:tab_is_unmatched)
  expect faults_with(kit, 2, "{overlap} fill='none'", "{overlap} fill='#35246b'")
    == [:pattern_differs]
  expect faults_with(kit, 3, overlap, "points='87.5,-88 92.5,-88 92.5,0 87.5,0'")
    .has(:shape_differs)
  expect faults_with(kit, 3, overlap, "points='86.5,-88 91.5,-88 91.5,0 86.5,-1'")
    .has(:seam_is_unsound)

  // The first overlap is too narrow, and the second reaches a player.
  for wrong in ["87,-88 90.5,-88 90.5,0 87,0", "86.5,-88 99,-88 99,0 86.5,0"] {
    pages = kit.pages.map(svg => svg.replace(overlap, "points='{wrong}'"))
    expect faults(Printout { ..kit, pages }).has(:seam_is_unsound)
  }
}

test "the inspector notices a gauge that's wrong" {
  kit = printout("Em7b5")
  expect faults_with(kit, 6, ">40°<", ">50°<") == [:gauges_are_wrong]
  expect faults_with(kit, 6, "(181,27)", "(181,27) scale(0.7)").has(:gauges_are_wrong)
  expect faults_with(kit, 6, "class='cut' points='0,0 16", "class='cut' points='0,0 15")
    == [:gauges_are_wrong]
  expect faults_with(kit, 7, "40°<", "50°<").has(:gauges_are_wrong)
}

test "the inspector notices steps or a guide that would mislead" {
  kit = printout("C")
  var reordered = copy kit.steps
  reordered.swap(1, 2)
  for steps in [reordered, kit.steps.map(step => step.replace("under 5", "over 5"))] {
    expect faults(Printout { ..kit, steps }) == [:steps_are_wrong, :guide_misleads]
  }

  expect faults_with(kit, 1, "160 cm", "80 cm") == [:guide_misleads]
  expect faults_with(kit, 1, "small light", "light") == [:guide_misleads]
  expect faults_with(kit, 1, "lines up with", "lies along") == [:guide_misleads]
  expect faults_with(kit, 1, "mallet under", "mallet over") == [:guide_misleads]
  expect faults_with(kit, 1, "#ff9626", "#58b4ff") == [:guide_misleads]
}

test "the inspector notices a kit whose initials aren't the sheet's" {
  kit = printout("C", initials: "JM")
  expect faults(Printout { ..kit, sheet: sheet_for("C", "JN") }).has(:shape_differs)
  expect faults_with(kit, 1, "white letters", "white players") == [:guide_misleads]
}
