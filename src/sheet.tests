// These tests fold the sheet that's printed, with an inspector that knows nothing of the program.
import /test/inspector { faults }
import ./chord as chords

test "the sheet folds into a model that keeps every rule" {
  (text, pitches) = each(
    ("C", copy [0, 4, 7][..]),
    ("Am7", copy [9, 0, 4, 7][..]),
    ("D/F#", copy [6, 2, 9][..]),
    ("Bbm7b5", copy [10, 1, 4, 8][..]),
    ("G5", copy [7, 2][..]),
    ("C# C", copy [1, 0][..]),
    ("E F", copy [4, 5][..]),
    ("C A B", copy [0, 9, 11][..]),  // This had no weave when each octave held just two keys.
    ("B C D E F G A Eb", copy [11, 0, 2, 4, 5, 7, 9, 3][..]),
  )
  expect faults(sheet(chords.parse(text)), pitches) == []
}

fn first_replaced(svg: Str, from: Str, to: Str) -> Text {
  (before, some(after)) = svg.cut_text(from) else panic("the sheet has that text")
  before + to + after
}

test "the inspector notices a sheet that's wrong" {
  svg = sheet(chords.parse("C"))
  c_major = [0, 4, 7]
  expect faults(svg, [0, 3, 7]) == [:wrong_notes]
  expect faults(svg, [4, 0, 7]) == [:wrong_notes]
  expect faults(first_replaced(svg, "translate(16,116)", "translate(16,126)"), c_major)
    == [:pieces_collide_on_sheet]
  expect faults(svg.replace(">R<", ">Q<"), c_major).has(:tab_is_unmatched)
  expect faults(first_replaced(svg, "0°<", "2°<"), c_major).has(:tab_misses_its_place)
  expect faults(first_replaced(svg, "'cut' points='", "'cut' points='22,-90 "), c_major)
    .has(:wall_falls_apart)
  expect faults(svg.replace(" 7,94 ", " 7,95 "), c_major) == [:falls_over]
  expect faults(svg.replace("35 cm up", "80 cm up"), c_major) == [:light_is_blocked]
}

test "the inspector notices arms that pass through each other" {
  svg = sheet(chords.parse("C"))
  (before, some(rest)) = svg.cut_text("<g id='arm-1'") else panic("there's an arm")
  (first_arm, _) = rest.cut_text("</g>")
  doubled = before + "<g id='arm-9'" + first_arm + "</g>\n<g id='arm-1'" + rest
  expect faults(doubled, [0, 4, 7]).has(:arms_touch)
}
