// These tests compare the preview with the model that's folded from the sheet.
import /test/preview_inspector { mismatches }
import /test/printer { model_for, sheet_for }
import ./sheet { sheet }

test "the preview shows the sheet's model, and the light of the sheet's torch" {
  model = model_for(each("Am7", "Ab", "C# C", "B C D E F G A Eb"))
  expect mismatches(preview(model), sheet(model), 1.5).first_items(3) == []
}

test "a preview's light doesn't match a torch that's been moved" {
  model = model_for("Am7")
  (from, to) = each(
    ("80 cm behind", "-80 cm behind"),
    ("80 cm behind", "75 cm behind"),
    ("35 cm up", "36 cm up"),
  )
  found = mismatches(preview(model), sheet(model).replace(from, to), 3.0)
  expect not found.is_empty()
  expect found.all(wrong => wrong.shown is :light | :dark and wrong.expected is :light | :dark)
}

test "a preview that leaves out an arm doesn't match" {
  model = model_for("Am7")

  // Arm 8 is the last piece that the preview defines.
  kept = preview(model).lines().filter(line => not line.contains("<use href='#piece-11'"))
  found = mismatches(kept.join("\n"), sheet(model), 3.0)
  expect not found.is_empty() and found.all(wrong => wrong.expected == :piece("arm-8"))
}

test "the preview has the sheet's initials, lit in the wall and on the table" {
  (words, initials) = each(("Am7", "JM"), ("C# C", "BW"))
  model = model_for(words, initials)
  expect mismatches(preview(model), sheet(model), 1.5).first_items(3) == []
}

test "a preview that leaves out the initials doesn't match, in the wall or on the table" {
  model = model_for("Am7")
  found = mismatches(preview(model), sheet_for("Am7", "JM"), 1.5)
  expect found.any(wrong => wrong.expected is :hole)
    and found.any(wrong => wrong.expected is :light)
}
