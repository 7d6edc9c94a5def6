// These tests read what the sheet and a kit's guide tell the builder.
import /test/light { torch_asked_for }
import /test/paper { fold }
import /test/picture
import /test/printer { model_for, sheet_for }
import /test/shapes { extent }
import /test/type_widths { close_width }
import ./kit { Kit }
import ./title { program_title }

fn guide_for(words: Str) -> Text { Kit(model_for(words)).pages(:a4)[0] }

test "the sheet and the guide ask for a small light, behind the middle of the wall" {
  expect torch_asked_for(picture.groups(sheet_for("Am7", "JM"))) == (35.0, 80.0)
  expect torch_asked_for(picture.groups(guide_for(each("Am7", "C")))) == (70.0, 160.0)
}

// Returns all the words of a picture, as they're read from one line to the next.
fn words_in(svg: Str) -> Text { picture.groups(svg).map(part => part.prose()).join(" ") }

// Arm 1's wrist slants so much that a gauge which is square to it has only 3 mm on the card.
test "the guide says to look along a crease, and not to lay the arm on the gauge" {
  told = words_in(guide_for("Cmaj7"))
  expect told.contains("Look along the crease") and not told.contains("lies along")
}

// Arm 2 is above F5's place, but arm 5's step doesn't name it.
test "the guide warns that a mallet's place may be under an earlier arm" {
  expect words_in(guide_for("Ebm9")).contains("An earlier arm may be above a mallet's place")
}

test "the instructions fit between the margins and above the wall, in lettering of 2.7 mm" {
  initials: Initials? = each(none, "JM")
  folded = fold(sheet_for("C", initials))
  wall_top = extent(folded.wall.outline()).0.y
  header =
    folded.groups.first_where(part => part.says(program_title)) else panic("there's a header")

  // The title and the chord's name come first.
  expect header.marks.size > 2
  for line in header.marks[2..] {
    (start, size) = (line.points[0], picture.measure(line.element, "font-size"))
    end = start.x + size * close_width(line.words())
    expect size >= 2.7
      and 8.0 <= start.x
      and end <= 202.0
      and start.y + 0.25 * size < wall_top - 1.0
  }
}
