// What every page of a kit has in common. A page is laid out in the 210 by 279.4 mm that both
// papers have, and keeps 8 mm from the edges of that.
import markup
import ./chord { Chord }
import ./plane { point, rectangle }
import ./svg { caption, filled }
import ./title { program_title, title_for }

pub table Paper | width: F64 | height: F64 {
  a4            | 210.0      | 297.0
  letter        | 215.9      | 279.4
}

// The body has from here to 270 mm down, and from `left` to `right`.
pub const top = 27.0
pub const left = 10.0
pub const right = 200.0

// At this size, even a capital or a digit is 3 mm tall.
pub const smallest_type = 4.3

const bar_length = 50.0

pub fn page(chord: Chord, number: Int, count: Int, body: Html, paper: Paper) -> Text {
  numbering = "page {number} of {count}"
  var art = caption(short_name(chord), point(left, 14.5), name_size, :pink)
  art.add(caption("{program_title}, {numbering}", point(left, 22.0), smallest_type))

  bar_left = right - bar_length
  art.add(filled(rectangle(bar_left, 19.0, right, 22.0), :slate))
  art.add(caption("50 mm", point(bar_left - 2.0, 22.0), smallest_type, anchor: "end"))

  background = filled(rectangle(0.0, 0.0, paper.width, paper.height), :white)
  svg.document(
    "{title_for(chord)}, {numbering}",
    paper.width,
    paper.height,
    "{background}{svg.moved(art, point(0.0, 0.0))}{body}",
  )
}

const name_size = 5.5

// A name can be any length, since notes may be repeated, and it can't shrink as it does on the
// sheet. So one that might not fit on a line gives way to the chord's different notes.
fn short_name(chord: Chord) -> Text {
  if F64(chord.name.char_count()) * name_size <= right - left { return chord.name }
  chord.notes.map(note => note.key_name()).join(" ")
}
