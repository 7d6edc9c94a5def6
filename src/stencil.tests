import /test/letter_book { read_letter }
import /test/lettering { is_cuttable }
import ./plane { points, rectangle }

test "every letter is 10 mm tall, with wide strokes, and no middle that falls out" {
  expect is_cuttable(stencil(u8(each('A'..='Z')), point(30.0, 20.0)))
}

test "the inspector notices a letter that can't be cut" {
  stem = rectangle(0.0, 0.0, 1.2, 10.0)
  expect is_cuttable([stem, rectangle(2.2, 0.0, 7.0, 1.2)])

  pinched = points([(0.0, 0.0), (4.0, 0.0), (1.1, 5.0), (4.0, 10.0), (0.0, 10.0)])
  expect not is_cuttable([pinched])
  expect not is_cuttable([rectangle(0.0, 0.0, 1.1, 10.0)])
  expect not is_cuttable([rectangle(0.0, 0.0, 1.2, 9.9)])
  expect not is_cuttable([stem, rectangle(2.1, 0.0, 7.0, 1.2)])
  expect not is_cuttable([stem, rectangle(-4.0, 4.0, 5.0, 6.0)])

  // This is an O with no bridges.
  expect not is_cuttable([rectangle(0.0, 0.0, 8.0, 10.0), rectangle(1.5, 1.5, 6.5, 8.5)])
}

test "every letter reads as itself" {
  letter = u8(each('A'..='Z'))
  expect read_letter(stencil(letter, point(30.0, 20.0))) == "{Char(letter)}"
}

test "the inspector doesn't accept a letter that's mirrored or upside down" {
  letter = each("FJLP".bytes)
  (across, down) = each((-1.0, 1.0), (1.0, -1.0), (-1.0, -1.0))
  holes = stencil(letter, point(0.0, 0.0))
  flipped = holes.map(hole => hole.map(p => point(across * p.x, down * p.y)))
  expect read_letter(flipped) != "{Char(letter)}"
}
