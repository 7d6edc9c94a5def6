import ./piece { Patch, paint }
import ./plane { bounds, rectangle }

fn sample() -> Piece {
  Piece {
    name: "sample",
    outline: rectangle(0.0, 0.0, 40.0, 10.0),
    holes: [rectangle(2.0, 2.0, 4.0, 4.0)],
    folds: [
      Fold { from: point(0.0, 5.0), to: point(40.0, 5.0), direction: :mountain },
      Fold { from: point(35.0, 0.0), to: point(35.0, 10.0), direction: :valley },
    ],
    places: [Patch { label: "P", shape: rectangle(30.0, 1.0, 33.0, 4.0), ink: :pink }],
    artwork: [
      paint(rectangle(0.0, 0.0, 17.5, 10.0), :yellow),
      paint(rectangle(17.5, 0.0, 40.0, 10.0), :pink),
    ],
  }
}

fn sample_parts() -> [Piece; 2] {
  split(sample(), Seam { label: "S", label_at: point(20.0, 2.0), label_ink: :black })
}

test "both parts have the overlap, as a tab on the left one and a place on the right" {
  [left, right] = sample_parts()
  expect left.outline == rectangle(0.0, 0.0, 22.5, 10.0)
  expect right.outline == rectangle(17.5, 0.0, 40.0, 10.0)
  expect left.overlap?.layer == :tab(:black) and right.overlap?.layer == :place
  for part in [left, right] {
    expect part.overlap?.shape == rectangle(17.5, 0.0, 22.5, 10.0)
  }
}

test "folds and patterns run up to each part's edge, and other marks go with their own part" {
  [left, right] = sample_parts()
  expect left.folds.map(fold => (fold.from.x, fold.to.x)) == [(0.0, 22.5)]
  expect right.folds.map(fold => (fold.from.x, fold.to.x)) == [(17.5, 40.0), (35.0, 35.0)]
  expect left.artwork.map(paint => bounds(paint.shape).1.x) == [17.5, 22.5]
  expect right.artwork.map(paint => paint.ink) == [:pink]
  expect (left.holes.size, right.holes.size) == (1, 0)
  expect (left.places.size, right.places.size) == (0, 1)
}

test "the marimba's seam finds the one free column when the mallets crowd the middle" {
  // These are the nine naturals from C4 to D5, so G4 is in the middle.
  naturals = [48, 50, 52, 53, 55, 57, 59, 60, 62].map(number => Key { number })
  keyboard = Keyboard.around(naturals)
  free = each(naturals)
  expect unplayed_x(keyboard, naturals.filter(key => key != free)) == keyboard.x(free)
}
