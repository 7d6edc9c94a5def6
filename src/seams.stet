// Divides a piece that's too large for a page into a left part and a right part. The left part's
// edge is a tab that keeps its pattern, and it's glued on top of the right part's.
import ./keyboard { Key, Keyboard }
import ./measures { key_spacing, marimba_back, marimba_width }
import ./piece { Fold, Overlap, Paint, Piece }
import ./plane { Point, Polygon, center, point }
import ./svg { Ink }

// The overlap's middle is at the x of `label_at`. The tab's label goes straight on the pattern, so
// `label_ink` has to show against that.
pub data Seam { label: Text, label_at: Point, label_ink: Ink }

// This is less than a key's width, and 10 mm in a kit.
const overlap_width = 5.0

const middle = marimba_width / 2

// It runs between the two middle players. Its label is low down, behind the marimba.
pub fn wall_seam() -> Seam {
  Seam { label: "W", label_at: point(F64(middle), -12.0), label_ink: :cream }
}

// It runs along a key that isn't played. Its label is on the lip, which faces the wall.
pub fn marimba_seam(keyboard: Keyboard, keys: [Key]) -> Seam {
  label_at = point(F64(unplayed_x(keyboard, keys)), F64(marimba_back) - 2.0)
  Seam { label: "K", label_at, label_ink: :black }
}

// Eight mallets can't take all of the nine middle columns of keys.
const columns_from_middle = [0, -1, 1, -2, 2, -3, 3, -4, 4]

// Returns the x of the column that's nearest the middle, of those that have no mallet.
fn unplayed_x(keyboard: Keyboard, keys: [Key]) -> Int {
  require keys.size == 8
  claim never panics
  claim every key in keys { (keyboard.x(key) - result).abs() >= 6 }

  // A page has room for the longer part, even when the seam is this far off center.
  claim (result - marimba_width / 2).abs() <= 24

  played = keys.map(key => keyboard.x(key))
  columns = columns_from_middle.map(column => middle + key_spacing * column)
  prove any x in columns { not played.has(x) } by {
    if every x in columns { played.has(x) } { pigeonhole(columns[..], x => x, played) }
  }

  columns.first_where(x => not played.has(x)) else panic("one of the nine is free")
}

pub fn split(piece: Piece, seam: Seam) -> [Piece; 2] {
  left = Half { edge: seam.label_at.x + overlap_width / 2.0, inward: -1.0 }
  right = Half { edge: seam.label_at.x - overlap_width / 2.0, inward: 1.0 }
  shape = left.clipped(right.clipped(piece.outline))
  place = Overlap { label: seam.label, shape, label_at: seam.label_at, layer: :place }
  [
    left.part(piece, "left", Overlap { ..place, layer: :tab(seam.label_ink) }),
    right.part(piece, "right", place),
  ]
}

// All that's on one side of the line whose x is `edge`. `inward` is the direction of that side.
data Half { edge: F64, inward: F64 }

fn Half.depth_of(self, p: Point) -> F64 { @inward * (p.x - @edge) }

fn Half.has(self, p: Point) -> Bool { @depth_of(p) >= 0.0 }

fn Half.edge_between(self, a: Point, b: Point) -> Point { a.mix(b, (@edge - a.x) / (b.x - a.x)) }

// A seam keeps clear of the holes, tabs and places, so each of those is wholly on one part.
fn Half.part(self, piece: Piece, side: Str, overlap: Overlap) -> Piece {
  Piece {
    name: "{piece.name}-{side}",
    outline: @clipped(piece.outline),
    holes: piece.holes.filter(hole => @has(center(hole))),
    folds: piece.folds.filter_map(fold => @clipped_fold(fold)),
    tabs: piece.tabs.filter(tab => @has(center(tab.shape))),
    places: piece.places.filter(place => @has(center(place.shape))),
    artwork: piece.artwork
      .map(paint => Paint { ..paint, shape: @clipped(paint.shape) })
      .filter(paint => paint.shape.size >= 3),
    overlap,
  }
}

fn Half.clipped(self, polygon: [Point]) -> Polygon {
  var kept = List<Point>()
  for i, a in polygon {
    b = polygon[(i + 1) % polygon.size]
    if @has(a) { kept.push(a) }
    if @depth_of(a) * @depth_of(b) < 0.0 { kept.push(@edge_between(a, b)) }
  }

  kept
}

fn Half.clipped_fold(self, fold: Fold) -> Fold? {
  match (@has(fold.from), @has(fold.to)) {
    (true, true) => fold
    (true, false) => Fold { ..fold, to: @edge_between(fold.from, fold.to) }
    (false, true) => Fold { ..fold, from: @edge_between(fold.from, fold.to) }
    (false, false) => none
  }
}
