// A piece of paper to cut out, with its marks. Its x runs right and its y down, seen from the
// printed side. Every joint is made the same way: the back of a tab goes on a printed place.
import markup
import ./plane { Point, Polygon, bounds, center, heading }
import ./svg { Ink, coordinates }

// A mountain fold brings the crease toward you, and a valley fold takes it away.
pub table Direction | dashes: Str       | sign: Str {
  mountain          | "1.6 0.5 0.3 0.5" | "▲"
  valley            | "0.5 0.5"         | "▼"
}

// `degrees` is how far the paper turns from flat. It's printed at `note_at`, if there is one.
pub data Fold {
  from: Point,
  to: Point,
  direction: Direction,
  degrees: F64 = 90.0,
  note_at: Point? = none,
}

// A tab or its place. The two have the same label, and list their corners in the same order.
pub data Patch { label: Text, shape: Polygon, ink: Ink }

// Where one part of a divided piece overlaps the other. The tab is in full view once it's glued, so
// it keeps the pattern, and only has a label in this ink.
pub data Overlap { label: Text, shape: Polygon, label_at: Point, layer: Layer }
pub type Layer = tab(Ink) | place

// One shape of a piece's pattern.
pub data Paint { shape: Polygon, ink: Ink, is_key: Bool = false }

pub fn paint(shape: [Point], ink: Ink) -> Paint { Paint { shape, ink } }

pub data Piece {
  name: Text,
  outline: Polygon,
  holes: List<Polygon> = [],
  folds: List<Fold> = [],
  tabs: List<Patch> = [],
  places: List<Patch> = [],
  overlap: Overlap? = none,
  artwork: List<Paint>,  // The later shapes cover the earlier.
  slant: F64 = 0.0,      // The line at this angle to the x axis is level on the sheet.
}

// Returns a tab on the fold from `from` to `to`, which sticks out by `out`. Its corners are cut
// off.
pub fn flap(from: Point, to: Point, out: Point) -> Polygon {
  taper = (to - from).normalize_or_zero() * 1.0
  [from, from + out + taper, to + out - taper, to]
}

// The size of the angles that are printed by a piece's folds, unless it's given another.
const usual_angle_size = 2.0

// Draws the piece turned clockwise and enlarged, with the top left of its bounds at `corner`.
pub fn Piece.placed(
  self,
  corner: Point,
  degrees: F64,
  scale: F64 = 1.0,
  angle_size: F64 = usual_angle_size,
) -> Html {
  (low, _) = bounds(@outline.map(p => p.rotate(heading(degrees)) * scale))
  var place = "translate({coordinates([corner - low])}) rotate({svg.number(degrees)})"
  if scale != 1.0 { place.add(" scale({svg.number(scale)})") }
  "<g id='{@name}' transform='{place}'>\n{@draw(angle_size)}</g>\n"
}

pub fn Piece.draw(self, angle_size: F64 = usual_angle_size) -> Html {
  var marks: Html = ""
  for shape in @artwork { marks.add(shape.draw()) }
  if @overlap is some(overlap) { marks.add(overlap.draw()) }
  for place in @places { marks.add(place.draw_place()) }
  for tab in @tabs { marks.add(tab.draw_tab()) }
  for fold in @folds {
    marks.add(fold.draw())
    at = fold.note_at else continue
    marks.add(
      svg.label("{fold.direction.sign}{fold.degrees.to_fixed(0)}°", at, angle_size, degrees: @slant)
    )
  }

  for hole in @holes { marks.add(cut(hole, "#ffffff")) }
  marks.add(cut(@outline, "none"))
  marks
}

fn Paint.draw(self) -> Html {
  if not @is_key { return svg.filled(@shape, @ink) }
  "<polygon class='key' points='{coordinates(@shape)}' fill='{@ink.hex}'/>\n"
}

pub fn cut(outline: [Point], fill: Str) -> Html {
  "<polygon class='cut' points='{coordinates(outline)}' fill='{fill}' stroke='{Ink.black.hex}' stroke-width='0.2'/>\n"
}

pub fn Fold.draw(self) -> Html {
  "<polyline class='{@direction.name}' points='{coordinates([@from, @to])}' stroke='{Ink.black.hex}' stroke-width='0.25' stroke-dasharray='{@direction.dashes}'/>\n"
}

const label_size = 2.3

fn Patch.draw_tab(self) -> Html {
  "<polygon class='tab' points='{coordinates(@shape)}' fill='{@ink.hex}'/>\n{@draw_label()}"
}

// A place is gray, since white would look like waste to cut away. Its rim has its tab's color.
fn Patch.draw_place(self) -> Html {
  "<polygon class='place' points='{coordinates(@shape)}' fill='{Ink.gray.hex}' stroke='{@ink.hex}' stroke-width='0.4'/>\n{@draw_label()}"
}

fn Patch.draw_label(self) -> Html { svg.label(@label, center(@shape), label_size) }

// The place has no rim, which would show beside the tab.
fn Overlap.draw(self) -> Html {
  (class, fill, ink): (Str, Str, Ink) = match @layer {
    :tab(ink) => ("tab", "none", ink)
    :place => ("place", Ink.gray.hex, :black)
  }

  label = svg.label(@label, @label_at, label_size, ink)
  "<polygon class='{class}' points='{coordinates(@shape)}' fill='{fill}'/>\n{label}"
}
