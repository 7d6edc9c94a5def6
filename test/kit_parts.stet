// Glues a kit's seams by their labels, and lays each piece over the same piece of the chord's
// sheet, at half its printed size. Points here are on the sheet, unless they're said to be on a
// page.
import vectors { vec2 }
import ./legend { Crease }
import ./paper { Cutout, Patch }
import ./picture { Group, Placement }
import ./rays { agrees }
import ./shapes { Flat, box_gap, cell_middles, distance_to_segment, extent, is_inside, sides }

const scale = 2.0
const tolerance = 0.01

// Something to cut out, with all that's printed on it.
pub data Printed { cutout: Cutout, group: Group }

// `to_page` says where a point of the sheet is on this part's page.
data Part { printed: Printed, to_page: Placement }

fn Part.on_sheet(self, points: [Flat]) -> List<Flat> { points.map(p => @to_page.undo(p)) }

data Seam { label: Text, tab: List<Flat>, place: List<Flat> }

// The part with the seam's tab comes first, since it's on top.
pub type Glued { original: Printed, parts: List<Part>, seam: Seam? = none }

pub fn Glued.is_arm(self) -> Bool { @original.cutout.is_arm() }
pub fn Glued.part_count(self) -> Int { @parts.size }

// Finds the kit's parts for one piece of the sheet. The top one is lined up by a patch that the
// sheet has too, and any other goes wherever the seam's tab and place put it.
pub fn glue(original: Printed, kit: [Printed]) -> Glued? {
  found = kit.filter(part => shared_patch(original.cutout, part.cutout) is not none)
  top = try found.max_by(part => new_tabs(original.cutout, part.cutout).size)
  (small, large) = try shared_patch(original.cutout, top.cutout)
  upper = Part { printed: top, to_page: enlargement(small, large) }
  if found.size == 1 { return Glued { original, parts: [upper] } }

  [tab] = new_tabs(original.cutout, top.cutout) else return none
  [bottom] = found.filter(part => part != top) else return none
  place = try bottom.cutout.places.first_where(place => place.label == tab.label)
  overlap = upper.on_sheet(tab.corners)
  lower = Part { printed: bottom, to_page: enlargement(overlap, place.corners) }
  seam = Seam { label: tab.label, tab: overlap, place: lower.on_sheet(place.corners) }
  Glued { original, parts: [upper, lower], seam }
}

fn new_tabs(original: Cutout, part: Cutout) -> List<Patch> {
  part.tabs.filter(tab => not original.tabs.any(known => known.label == tab.label))
}

// Returns the corners of a tab or a place that both have, first on the sheet and then on the page.
fn shared_patch(original: Cutout, part: Cutout) -> (List<Flat>, List<Flat>)? {
  for (smalls, larges) in [
    (original.tabs[..], part.tabs[..]),
    (original.places[..], part.places[..]),
  ] {
    for small in smalls {
      large = larges.first_where(large => large.label == small.label) else continue
      return (small.corners, large.corners)
    }
  }

  none
}

// Lines up two shapes by two of their corners. It always doubles, and it never mirrors.
fn enlargement(small: [Flat], large: [Flat]) -> Placement {
  from = (small[small.size / 2] - small[0]).normalize_or_zero()
  to = (large[large.size / 2] - large[0]).normalize_or_zero()
  x = vec2(from.dot(to), from.cross(to)) * scale
  turned = Placement { x, y: vec2(-x.y, x.x) }
  Placement { ..turned, origin: large[0] - turned.apply(small[0]) }
}

fn coincide(a: [Flat], b: [Flat]) -> Bool {
  a.size == b.size and every i in 0..a.size { (a[i] - b[i]).length() < tolerance }
}

fn is_on(p: Flat, from: Flat, to: Flat) -> Bool { distance_to_segment(p, from, to) < tolerance }

// The seam's tab lands on its place, and lies on nothing else that's needed. The overlap is 8 mm
// wide at its middle, and on both sides of each fold that it crosses.
pub fn Glued.has_a_sound_seam(self) -> Bool {
  seam = @seam else return true
  (low, high) = extent(seam.tab)
  piece = @original.cutout
  needed = piece.holes() + (piece.tabs + piece.places).map(patch => copy patch.corners)
  crossed = piece.creases.filter(crease => box_gap([crease.from, crease.to], seam.tab) < 0.0)
  levels = crossed.flat_map(crease => [crease.from.y - 1.0, crease.from.y + 1.0])
  coincide(seam.tab, seam.place)
    and needed.all(shape => box_gap(shape, seam.tab) > 0.5)
    and scale * (high.x - low.x) >= 8.0
    and (levels + [(low.y + high.y) / 2.0]).all(y => {
      [vec2(low.x + tolerance, y), vec2(high.x - tolerance, y)].all(p => {
        is_inside(p, seam.tab) and @parts.all(part => part.has_paper_at(p))
      })
    })
}

fn Part.has_paper_at(self, p: Flat) -> Bool { @printed.cutout.has_paper_at(@to_page.apply(p)) }

pub fn Glued.has_the_same_shape(self) -> Bool {
  outline = @original.cutout.outline()
  corners = @parts.flat_map(part => part.on_sheet(part.printed.cutout.outline()))
  outline.all(p => corners.any(corner => (corner - p).length() < tolerance))
    and corners.all(p => sides(outline).any(((from, to)) => is_on(p, from, to)))
    and @has_the_same_marks()
    and @parts.all(part => part.has_creases_of(@original.cutout))
}

// A hole, a tab, a place or some words.
data Feature { kind: Text, label: Text, points: List<Flat> }

fn features(printed: Printed) -> List<Feature> {
  piece = printed.cutout
  words = printed.group.marks.filter(mark => mark.shape is :words(_))
  piece.holes().map(hole => Feature { kind: "hole", label: "", points: hole })
    + piece.tabs.map(tab => Feature { kind: "tab", label: tab.label, points: tab.corners })
    + piece.places.map(place => Feature {
      kind: "place",
      label: place.label,
      points: place.corners,
    })
    + words.map(mark => Feature { kind: "words", label: mark.words(), points: mark.points })
}

fn Glued.has_the_same_marks(self) -> Bool {
  wanted = features(@original)
  found = @parts
    .flat_map(part => features(part.printed)
      .map(f => Feature { ..f, points: part.on_sheet(f.points) }))
    .filter(feature => feature.label != @seam?.label)
  found.size == wanted.size and wanted.all(a => {
    found.any(b => a.kind == b.kind and a.label == b.label and coincide(a.points, b.points))
  })
}

// The part has every crease of the piece wherever it has paper, and no others.
fn Part.has_creases_of(self, original: Cutout) -> Bool {
  mine = @printed.cutout.creases.map(crease => {
    Crease { ..crease, from: @to_page.undo(crease.from), to: @to_page.undo(crease.to) }
  })

  mine.all(crease => points_along(crease).all(p => folds_alike(original.creases, crease, p)))
    and original.creases.all(crease => {
      points_along(crease).all(p => not @has_paper_at(p) or folds_alike(mine, crease, p))
    })
}

fn points_along(crease: Crease) -> List<Flat> {
  List.filled_by(101, i => crease.from.mix(crease.to, (F64(i) + 0.5) / 101.0))
}

fn folds_alike(creases: [Crease], like: Crease, p: Flat) -> Bool {
  creases.any(crease => {
    crease.sign == like.sign and crease.degrees == like.degrees and is_on(p, crease.from, crease.to)
  })
}

// Compares the colors all over the piece, and more closely along a seam.
pub fn Glued.has_the_same_pattern(self) -> Bool {
  box = extent(@original.cutout.outline())
  var points = cell_middles(box.0, box.1, 2.3)
  if @seam is some(seam) {
    (low, high) = extent(seam.tab)
    points += cell_middles(low - vec2(2.0, 0.0), high + vec2(2.0, 0.0), 0.7)
  }

  points.all(p => agrees(@color_on_top(p), p, 0.05, spot => color_at(@original, spot)))
}

fn Glued.color_on_top(self, p: Flat) -> Text {
  for part in @parts {
    if part.has_paper_at(p) { return color_at(part.printed, part.to_page.apply(p)) }
  }

  "none"
}

fn color_at(printed: Printed, p: Flat) -> Text {
  if not printed.cutout.has_paper_at(p) { return "none" }
  printed.group.seen_at(p)?.ink() else "none"
}
