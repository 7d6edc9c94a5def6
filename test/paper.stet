// Reads a printed sheet back, and folds and glues it by its marks, as a person would. It shares no
// code with the program. In the model, x runs right, y down and z away from the audience.
import vectors { Vec3, vec2, vec3 }
import ./legend { Crease, FoldKind, read_creases, read_legend }
import ./picture { Group, Mark, attribute }
import ./shapes { Flat, Solid, extent, is_inside, middle }

pub data Patch { label: Text, corners: List<Flat>, ink: Text }

// Every point is in the sheet's millimeters. `anchor` is on the face that folding leaves still.
pub data Cutout {
  name: Text,
  cuts: List<List<Flat>> = [],
  creases: List<Crease> = [],
  tabs: List<Patch> = [],
  places: List<Patch> = [],
  keys: List<List<Flat>> = [],
  anchor: Flat = vec2(0.0, 0.0),
  motion: Motion = Motion {},
}

pub fn Cutout.is_arm(self) -> Bool { @name.starts_with("arm") }

pub fn Cutout.outline(self) -> [Flat] { @cuts[@cuts.size - 1] }
pub fn Cutout.holes(self) -> [List<Flat>] { @cuts[..@cuts.size - 1] }

// A hole in the wall is a player, or else it's all or part of a letter.
pub fn Cutout.players(self) -> List<List<Flat>> { @holes().filter(hole => is_tall(hole)) }
pub fn Cutout.letter_holes(self) -> List<List<Flat>> { @holes().filter(hole => not is_tall(hole)) }

fn is_tall(hole: [Flat]) -> Bool { extent(hole).1.y - extent(hole).0.y > 30.0 }

pub fn Cutout.has_paper_at(self, p: Flat) -> Bool {
  is_inside(p, @outline()) and not @holes().any(hole => is_inside(p, hole))
}

// A sheet's pieces in their places. `groups` is all that was printed on it.
pub data Folded {
  groups: List<Group>,
  wall: Cutout,
  marimba: Cutout,
  left_end: Cutout,
  right_end: Cutout,
  arms: List<Cutout>,
}

pub fn Folded.frame(self) -> List<Cutout> { [@wall, @marimba, @left_end, @right_end] }
pub fn Folded.pieces(self) -> List<Cutout> { @frame() + @arms }

pub fn Folded.table_y(self) -> F64 { extent(@wall.outline()).1.y }

// Returns what's printed on a piece.
pub fn Folded.print_on(self, piece: Cutout) -> read Group {
  @groups.first_where(group => group.name == piece.name) else panic("the piece is from this sheet")
}

// Glues the ends to the wall, the marimba to the ends, and then the arms to that frame.
pub fn fold(svg: Str) -> Folded {
  groups = picture.groups(svg)
  legend = read_legend(groups)
  pieces = groups.filter_map(group => read_piece(group, legend))
  var arms = pieces.filter(piece => piece.is_arm())
  wall = named(pieces, "wall")
  var marimba = named(pieces, "marimba")
  var left_end = named(pieces, "left-end"), right_end = named(pieces, "right-end")

  glue(edit left_end, middle(left_end.places[0].corners), [wall])
  glue(edit right_end, middle(right_end.places[0].corners), [wall])
  glue(edit marimba, middle(marimba.keys[0]), [left_end, right_end])
  holders = [wall, marimba]
  for edit arm in arms { hang(edit arm, holders) }
  folded = Folded { groups, wall, marimba, left_end, right_end, arms }
  if folded.pieces().size != pieces.size { panic("the sheet has a piece that's left over") }
  folded
}

fn named(pieces: [Cutout], name: Str) -> Cutout {
  pieces.first_where(piece => piece.name == name) else panic("the sheet has no {name}")
}

// Folds a piece about the face that has `anchor`, and lays its first tab on that tab's place.
fn glue(edit piece: Cutout, anchor: Flat, onto: [Cutout]) {
  piece.anchor = anchor
  piece.motion = motion_onto(piece, place_of(onto, piece.tabs[0].label))
}

// Glues an arm's shoulder, and swings its two folds that have no printed angle toward its key.
fn hang(edit arm: Cutout, pieces: [Cutout]) {
  glue(edit arm, middle(arm.tabs[0].corners), pieces)
  key = place_of(pieces, arm.tabs[1].label)
  for (crease, corner) in [(0, 0), (3, key.size / 2)] {
    var best = (F64.infinity(), 0.0)
    for degrees in 1..180 {
      arm.creases[crease].degrees = F64(degrees)
      miss = (arm.position(arm.tabs[1].corners[corner]) - key[corner]).length()
      if miss < best.0 { best = (miss, F64(degrees)) }
    }

    arm.creases[crease].degrees = best.1
  }
}

pub fn place_of(pieces: [Cutout], label: Str) -> List<Solid> {
  for piece in pieces {
    place = piece.places.first_where(place => place.label == label) else continue
    return place.corners.map(corner => piece.position(corner))
  }

  panic("a tab has no place")
}

// Returns where a point of the piece is in the finished model.
pub fn Cutout.position(self, p: Flat) -> Solid { @motion.apply(@folded(p)) }

// Folding starts with the crease that's farthest from the anchor. The sheet lists that one first,
// except on an arm.
fn Cutout.folded(self, p: Flat) -> Solid {
  var moved = vec3(p.x, p.y, 0.0)
  for i in 0..@creases.size {
    crease = @creases[if @is_arm() { @creases.size - 1 - i } else { i }]
    along = (crease.to - crease.from).normalize_or_zero()
    side = along.perpendicular()
    away = if side.dot(@anchor - crease.from) > 0.0 { side * -1.0 } else { side }
    if away.dot(p - crease.from) <= 0.01 or not @reaches(crease, p) { continue }

    out = away.dot(moved.xy() - crease.from)
    angle = crease.sign * crease.degrees.to_radians()
    turned = vec2(out, moved.z).rotate(vec2(angle.cos(), angle.sin()))
    moved = Vec3.of(moved.xy() + away * (turned.x - out), turned.y)
  }

  moved
}

// The marimba has two tabs in line at each end, and each one's crease moves just that tab.
fn Cutout.reaches(self, crease: Crease, p: Flat) -> Bool {
  if @name != "marimba" or crease.from.y == crease.to.y { return true }
  min(crease.from.y, crease.to.y) <= p.y <= max(crease.from.y, crease.to.y)
}

pub data Frame {
  origin: Solid = vec3(0.0, 0.0, 0.0),
  x: Solid = vec3(1.0, 0.0, 0.0),
  y: Solid = vec3(0.0, 1.0, 0.0),
}

fn frame_of(corners: [Solid]) -> Frame {
  x = (corners[corners.size - 1] - corners[0]).normalize_or_zero()
  inward = corners[1] - corners[0]
  Frame { origin: corners[0], x, y: (inward - x * inward.dot(x)).normalize_or_zero() }
}

// Moves and turns a piece without stretching or mirroring it.
pub data Motion { from: Frame = Frame {}, to: Frame = Frame {} }

fn Motion.apply(self, p: Solid) -> Solid {
  offset = p - @from.origin
  @to.origin
    + @to.x * offset.dot(@from.x)
    + @to.y * offset.dot(@from.y)
    + @to.x.cross(@to.y) * offset.dot(@from.x.cross(@from.y))
}

// Returns the motion that lays a piece's first tab on a place.
fn motion_onto(piece: Cutout, place: [Solid]) -> Motion {
  Motion { from: frame_of(piece.tabs[0].corners.map(p => piece.folded(p))), to: frame_of(place) }
}

pub fn read_piece(group: Group, legend: [FoldKind]) -> Cutout? {
  if group.name.is_empty() { return none }
  var piece = Cutout { name: group.name, creases: read_creases(group, legend) }
  for mark in group.marks {
    match attribute(mark.element, "class") else "" {
      "cut" => piece.cuts.push(mark.points)
      "key" => piece.keys.push(mark.points)
      "tab" => piece.tabs.push(read_patch(mark, group))
      "place" => piece.places.push(read_patch(mark, group))
      else => {}
    }
  }

  piece
}

// A patch's label is whatever is written on it.
fn read_patch(patch: Mark, piece: Group) -> Patch {
  var label = ""
  for mark in piece.marks {
    if mark.shape is :words(words) and is_inside(mark.points[0], patch.points) { label.add(words) }
  }

  Patch { label, corners: patch.points, ink: patch.ink() }
}
