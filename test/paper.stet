// Reads a printed sheet back, and folds and glues it by its marks, as a person would. It shares no
// code with the program. In the model, x runs right, y down and z away from the audience.
import vectors { Vec3, vec2, vec3 }
import ./legend { Crease, FoldKind, read_creases, read_legend }
import ./picture { Group, Mark, attribute }
import ./shapes { Flat, Solid, extent, is_inside, middle }

pub data Patch { label: Text, corners: List<Flat>, ink: Text }

// Every point is in the sheet's millimeters. `anchor` is on the face that folding leaves still.
pub data Cutout {
  name: Text,
  cuts: List<List<Flat>> = [],
  creases: List<Crease> = [],
  tabs: List<Patch> = [],
  places: List<Patch> = [],
  keys: List<List<Flat>> = [],
  anchor: Flat = vec2(0.0, 0.0),
  motion: Motion = Motion {},
}

pub fn Cutout.outline(self) -> [Flat] { @cuts[@cuts.size - 1] }
pub fn Cutout.holes(self) -> [List<Flat>] { @cuts[..@cuts.size - 1] }

// A hole in the wall is a player, or else it's all or part of a letter.
pub fn Cutout.players(self) -> List<List<Flat>> { @holes().filter(hole => is_tall(hole)) }
pub fn Cutout.letter_holes(self) -> List<List<Flat>> { @holes().filter(hole => not is_tall(hole)) }

fn is_tall(hole: [Flat]) -> Bool { extent(hole).1.y - extent(hole).0.y > 30.0 }

pub fn Cutout.has_paper_at(self, p: Flat) -> Bool {
  is_inside(p, @outline()) and not @holes().any(hole => is_inside(p, hole))
}

// Returns the pieces in their places: the wall, the marimba, the two ends and then the arms.
pub fn build(sheet: [Group]) -> List<Cutout> {
  legend = read_legend(sheet)
  var pieces = sheet.filter_map(group => read_piece(group, legend))
  for i in [2, 3, 1] {
    pieces[i].anchor = middle(if i == 1 { pieces[i].keys[0] } else { pieces[i].places[0].corners })
    pieces[i].motion = motion_onto(pieces[i], place_of(pieces, pieces[i].tabs[0].label))
  }

  for i in 4..pieces.size { hang(edit pieces[i], copy pieces[..4]) }
  pieces
}

// Glues an arm's shoulder, and swings its two folds that have no printed angle toward its key.
fn hang(edit arm: Cutout, pieces: [Cutout]) {
  arm.anchor = middle(arm.tabs[0].corners)
  arm.motion = motion_onto(arm, place_of(pieces, arm.tabs[0].label))
  key = place_of(pieces, arm.tabs[1].label)
  for (crease, corner) in [(0, 0), (3, key.size / 2)] {
    var best = (F64.infinity(), 0.0)
    for degrees in 1..180 {
      arm.creases[crease].degrees = F64(degrees)
      miss = (arm.position(arm.tabs[1].corners[corner]) - key[corner]).length()
      if miss < best.0 { best = (miss, F64(degrees)) }
    }

    arm.creases[crease].degrees = best.1
  }
}

pub fn place_of(pieces: [Cutout], label: Str) -> List<Solid> {
  for piece in pieces {
    place = piece.places.first_where(place => place.label == label) else continue
    return place.corners.map(corner => piece.position(corner))
  }

  panic("a tab has no place")
}

// Returns where a point of the piece is in the finished model.
pub fn Cutout.position(self, p: Flat) -> Solid { @motion.apply(@folded(p)) }

// Folding starts with the crease that's farthest from the anchor. The sheet lists that one first,
// except on an arm.
fn Cutout.folded(self, p: Flat) -> Solid {
  var moved = vec3(p.x, p.y, 0.0)
  for i in 0..@creases.size {
    crease = @creases[if @name.starts_with("arm") { @creases.size - 1 - i } else { i }]
    along = (crease.to - crease.from).normalize_or_zero()
    side = along.perpendicular()
    away = if side.dot(@anchor - crease.from) > 0.0 { side * -1.0 } else { side }
    if away.dot(p - crease.from) <= 0.01 or not @reaches(crease, p) { continue }

    out = away.dot(moved.xy() - crease.from)
    angle = crease.sign * crease.degrees.to_radians()
    turned = vec2(out, moved.z).rotate(vec2(angle.cos(), angle.sin()))
    moved = Vec3.of(moved.xy() + away * (turned.x - out), turned.y)
  }

  moved
}

// The marimba has two tabs in line at each end, and each one's crease moves just that tab.
fn Cutout.reaches(self, crease: Crease, p: Flat) -> Bool {
  if @name != "marimba" or crease.from.y == crease.to.y { return true }
  min(crease.from.y, crease.to.y) <= p.y <= max(crease.from.y, crease.to.y)
}

pub data Frame {
  origin: Solid = vec3(0.0, 0.0, 0.0),
  x: Solid = vec3(1.0, 0.0, 0.0),
  y: Solid = vec3(0.0, 1.0, 0.0),
}

fn frame_of(corners: [Solid]) -> Frame {
  x = (corners[corners.size - 1] - corners[0]).normalize_or_zero()
  inward = corners[1] - corners[0]
  Frame { origin: corners[0], x, y: (inward - x * inward.dot(x)).normalize_or_zero() }
}

// Moves and turns a piece without stretching or mirroring it.
pub data Motion { from: Frame = Frame {}, to: Frame = Frame {} }

fn Motion.apply(self, p: Solid) -> Solid {
  offset = p - @from.origin
  @to.origin
    + @to.x * offset.dot(@from.x)
    + @to.y * offset.dot(@from.y)
    + @to.x.cross(@to.y) * offset.dot(@from.x.cross(@from.y))
}

// Returns the motion that lays a piece's first tab on a place.
fn motion_onto(piece: Cutout, place: [Solid]) -> Motion {
  Motion { from: frame_of(piece.tabs[0].corners.map(p => piece.folded(p))), to: frame_of(place) }
}

pub fn read_piece(group: Group, legend: [FoldKind]) -> Cutout? {
  if group.name.is_empty() { return none }
  var piece = Cutout { name: group.name, creases: read_creases(group, legend) }
  for mark in group.marks {
    match attribute(mark.element, "class") else "" {
      "cut" => piece.cuts.push(mark.points)
      "key" => piece.keys.push(mark.points)
      "tab" => piece.tabs.push(read_patch(mark, group))
      "place" => piece.places.push(read_patch(mark, group))
      else => {}
    }
  }

  piece
}

// A patch's label is whatever is written on it.
fn read_patch(patch: Mark, piece: Group) -> Patch {
  var label = ""
  for mark in piece.marks {
    if mark.shape is :words(words) and is_inside(mark.points[0], patch.points) { label.add(words) }
  }

  Patch { label, corners: patch.points, ink: patch.ink() }
}
