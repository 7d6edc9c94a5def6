// Reads a printed sheet back, and folds and glues it by its marks, as a person would. It shares no
// code with the program. In the model, x runs right, y down and z away from the audience.
import vectors { Vec2, Vec3, vec2, vec3 }

pub type Flat = Vec2<F64>
pub type Solid = Vec3<F64>

// `sign` is 1 for a mountain fold and -1 for a valley.
pub data Crease { from: Flat, to: Flat, sign: F64, degrees: F64 = 90.0 }
pub data Patch { label: Text, corners: List<Flat> }

// Every point is in the sheet's millimeters. `anchor` is on the face that folding leaves still.
pub data Cutout {
  name: Text,
  cuts: List<List<Flat>> = [],
  creases: List<Crease> = [],
  tabs: List<Patch> = [],
  places: List<Patch> = [],
  keys: List<List<Flat>> = [],
  anchor: Flat = vec2(0.0, 0.0),
  motion: Motion = Motion {},
}

pub fn Cutout.outline(self) -> [Flat] { @cuts[@cuts.size - 1] }
pub fn Cutout.holes(self) -> [List<Flat>] { @cuts[..@cuts.size - 1] }

pub fn middle(corners: [Flat]) -> Flat {
  var sum = vec2(0.0, 0.0)
  for corner in corners { sum += corner }
  sum * (1.0 / F64(corners.size))
}

// Returns the pieces in their places: the wall, the marimba, the two ends and then the arms.
pub fn build(svg: Str) -> List<Cutout> {
  var pieces = read_pieces(svg)
  for i in [2, 3, 1] {
    pieces[i].anchor = middle(if i == 1 { pieces[i].keys[0] } else { pieces[i].places[0].corners })
    pieces[i].motion = motion_onto(pieces[i], place_of(pieces, pieces[i].tabs[0].label))
  }

  for i in 4..pieces.size { hang(edit pieces[i], copy pieces[..4]) }
  pieces
}

// Glues an arm's shoulder, and swings its two folds that have no printed angle toward its key.
fn hang(edit arm: Cutout, pieces: [Cutout]) {
  arm.anchor = middle(arm.tabs[0].corners)
  arm.motion = motion_onto(arm, place_of(pieces, arm.tabs[0].label))
  key = place_of(pieces, arm.tabs[1].label)
  for (crease, corner) in [(0, 0), (3, key.size / 2)] {
    var best = (F64.infinity(), 0.0)
    for degrees in 1..180 {
      arm.creases[crease].degrees = F64(degrees)
      miss = (arm.position(arm.tabs[1].corners[corner]) - key[corner]).length()
      if miss < best.0 { best = (miss, F64(degrees)) }
    }

    arm.creases[crease].degrees = best.1
  }
}

pub fn place_of(pieces: [Cutout], label: Str) -> List<Solid> {
  for piece in pieces {
    place = piece.places.first_where(place => place.label == label) else continue
    return place.corners.map(corner => piece.position(corner))
  }

  panic("a tab has no place")
}

// Returns where a point of the piece is in the finished model.
pub fn Cutout.position(self, p: Flat) -> Solid { @motion.apply(@folded(p)) }

// Folding starts with the crease that's farthest from the anchor. The sheet lists that one first,
// except on an arm.
fn Cutout.folded(self, p: Flat) -> Solid {
  var moved = vec3(p.x, p.y, 0.0)
  for i in 0..@creases.size {
    crease = @creases[if @name.starts_with("arm") { @creases.size - 1 - i } else { i }]
    along = (crease.to - crease.from).normalize_or_zero()
    side = along.perpendicular()
    away = if side.dot(@anchor - crease.from) > 0.0 { side * -1.0 } else { side }
    if away.dot(p - crease.from) <= 0.01 or not @reaches(crease, p) { continue }

    out = away.dot(moved.xy() - crease.from)
    angle = crease.sign * crease.degrees.to_radians()
    turned = vec2(out, moved.z).rotate(vec2(angle.cos(), angle.sin()))
    moved = Vec3.of(moved.xy() + away * (turned.x - out), turned.y)
  }

  moved
}

// The marimba has two tabs in line at each end, and each one's crease moves just that tab.
fn Cutout.reaches(self, crease: Crease, p: Flat) -> Bool {
  if @name != "marimba" or crease.from.y == crease.to.y { return true }
  min(crease.from.y, crease.to.y) <= p.y <= max(crease.from.y, crease.to.y)
}

pub data Frame {
  origin: Solid = vec3(0.0, 0.0, 0.0),
  x: Solid = vec3(1.0, 0.0, 0.0),
  y: Solid = vec3(0.0, 1.0, 0.0),
}

fn frame_of(corners: [Solid]) -> Frame {
  x = (corners[corners.size - 1] - corners[0]).normalize_or_zero()
  inward = corners[1] - corners[0]
  Frame { origin: corners[0], x, y: (inward - x * inward.dot(x)).normalize_or_zero() }
}

// Moves and turns a piece without stretching or mirroring it.
pub data Motion { from: Frame = Frame {}, to: Frame = Frame {} }

fn Motion.apply(self, p: Solid) -> Solid {
  offset = p - @from.origin
  @to.origin
    + @to.x * offset.dot(@from.x)
    + @to.y * offset.dot(@from.y)
    + @to.x.cross(@to.y) * offset.dot(@from.x.cross(@from.y))
}

// Returns the motion that lays a piece's first tab on a place.
fn motion_onto(piece: Cutout, place: [Solid]) -> Motion {
  Motion { from: frame_of(piece.tabs[0].corners.map(p => piece.folded(p))), to: frame_of(place) }
}

// Returns how far behind the wall the instructions put the torch, and how high.
pub fn torch(svg: Str) -> (F64, F64) {
  (
    10.0 * number(between(svg, "a torch ", " cm")),
    10.0 * number(between(svg, "the wall and ", " cm")),
  )
}

fn read_pieces(svg: Str) -> List<Cutout> {
  var pieces = List<Cutout>(), shift = vec2(0.0, 0.0), turn = vec2(1.0, 0.0), is_in_piece = false
  lines = svg.lines()
  for i, line in lines {
    if line == "</g>" { is_in_piece = false }
    if line.starts_with("<g id=") {
      is_in_piece = true
      pieces.push(Cutout { name: between(line, "id='", "'") })
      shift = pair(between(line, "translate(", ")"))
      angle = number(between(line, "rotate(", ")")).to_radians()
      turn = vec2(angle.cos(), angle.sin())
    }

    if not line.contains(" class='") or not is_in_piece { continue }
    corners = between(line, "points='", "'").words().map(word => shift + pair(word).rotate(turn))
    label = if lines[i + 1].starts_with("<text") { between(lines[i + 1], "'>", "<") } else { "" }
    edit piece = pieces[pieces.size - 1]
    match between(line, "class='", "'") {
      "cut" => piece.cuts.push(corners)
      "key" => piece.keys.push(corners)
      "tab" => piece.tabs.push(Patch { label, corners })
      "place" => piece.places.push(Patch { label, corners })
      "mountain" => piece.creases.push(crease(corners, 1.0, label, "▲"))
      "valley" => piece.creases.push(crease(corners, -1.0, label, "▼"))
      else => panic("the sheet has an unknown mark")
    }
  }

  pieces
}

fn crease(ends: [Flat], sign: F64, label: Str, symbol: Str) -> Crease {
  degrees = if label.is_empty() { 90.0 } else { number(between(label, symbol, "°")) }
  Crease { from: ends[0], to: ends[1], sign, degrees }
}

fn between(line: Str, before: Str, after: Str) -> Str {
  (_, some(rest)) = line.cut_text(before) else panic("the sheet lacks a mark")
  rest.cut_text(after).0
}

fn number(text: Str) -> F64 { text.to_float() else panic("the sheet has a bad number") }

fn pair(text: Str) -> Flat {
  (x, some(y)) = text.cut(',') else panic("the sheet has a bad point")
  vec2(number(x), number(y))
}
