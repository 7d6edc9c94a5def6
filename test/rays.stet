// Follows lines of sight and rays of light through the folded model.
import vectors { vec2 }
import ./paper { Cutout }
import ./shapes { Flat, Solid, extent, is_inside }

// A part of a piece that stays flat. The sheet's point `p` is at `origin + x * p.x + y * p.y`.
data Face { piece: Int, box: (Flat, Flat), origin: Solid, x: Solid, y: Solid, normal: Solid }

// Some folded pieces, which can stop a ray.
pub type Obstacles { pieces: List<Cutout>, faces: List<Face> }

// There's a face on each side of every crease.
pub fn Obstacles.new(pieces: [Cutout]) -> Obstacles {
  var faces = List<Face>()
  for i, piece in pieces {
    if piece.creases.is_empty() { faces.push(face_at(piece, i, piece.outline()[0])) }
    for crease in piece.creases {
      aside = (crease.to - crease.from).normalize_or_zero().perpendicular()
      for side in [-0.5, 0.5] {
        face = face_at(piece, i, crease.from.mix(crease.to, 0.5) + aside * side)
        if not faces.any(known => known.is_same_as(face)) { faces.push(face) }
      }
    }
  }

  Obstacles { pieces, faces }
}

fn face_at(piece: Cutout, index: Int, p: Flat) -> Face {
  at = piece.position(p)
  x = (piece.position(p + vec2(0.1, 0.0)) - at) * 10.0
  y = (piece.position(p + vec2(0.0, 0.1)) - at) * 10.0
  origin = at - x * p.x - y * p.y
  Face { piece: index, box: extent(piece.outline()), origin, x, y, normal: x.cross(y) }
}

fn Face.is_same_as(self, other: Face) -> Bool {
  @piece == other.piece
    and (@origin - other.origin).length() + (@normal - other.normal).length() < 1e-6
}

// Returns the first piece on the way from one point to another.
pub fn Obstacles.first_hit(self, from: Solid, to: Solid) -> read Cutout? {
  var nearest = 1.0, found: Int? = none
  glue = 0.1 / (to - from).length()
  for face in @faces {
    part = (face.origin - from).dot(face.normal) / (to - from).dot(face.normal)
    if not 0.0 < part < nearest + glue { continue }
    hit = from.mix(to, part)
    p = vec2((hit - face.origin).dot(face.x), (hit - face.origin).dot(face.y))
    (low, high) = face.box
    if not (low.x <= p.x <= high.x and low.y <= p.y <= high.y) { continue }

    // The face's plane runs on past its creases, where the paper has been folded away.
    piece = @pieces[face.piece]
    if piece.has_paper_at(p) and (piece.position(p) - hit).length() < 0.001 {
      // A tab is glued on top of its place, so it hides that.
      is_tab = piece.tabs.any(tab => is_inside(p, tab.corners))
      distance = part - if is_tab { glue } else { 0.0 }
      if distance >= nearest { continue }
      nearest = distance
      found = face.piece
    }
  }

  @pieces[try found]
}

// Whether a picture shows at `p` what the model does. It may differ within `blur` of an edge, where
// lines are drawn and colors overlap.
pub fn agrees<T: Equal>(shown: T, p: Flat, blur: F64, truth: fn(Flat) -> T) -> Bool {
  expected = truth(p)
  if shown == expected { return true }
  for degrees in 0..360 by 30 {
    angle = F64(degrees).to_radians()
    if truth(p + vec2(angle.cos(), angle.sin()) * blur) != expected { return true }
  }

  false
}
