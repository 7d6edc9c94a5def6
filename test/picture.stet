// Reads the marks in an SVG picture, and says what can be seen at a point. It only knows the few
// elements that the program uses, each on a line of its own.
import vectors { vec2 }
import ./shapes { Flat, distance_to_segment, extent, is_inside }

// Where a group's origin and its two unit steps are on the page.
pub data Placement {
  origin: Flat = vec2(0.0, 0.0),
  x: Flat = vec2(1.0, 0.0),
  y: Flat = vec2(0.0, 1.0),
}

pub fn Placement.apply(self, p: Flat) -> Flat { @origin + @x * p.x + @y * p.y }

pub fn Placement.scale(self) -> F64 { @x.length() }

pub fn Placement.undo(self, p: Flat) -> Flat {
  offset = p - @origin
  vec2(offset.cross(@y), @x.cross(offset)) * (1.0 / @x.cross(@y))
}

pub fn placement(element: Str) -> Placement {
  transform = attribute(element, "transform") else ""
  if (between(transform, "matrix(", ")") else "").words().map(number) is [a, b, c, d, e, f] {
    return Placement { x: vec2(a, b), y: vec2(c, d), origin: vec2(e, f) }
  }

  var moved = Placement {}
  if between(transform, "translate(", ")") is some(shift) { moved.origin = pair(shift) }
  if between(transform, "rotate(", ")") is some(degrees) {
    angle = number(degrees).to_radians()
    moved.x = vec2(angle.cos(), angle.sin())
    moved.y = vec2(-angle.sin(), angle.cos())
  }

  if between(transform, "scale(", ")") is some(scale) {
    moved.x = moved.x * number(scale)
    moved.y = moved.y * number(scale)
  }

  moved
}

pub type Shape = face | line(half_width: F64) | words(Text)

// `points` are on the page. Words have just one, where they're anchored.
pub data Mark { element: Text, shape: Shape, points: List<Flat>, box: (Flat, Flat) }

pub fn read_mark(element: Str, placed: Placement = Placement {}) -> Mark? {
  var shape = Shape.face
  if element.starts_with("<text") {
    shape = :words((try between(element, ">", "<")).replace("&#39;", "'"))
  } else if element.starts_with("<polyline") {
    shape = :line(placed.scale() * measure(element, "stroke-width") / 2.0)
  } else if not element.starts_with("<polygon") {
    return none
  }

  local: List<Flat> = if shape is :words(_) { [anchor(element)] } else { corners(element) }
  points = local.map(p => placed.apply(p))
  Mark { element, shape, points, box: extent(points) }
}

fn anchor(element: Str) -> Flat {
  if attribute(element, "transform") is not none { return placement(element).origin }
  vec2(measure(element, "x"), measure(element, "y"))
}

pub fn corners(element: Str) -> List<Flat> {
  (attribute(element, "points") else "").words().map(pair)
}

pub fn Mark.words(self) -> Str {
  if @shape is :words(words) { words } else { "" }
}

pub fn Mark.dashes(self) -> Str? { attribute(@element, "stroke-dasharray") }

pub fn Mark.ink(self) -> Str {
  attribute(@element, if @shape is :line(_) { "stroke" } else { "fill" }) else "none"
}

pub fn is_black(ink: Str) -> Bool { ink != "none" and brightness(ink) < 128 }

// This runs from 0 for black to 765 for white.
pub fn brightness(ink: Str) -> Int {
  [1, 3, 5].sum(at => ink[at..at + 2].parse_digits(16) else panic("an ink is #rrggbb"))
}

// A dashed line covers its gaps too, and words cover nothing.
pub fn Mark.covers(self, p: Flat) -> Bool {
  (low, high) = @box
  match @shape {
    :face => low.x <= p.x <= high.x
      and low.y <= p.y <= high.y
      and is_inside(p, @points)
      and @ink() != "none"
    :line(half) => low.y - half <= p.y <= high.y + half
      and low.x - half <= p.x <= high.x + half
      and distance_to_segment(p, @points[0], @points[1]) < half
    :words(_) => false
  }
}

// The marks are in the order that they're painted.
pub data Group { name: Text, placement: Placement, marks: List<Mark> = [] }

pub fn Group.seen_at(self, p: Flat) -> read Mark? { @marks.last_where(mark => mark.covers(p)) }

pub fn Group.says(self, phrase: Str) -> Bool { @marks.any(mark => mark.words().contains(phrase)) }

// Returns all of its words, with a space where a line ends.
pub fn Group.prose(self) -> Text {
  lines = @marks.filter(mark => mark.shape is :words(_))
  lines.map(mark => mark.words()).join(" ")
}

// Returns a sheet's groups. Only those that are pieces have names.
pub fn groups(svg: Str) -> List<Group> {
  var found = List<Group>(), is_open = false
  for element in svg.lines() {
    if element.starts_with("<g ") {
      found.push(Group { name: attribute(element, "id") else "", placement: placement(element) })
      is_open = true
    } else if element == "</g>" {
      is_open = false
    } else if is_open {
      edit group = found[found.size - 1]
      group.marks.push(
        read_mark(element, group.placement) else panic("the sheet has an unknown mark")
      )
    }
  }

  found
}

pub fn attribute(element: Str, name: Str) -> Str? {
  start = " {name}='"
  at = try element.find_bytes(start)
  element[at + start.size..].cut('\'').0
}

// A measure that's left out is 0.
pub fn measure(element: Str, name: Str) -> F64 { number(attribute(element, name) else "0") }

pub fn between(text: Str, before: Str, after: Str) -> Str? {
  (try text.cut_text(before).1).cut_text(after).0
}

pub fn number(text: Str) -> F64 { text.to_float() else panic("the picture has a bad number") }

fn pair(text: Str) -> Flat {
  (x, some(y)) = text.cut(',') else panic("the picture has a bad point")
  vec2(number(x), number(y))
}
