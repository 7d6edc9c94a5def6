// Reads a kit's pages, and checks what each one has to have, whatever is on it.
import vectors { vec2 }
import ./picture { Group, Mark, attribute, between, brightness, measure, number, placement }
import ./shapes { Flat, box_gap, extent }
import ./type_widths { generous_width }

pub data Page { size: Flat, groups: List<Group>, is_in_millimeters: Bool }

pub fn read_page(svg: Str) -> Page {
  [width, height] = ["width", "height"].map(name => attribute(svg, name) else "") else panic("two")
  view = between(svg, "viewBox='0 0 ", "'") else ""
  Page {
    size: vec2(number(width.trim_suffix("mm")), number(height.trim_suffix("mm"))),
    groups: picture.groups(svg),
    is_in_millimeters: "{view.replace(" ", "mm ")}mm" == "{width} {height}",
  }
}

pub fn Page.is_on(self, paper: Str) -> Bool {
  @is_in_millimeters
    and @size == if paper == "a4" { vec2(210.0, 297.0) } else { vec2(215.9, 279.4) }
}

// The bar is the one shape that's in a group with the words "50 mm".
pub fn Page.has_heading(self, chord: Str, numbering: Str) -> Bool {
  heading = @groups.first_where(group => group.says(numbering)) else return false
  [bar] = heading.marks.filter(mark => mark.shape is :face) else return false
  [chord, "50 mm"].all(words => heading.marks.any(mark => mark.words() == words))
    and (bar.box.1.x - bar.box.0.x - 50.0).abs() < 0.01
}

pub fn Page.keeps_its_margins(self) -> Bool {
  @groups.flat_map(inked).all(p => 8.0 <= p.x <= @size.x - 8.0 and 8.0 <= p.y <= @size.y - 8.0)
}

// Neither a piece nor anything else that's printed comes near another.
pub fn Page.is_uncrowded(self) -> Bool {
  boxes = @groups.map(inked)
  for i, box in boxes {
    if boxes[..i].any(other => box_gap(box, other) < 1.0) { return false }
  }

  true
}

// A capital or a digit is at least this much of its font's size.
const capital_height = 0.7

// All lettering is 3 mm tall and stands out from what's under it, with nothing painted over.
pub fn Page.is_legible(self) -> Bool {
  for group in @groups {
    for i, mark in group.marks {
      if mark.shape is not :words(_) { continue }
      height = capital_height * measure(mark.element, "font-size") * group.placement.scale()
      under = group.marks[..i].last_where(earlier => earlier.covers(mark.points[0]))
      contrast = (brightness(mark.ink()) - brightness(under?.ink() else "#ffffff")).abs()
      is_covered = group.marks[i + 1..].any(later => later.covers(mark.points[0]))
      if height < 3.0 or contrast < 250 or is_covered { return false }
    }
  }

  true
}

// Returns two opposite corners of the box around all of a group's ink.
fn inked(group: Group) -> List<Flat> {
  (low, high) = extent(group.marks.flat_map(mark => {
    if mark.shape is :words(_) { return letter_box(mark).map(p => group.placement.apply(p)) }
    half_stroke = group.placement.scale() * measure(mark.element, "stroke-width") / 2.0
    [mark.box.0 - vec2(half_stroke, half_stroke), mark.box.1 + vec2(half_stroke, half_stroke)]
  }))

  [low, high]
}

// Returns the corners of a box that has room for the words, before their group is placed.
fn letter_box(mark: Mark) -> List<Flat> {
  size = measure(mark.element, "font-size")
  width = size * generous_width(mark.words())
  left = measure(mark.element, "x") - match attribute(mark.element, "text-anchor") else "start" {
    "middle" => width / 2.0
    "end" => width
    else => 0.0
  }

  baseline = measure(mark.element, "y")
  (top, bottom) = (baseline - 0.8 * size, baseline + 0.25 * size)
  [vec2(left, top), vec2(left + width, top), vec2(left + width, bottom), vec2(left, bottom)].map(
    p => placement(mark.element).apply(p)
  )
}
