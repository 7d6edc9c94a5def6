// The inks, and the few SVG elements that everything is drawn with. Each element has a line to
// itself.
import markup
import ./plane { Point }

// On the sheet, solid black means "cut here", so no picture is drawn in it.
pub table Ink | hex: Str {
  black       | "#1c1230"
  white       | "#ffffff"
  gray        | "#c4c1cc"
  slate       | "#6b6480"
  glow        | "#ffd98c"
  cream       | "#fff4d6"
  indigo      | "#35246b"
  violet      | "#4a358c"
  pink        | "#f0338d"
  yellow      | "#ffd21f"
  turquoise   | "#14c4c0"
  orange      | "#ff9626"
  sky         | "#58b4ff"
  lime        | "#9be33c"
  rose        | "#ff85c2"
  coral       | "#ff5f52"
  lilac       | "#c596ff"
  skin        | "#b9743f"
  wood        | "#8a4a1c"
}

pub fn number(x: F64) -> Text { x.to_fixed(3).without_trailing_zeros() }

pub fn coordinates(points: [Point]) -> Text {
  points.map(p => "{number(p.x)},{number(p.y)}").join(" ")
}

pub fn filled(polygon: [Point], ink: Ink) -> Html {
  "<polygon points='{coordinates(polygon)}' fill='{ink.hex}'/>\n"
}

pub fn outlined(polygon: [Point], ink: Ink, edge: Ink) -> Html {
  "<polygon points='{coordinates(polygon)}' fill='{ink.hex}' stroke='{edge.hex}' stroke-width='0.2'/>\n"
}

pub fn line(ends: [Point], ink: Ink) -> Html {
  "<polyline points='{coordinates(ends)}' stroke='{ink.hex}' stroke-width='0.2' stroke-linecap='round'/>\n"
}

pub fn moved(art: Html, by: Point) -> Html {
  "<g transform='translate({coordinates([by])})'>\n{art}</g>\n"
}

pub fn enlarged(art: Html, origin: Point, scale: F64) -> Html {
  "<g transform='translate({coordinates([origin])}) scale({number(scale)})'>\n{art}</g>\n"
}

// `at` is on the baseline.
pub fn caption(text: Str, at: Point, size: F64, ink: Ink = :black, anchor: Str = "start") -> Html {
  "<text x='{number(at.x)}' y='{number(at.y)}' font-size='{number(size)}' text-anchor='{anchor}' fill='{ink.hex}'>{text}</text>\n"
}

// The text is centered on `at`, and turned clockwise about it.
pub fn label(text: Str, at: Point, size: F64, ink: Ink = :black, degrees: F64 = 0.0) -> Html {
  place = "translate({coordinates([at])}) rotate({number(degrees)})"
  "<text transform='{place}' y='{number(0.35 * size)}' font-size='{number(size)}' font-weight='bold' text-anchor='middle' fill='{ink.hex}'>{text}</text>\n"
}

// The body's units are millimeters.
pub fn document(title: Str, width: F64, height: F64, body: Html) -> Text {
  (across, down) = (number(width), number(height))
  page: Html = """
    <svg xmlns='http://www.w3.org/2000/svg' width='{across}mm' height='{down}mm'
      viewBox='0 0 {across} {down}' font-family='Helvetica, Arial, sans-serif' stroke-linejoin='round'>
    <title>{title}</title>
    {body}</svg>

    """
  page.xml()
}
