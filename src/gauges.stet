// The gauges to fold a kit's arms against. Unlike a piece, a gauge is measured as it's printed.
import markup
import ./piece { cut }
import ./plane { Polygon, heading, point }
import ./strips { Strip }
import ./svg { filled }

// `degrees` is the angle that's printed on an arm, which is measured from flat.
pub data Gauge { degrees: Int }

// A mountain and a valley with the same angle share a gauge.
pub fn gauges(strips: [Strip]) -> List<Gauge> {
  printed = strips.flat_map(strip => strip.piece().folds.filter(fold => fold.note_at is not none))
  angles = printed.map(fold => fold.degrees.round().to_int() else panic("the angle is finite"))
  Set.of(angles).keys().sorted().map(degrees => Gauge { degrees })
}

// A kit's shortest panel is 18 mm long, so a gauge never reaches the next fold.
const side_length = 17.0

// Returns a fan that has the corner at the origin, and opens downward.
fn Gauge.fan(self, radius: F64) -> Polygon {
  corner = 180.0 - F64(@degrees)
  rim = List.filled_by(5, i => heading(90.0 + corner * (F64(i) / 4.0 - 0.5)) * radius)
  [point(0.0, 0.0)] + rim
}

pub fn Gauge.draw(self) -> Html {
  var art = filled(@fan(side_length), :yellow)
  art.add(filled(@fan(4.0), :pink))
  art.add(svg.label("{@degrees}°", point(0.0, 10.5), 5.0))
  art.add(cut(@fan(side_length), "none"))
  art
}
