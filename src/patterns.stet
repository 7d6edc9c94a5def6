// Geometric borders, after the marquetry on a marimba's frame and the bands of a woven cloth.
import ./piece { Paint, paint }
import ./plane { diamond, point }
import ./svg { Ink }

// A level stripe, which holds `count` repeats of a motif.
pub data Band { left: F64, top: F64, right: F64, bottom: F64, count: Int }

fn Band.step(self) -> F64 { (@right - @left) / F64(@count) }

// Draws diamonds tip to tip, taking the inks in turn. Each has an eye in the next ink.
pub fn Band.diamonds(self, inks: [Ink]) -> List<Paint> {
  var art = List<Paint>()
  half = point(@step(), @bottom - @top) * 0.5
  for i in 0..@count {
    middle = point(@left + @step() * F64(i), @top) + half
    art.push(paint(diamond(middle, half.x, half.y), inks[i % inks.size]))
    art.push(paint(diamond(middle, 0.4 * half.x, 0.4 * half.y), inks[(i + 1) % inks.size]))
  }

  art
}

// Draws triangles that have their bases on `top` and their tips on `bottom`.
pub fn Band.teeth(self, inks: [Ink]) -> List<Paint> {
  var art = List<Paint>()
  for i in 0..@count {
    left = @left + @step() * F64(i)
    tooth = [point(left, @top), point(left + @step(), @top), point(left + @step() / 2.0, @bottom)]
    art.push(paint(tooth, inks[i % inks.size]))
  }

  art
}
