// Says which dashes are which kind of fold, on the sheet and in a kit's guide.
import markup
import ./piece { Direction, Fold }
import ./plane { point }
import ./svg { caption }

pub fn legend() -> Html {
  var art: Html = ""
  for column, direction in Direction.all {
    x = 38.0 * F64(column)
    art.add(Fold { from: point(x, -0.9), to: point(x + 8.0, -0.9), direction }.draw())
    art.add(caption("{direction.sign} {direction.name} fold", point(x + 9.5, 0.0), 2.5))
  }

  art.add(caption("Angles are from flat. The frame's folds are all square.", point(0.0, 3.8), 2.5))
  art
}
