// Reads a fold as a person does: by finding its dashes in the legend.
import ./picture { Group, Mark, is_black, number }
import ./shapes { Flat, middle }

// `sign` is 1 for a mountain fold and -1 for a valley. `symbol` goes before its angles.
pub data FoldKind { sign: F64, dashes: Text, symbol: Text }

// Pairs each caption in the legend with the line that ends just to its left.
pub fn read_legend(groups: [Group]) -> List<FoldKind> {
  legend = groups.first_where(group => group.says("mountain fold")) else return []
  reach = 3.0 * legend.placement.scale()
  legend.marks.filter_map(caption => {
    [symbol, name, "fold"] = caption.words().words().list() else return none
    sample = try legend.marks.first_where(mark => {
      mark.dashes() is not none and (mark.points[1] - caption.points[0]).length() < reach
    })

    FoldKind {
      sign: if name == "mountain" { 1.0 } else { -1.0 },
      dashes: try sample.dashes(),
      symbol,
    }
  })
}

// In origami, a mountain fold has dashes and dots, and a valley has even dashes.
pub fn is_conventional(legend: [FoldKind]) -> Bool {
  [mountain, valley] = legend.sorted_by(kind => -kind.sign) else return false
  [dash, _, dot, _] = lengths(mountain.dashes) else return false
  mountain.sign == 1.0
    and mountain.symbol == "▲"
    and dash > 3.0 * dot
    and valley.sign == -1.0
    and valley.symbol == "▼"
    and lengths(valley.dashes).size == 2
}

fn lengths(dashes: Str) -> List<F64> { dashes.words().map(number) }

// A crease with no printed angle is square. One that isn't in the legend has a `sign` of 0.
pub data Crease { from: Flat, to: Flat, sign: F64, degrees: F64, is_legible: Bool }

// Every dashed line is a crease, and a printed angle belongs to the one that's nearest to it.
pub fn read_creases(piece: Group, legend: [FoldKind]) -> List<Crease> {
  lines = piece.marks.filter(mark => mark.dashes() is not none)
  var notes: List<Text> = List.filled(lines.size, "")
  for mark in piece.marks {
    if not mark.words().ends_with("°") { continue }
    nearest = lines.find_min_by(line => (middle(line.points) - mark.points[0]).length())
      else panic("an angle has no crease")
    notes[nearest].add(mark.words())
  }

  List.filled_by(lines.size, i => {
    (line, note) = (lines[i], notes[i])
    kind = legend.first_where(kind => kind.dashes == line.dashes())
    Crease {
      from: line.points[0],
      to: line.points[1],
      sign: kind?.sign else 0.0,
      degrees: if note.is_empty() {
        90.0
      } else {
        number(note.cut_text("°").0.trim_prefix("▲").trim_prefix("▼"))
      },
      is_legible: kind is some(known)
        and (note.is_empty() or note.starts_with(known.symbol))
        and stands_out(line, piece),
    }
  })
}

// The line is dark and thick enough to print, nothing is painted over it, and it's long enough to
// show its whole pattern.
fn stands_out(line: Mark, piece: Group) -> Bool {
  :line(half_width) = line.shape else return false
  half_width >= 0.1
    and is_black(line.ink())
    and piece.seen_at(middle(line.points)) == line
    and (line.points[1] - line.points[0]).length() > lengths(line.dashes() else "").sum()
}
