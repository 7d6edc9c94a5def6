// The marimba, as one piece: a lip that stiffens the back, the keyboard, and then the front, with
// its legs and resonators. Its x is the model's, and on the keyboard its y is the depth.
import ./ends { End }
import ./keyboard { Key, Keyboard }
import ./measures {
  key_spacing, marimba_back, marimba_front, marimba_height, marimba_width, row_divide,
}
import ./patterns { Band }
import ./piece { Fold, Paint, Piece, flap, paint }
import ./plane { Polygon, diamond, point, points, rectangle }
import ./strips { Strip }
import ./svg { Ink }

const width = F64(marimba_width)
const back = F64(marimba_back)
const front = F64(marimba_front)
const floor = front + F64(marimba_height)

const lip_height = 4.0
const rail_bottom = front + 5.0
const leg_width = 7.0

pub fn marimba(keyboard: Keyboard, strips: [Strip]) -> Piece {
  left_tabs = End.left.marimba_tabs()
  right_tabs = End.right.marimba_tabs()
  tabs = [left_tabs[0], left_tabs[1], right_tabs[0], right_tabs[1]]

  var outline = lip()
  for tab in right_tabs { outline.append(tab.shape) }
  outline.append(lower_edge().reversed())
  for _, tab in reverse left_tabs { outline.append(tab.shape.reversed()) }

  var folds = tabs.map(tab => Fold { from: tab.shape[0], to: tab.shape[3], direction: :mountain })
  for y in [back, front] {
    folds.push(Fold { from: point(0.0, y), to: point(width, y), direction: :mountain })
  }

  places = strips.map(strip => strip.key_place())
  Piece {
    name: "marimba",
    outline,
    folds,
    tabs,
    places,
    artwork: top_artwork(keyboard) + front_artwork(),
  }
}

pub fn lip() -> Polygon {
  flap(point(0.0, back), point(width, back), point(0.0, -lip_height))
}

const resonator_count = 20
const resonator_width = (width - 2.0 * leg_width) / F64(resonator_count)

// A resonator flares from the rail to its hips, and then tapers to a tip. They lengthen to the
// bass.
data Resonator { x: F64, hips: F64, tip: F64 }

fn resonators() -> List<Resonator> {
  List.filled_by(resonator_count, i => {
    toward_bass = F64(i) / F64(resonator_count - 1)
    tip = rail_bottom + 8.0 + 11.5 * toward_bass.pow(1.4)
    Resonator { x: leg_width + resonator_width * (F64(i) + 0.5), hips: tip - 4.5, tip }
  })
}

// Returns the cut along the bottom of the front, from left to right.
fn lower_edge() -> Polygon {
  half = resonator_width / 2.0
  var edge = points([(0.0, floor), (leg_width, floor)])
  for r in resonators() {
    edge.append(points([(r.x - half, r.hips), (r.x, r.tip), (r.x + half, r.hips)]))
  }

  edge + points([(width - leg_width, floor), (width, floor)])
}

// Returns the outline of the front, without its tabs.
pub fn apron() -> Polygon { points([(width, front), (0.0, front)]) + lower_edge() }

fn front_artwork() -> List<Paint> {
  var art: List<Paint> = [paint(apron(), :indigo)]
  inks: [Ink; 3] = [:pink, :yellow, :turquoise]
  half = resonator_width / 2.0
  for i, r in resonators() {
    body = points([
      (r.x - 0.55 * half, rail_bottom),
      (r.x + 0.55 * half, rail_bottom),
      (r.x + half, r.hips),
      (r.x, r.tip),
      (r.x - half, r.hips),
    ])
    art.push(paint(body, inks[i % 3]))
    art.push(paint(diamond(point(r.x, r.hips), 1.3, 1.7), :indigo))
  }

  for x in [0.0, width - leg_width] {
    art.push(paint(rectangle(x, front, x + leg_width, floor), :pink))
    for row in 0..3 {
      middle = point(x + leg_width / 2.0, rail_bottom + 3.5 + 7.0 * F64(row))
      art.push(paint(diamond(middle, 2.2, 3.5), :yellow))
    }
  }

  art.push(paint(rectangle(0.0, front, width, rail_bottom), :pink))
  rail = Band { left: 0.0, top: front + 0.5, right: width, bottom: rail_bottom - 0.5, count: 29 }
  art.append(rail.diamonds([:yellow, :turquoise]))
  art
}

fn top_artwork(keyboard: Keyboard) -> List<Paint> {
  var art: List<Paint> = [paint(lip(), :pink)]
  art.push(paint(rectangle(0.0, back, width, front), :pink))
  for key in keyboard.keys() {
    ink: Ink = if key.is_sharp() { :turquoise } else { :yellow }
    art.push(Paint { shape: bar(keyboard, key), ink, is_key: true })
  }

  art
}

// Returns a key's outline. The keys lengthen toward the bass.
fn bar(keyboard: Keyboard, key: Key) -> Polygon {
  x = F64(keyboard.x(key))
  half = F64(key_spacing) / 2.0 - 0.3
  length = 8.2 + 4.3 * x / width
  near = if key.is_sharp() { row_divide + 0.3 } else { row_divide - 0.3 - length }
  rectangle(x - half, near, x + half, near + length)
}
