// A picture of the finished model in a dark room, with a torch behind it. It's drawn from the
// sheet's own pieces. A point in the room is (x, depth, height).
import markup
import vectors { Vec3, vec3 }
import ./arm { Panel, Section, mm }
import ./ends { End }
import ./guide
import ./marimba { apron, lip }
import ./measures {
  marimba_back, marimba_front, marimba_height, marimba_width, torch_distance, torch_height,
}
import ./model { Model }
import ./piece { Piece }
import ./plane { Point, heading, point, rectangle }
import ./strips { Strip, millimeters }
import ./svg { coordinates, filled }

type Spot = Vec3<F64>

const width = 320.0
const height = 272.0
const back = F64(marimba_back)
const front = F64(marimba_front)
const top = F64(marimba_height)
const right = F64(marimba_width)

// The view is from above and a little to the left, without perspective.
fn on_page(spot: Spot) -> Point {
  ground = spot.xy().rotate(heading(-13.0))
  tilt = heading(36.0)
  point(30.0 + ground.x, 108.0 + ground.y * tilt.y - spot.z * tilt.x)
}

// Returns where the torch's ray through a spot meets the table, on the page.
fn cast(spot: Spot) -> Point {
  torch = vec3(right / 2.0, -F64(torch_distance), F64(torch_height))
  on_page(torch.mix(spot, torch.z / (torch.z - spot.z)))
}

pub fn preview(model: Model) -> Text {
  (arms, backdrop, instrument) = (model.strips, model.wall, model.marimba)
  (near_end, far_end) = (model.left_end, model.right_end)

  var scene = Scene { art: filled(rectangle(0.0, 0.0, width, height), :black) }
  for piece in [backdrop, instrument, near_end, far_end] { scene.define(piece) }
  for strip in arms { scene.define(strip.piece()) }
  scene.art.add(light_on_table(backdrop, arms))

  // The rest is painted from back to front.
  scene.show(backdrop.name, backdrop.outline, p => vec3(p.x, 0.0, -p.y))
  for hole in backdrop.holes {
    scene.art.add(filled(hole.map(p => on_page(vec3(p.x, 0.0, -p.y))), :cream))
  }

  scene.show(far_end.name, far_end.tabs[0].shape, p => vec3(right + p.x, 0.0, -p.y))
  scene.art.add(filled(End.right.body().map(p => on_page(vec3(right, -p.x, -p.y))), :gray))
  scene.show(near_end.name, near_end.tabs[0].shape, p => vec3(p.x, 0.0, -p.y))
  scene.show(instrument.name, rectangle(0.0, back, right, front), p => vec3(p.x, p.y, top))
  scene.show(instrument.name, rectangle(0.0, front, right, front + top), on_front)
  scene.show_arms(arms)
  scene.show(near_end.name, End.left.body(), p => vec3(0.0, p.x, -p.y))
  [top_tab, leg_tab] = End.left.marimba_tabs()
  scene.show(instrument.name, top_tab.shape, p => vec3(0.0, p.y, top + p.x))
  scene.show(instrument.name, leg_tab.shape, p => vec3(0.0, front + p.x, on_front(p).z))

  scene.art.add(
    svg.caption("{guide.title}: {model.chord.name}", point(12.0, height - 10.0), 5.0, :cream)
  )
  svg.document("{guide.title}: {model.chord.name}", width, height, scene.art)
}

// Folds down a point on the front of the marimba's piece.
fn on_front(p: Point) -> Spot { vec3(p.x, front, top + front - p.y) }

// Draws the light from each hole, and then the shadows of the marimba and the arms across it.
fn light_on_table(backdrop: Piece, arms: [Strip]) -> Html {
  var art: Html = ""
  for hole in backdrop.holes {
    art.add(filled(hole.map(p => cast(vec3(p.x, 0.0, -p.y))), :glow))
  }

  // The keyboard's shadow has an outline, so no light shows where its neighbors meet it.
  keyboard = rectangle(0.0, back, right, front)
  art.add(svg.outlined(keyboard.map(p => cast(vec3(p.x, p.y, top))), :black, :black))
  art.add(filled(apron().map(p => cast(on_front(p))), :black))
  art.add(filled(lip().map(p => cast(vec3(p.x, back, top - back + p.y))), :black))
  for strip in arms {
    for panel in strip.arm.panels {
      corners = [
        spot(panel.near, 0.0),
        spot(panel.near, 1.0),
        spot(panel.far, 1.0),
        spot(panel.far, 0.0),
      ]
      art.add(svg.outlined(corners.map(cast), :black, :black))
    }
  }

  art
}

// Returns the spot that's the fraction `across` of the way from a section's left edge to its right.
fn spot(section: Section, across: F64) -> Spot {
  x = millimeters(section.left) + across * millimeters(section.right - section.left)
  vec3(x, millimeters(section.depth), millimeters(section.height))
}

type Scene { art: Html, names: List<Text> = [], clip_count: Int = 0 }

fn Scene.define(edit self, piece: Piece) {
  @art.add("<defs><g id='piece-{@names.size}'>\n{piece.draw()}</g></defs>\n")
  @names.push(piece.name)
}

// Draws the part of a piece that's inside `shape`. `place` says where that flat face is in the
// room.
fn Scene.show(edit self, name: Str, shape: [Point], place: fn(Point) -> Spot) {
  origin = on_page(place(point(0.0, 0.0)))
  across = on_page(place(point(1.0, 0.0))) - origin
  down = on_page(place(point(0.0, 1.0))) - origin
  matrix = [across, down, origin].map(p => "{p.x.to_fixed(5)} {p.y.to_fixed(5)}").join(" ")
  id = @names.find_where(known => known == name) else panic("the piece has been defined")
  @clip_count += 1
  @art.add(
    "<clipPath id='clip-{@clip_count}'><polygon points='{coordinates(shape)}'/></clipPath>\n"
  )
  @art.add(
    "<g transform='matrix({matrix})' clip-path='url(#clip-{@clip_count})'><use href='#piece-{id}'/></g>\n"
  )
}

// The part of a panel that's in one slice of depth. `from` and `to` are y on the strip, and the
// panel starts at `start`.
data Sliver { strip: Int, panel: Panel, start: F64, from: F64, to: F64, height: Int }

const slice_depth = 2 * mm

// No arm is simply in front of another, so they're painted a slice at a time, from the lowest.
fn Scene.show_arms(edit self, arms: [Strip]) {
  pieces = arms.map(strip => strip.piece())
  for i, piece in pieces {
    shoulder = millimeters(arms[i].arm.shoulder().height)
    mallet = millimeters(arms[i].arm.mallet().depth - arms[i].arm.length())
    @show(piece.name, piece.tabs[0].shape, p => vec3(p.x, 0.0, shoulder - p.y))
    @show(piece.name, piece.tabs[1].shape, p => vec3(p.x, mallet + p.y, top))
  }

  for depth in 0..marimba_front * mm by slice_depth {
    for sliver in slivers(arms, depth).sorted_by(sliver => sliver.height) {
      (near, far) = (spot(sliver.panel.near, 0.0), spot(sliver.panel.far, 0.0))
      shape = rectangle(0.0, sliver.from - 0.2, right, sliver.to + 0.2)
      @show(pieces[sliver.strip].name, shape, p => {
        along = near.mix(far, (p.y - sliver.start) / millimeters(sliver.panel.length))
        vec3(p.x, along.y, along.z)
      })
    }
  }
}

fn slivers(arms: [Strip], depth: Int) -> List<Sliver> {
  var found = List<Sliver>()
  for i, strip in arms {
    for j, panel in strip.arm.panels {
      near = max(depth, panel.near.depth)
      far = min(depth + slice_depth, panel.far.depth)
      if near >= far { continue }
      start = strip.crease_ys()[j]
      stretch = F64(panel.length) / F64(panel.far.depth - panel.near.depth)
      found.push(Sliver {
        strip: i,
        panel,
        start,
        from: start + stretch * millimeters(near - panel.near.depth),
        to: start + stretch * millimeters(far - panel.near.depth),
        height: panel.at((near + far) / 2).height,
      })
    }
  }

  found
}
