// A picture of the finished model in a dark room, with a torch behind it. It's drawn from the
// sheet's own pieces. A point in the room is (x, depth, height).
import markup
import vectors { Vec3, vec3 }
import ./arm { Panel, Section, mm }
import ./ends { End }
import ./marimba { apron, lip }
import ./measures {
  marimba_back, marimba_front, marimba_height, marimba_width, torch_distance, torch_height,
}
import ./model { Model }
import ./piece { Piece }
import ./plane { Point, Polygon, heading, point, rectangle }
import ./strips { Strip, millimeters }
import ./svg { Ink, coordinates, filled }
import ./title { title_for }

type Spot = Vec3<F64>

const width = 320.0
const height = 272.0
const back = F64(marimba_back)
const front = F64(marimba_front)
const top = F64(marimba_height)
const right = F64(marimba_width)

// The view is from above and a little to the left, without perspective.
fn on_page(spot: Spot) -> Point {
  ground = spot.xy().rotate(heading(-13.0))
  tilt = heading(36.0)
  point(30.0 + ground.x, 108.0 + ground.y * tilt.y - spot.z * tilt.x)
}

// Returns where the torch's ray through a spot meets the table, on the page.
fn cast(spot: Spot) -> Point {
  torch = vec3(right / 2.0, -F64(torch_distance), F64(torch_height))
  on_page(torch.mix(spot, torch.z / (torch.z - spot.z)))
}

// Each of these takes a point on one face of a flat piece, and returns where that is in the room.
fn on_wall(p: Point) -> Spot { vec3(p.x, 0.0, -p.y) }
fn on_lip(p: Point) -> Spot { vec3(p.x, back, top - back + p.y) }
fn on_keys(p: Point) -> Spot { vec3(p.x, p.y, top) }
fn on_front(p: Point) -> Spot { vec3(p.x, front, top + front - p.y) }
fn on_end(end: End, p: Point) -> Spot { vec3(F64(end.x), -end.outward * p.x, -p.y) }

// These do the same for the tab that holds an end to the wall, and for the marimba's two tabs on
// the left end.
fn on_end_tab(end: End, p: Point) -> Spot { on_wall(point(F64(end.x) + p.x, p.y)) }
fn on_top_tab(p: Point) -> Spot { vec3(0.0, p.y, top + p.x) }
fn on_leg_tab(p: Point) -> Spot { vec3(0.0, front + p.x, on_front(p).z) }

pub fn preview(model: Model) -> Text {
  var scene = Scene { art: filled(rectangle(0.0, 0.0, width, height), :black) }
  for piece in [model.wall, model.marimba, model.left_end, model.right_end] { scene.define(piece) }
  for strip in model.strips { scene.define(strip.piece()) }
  scene.art.add(light_on_table(model.wall, model.strips))

  // The rest is painted from back to front.
  scene.show_wall(model.wall)
  scene.show_behind_marimba(model.left_end, model.right_end)
  scene.show_marimba(model.marimba)
  scene.show_arms(model.strips)
  scene.show_left_side(model.left_end, model.marimba)

  title = title_for(model.chord)
  scene.art.add(svg.caption(title, point(12.0, height - 10.0), 5.0, :cream))
  svg.document(title, width, height, scene.art)
}

// The torch shows through every hole.
fn Scene.show_wall(edit self, wall: Piece) {
  @show(wall.name, wall.outline, on_wall)
  for hole in wall.holes { @fill(hole.map(on_wall), :cream) }
}

// Draws the ends' tabs on the wall, and the back of the right end, which has no print.
fn Scene.show_behind_marimba(edit self, left_end: Piece, right_end: Piece) {
  @show(right_end.name, right_end.tabs[0].shape, p => on_end_tab(:right, p))
  @fill(End.right.body().map(p => on_end(:right, p)), :gray)
  @show(left_end.name, left_end.tabs[0].shape, p => on_end_tab(:left, p))
}

fn Scene.show_marimba(edit self, marimba: Piece) {
  @show(marimba.name, keyboard(), on_keys)
  @show(marimba.name, rectangle(0.0, front, right, front + top), on_front)
}

fn keyboard() -> Polygon { rectangle(0.0, back, right, front) }

// Draws the left end, and the marimba's tabs that are glued on it.
fn Scene.show_left_side(edit self, left_end: Piece, marimba: Piece) {
  @show(left_end.name, End.left.body(), p => on_end(:left, p))
  [top_tab, leg_tab] = End.left.marimba_tabs()
  @show(marimba.name, top_tab.shape, on_top_tab)
  @show(marimba.name, leg_tab.shape, on_leg_tab)
}

// Draws the light from each hole, and then the shadows of the marimba and the arms across it.
fn light_on_table(wall: Piece, arms: [Strip]) -> Html {
  var art: Html = ""
  for hole in wall.holes { art.add(filled(hole.map(p => cast(on_wall(p))), :glow)) }

  // The keyboard's shadow has an outline, so no light shows where its neighbors meet it.
  art.add(svg.outlined(keyboard().map(p => cast(on_keys(p))), :black, :black))
  art.add(filled(apron().map(p => cast(on_front(p))), :black))
  art.add(filled(lip().map(p => cast(on_lip(p))), :black))
  for strip in arms {
    for panel in strip.arm.panels {
      corners = [
        spot(panel.near, 0.0),
        spot(panel.near, 1.0),
        spot(panel.far, 1.0),
        spot(panel.far, 0.0),
      ]
      art.add(svg.outlined(corners.map(cast), :black, :black))
    }
  }

  art
}

// Returns the spot that's the fraction `across` of the way from a section's left edge to its right.
fn spot(section: Section, across: F64) -> Spot {
  x = millimeters(section.left) + across * millimeters(section.right - section.left)
  vec3(x, millimeters(section.depth), millimeters(section.height))
}

type Scene { art: Html, names: List<Text> = [], clip_count: Int = 0 }

fn Scene.define(edit self, piece: Piece) {
  @art.add("<defs><g id='piece-{@names.size}'>\n{piece.draw()}</g></defs>\n")
  @names.push(piece.name)
}

fn Scene.fill(edit self, corners: [Spot], ink: Ink) { @art.add(filled(corners.map(on_page), ink)) }

// Draws the part of a piece that's inside `shape`. `place` says where that flat face is in the
// room.
fn Scene.show(edit self, name: Str, shape: [Point], place: fn(Point) -> Spot) {
  origin = on_page(place(point(0.0, 0.0)))
  across = on_page(place(point(1.0, 0.0))) - origin
  down = on_page(place(point(0.0, 1.0))) - origin
  matrix = [across, down, origin].map(p => "{p.x.to_fixed(5)} {p.y.to_fixed(5)}").join(" ")
  id = @names.find_where(known => known == name) else panic("the piece has been defined")
  @clip_count += 1
  @art.add(
    "<clipPath id='clip-{@clip_count}'><polygon points='{coordinates(shape)}'/></clipPath>\n"
  )
  @art.add(
    "<g transform='matrix({matrix})' clip-path='url(#clip-{@clip_count})'><use href='#piece-{id}'/></g>\n"
  )
}

// The part of a panel that's in one slice of depth. `from` and `to` are y on the strip, and the
// panel starts at `start`.
data Sliver { strip: Int, panel: Panel, start: F64, from: F64, to: F64, height: Int }

const slice_depth = 2 * mm

// No arm is simply in front of another, so they're painted a slice at a time, from the lowest.
fn Scene.show_arms(edit self, arms: [Strip]) {
  pieces = arms.map(strip => strip.piece())
  for i, piece in pieces {
    shoulder = millimeters(arms[i].arm.shoulder().height)
    mallet = millimeters(arms[i].arm.mallet().depth - arms[i].arm.length())
    @show(piece.name, piece.tabs[0].shape, p => on_wall(point(p.x, p.y - shoulder)))
    @show(piece.name, piece.tabs[1].shape, p => on_keys(point(p.x, mallet + p.y)))
  }

  for depth in 0..marimba_front * mm by slice_depth {
    for sliver in slivers(arms, depth).sorted_by(sliver => sliver.height) {
      (near, far) = (spot(sliver.panel.near, 0.0), spot(sliver.panel.far, 0.0))
      shape = rectangle(0.0, sliver.from - 0.2, right, sliver.to + 0.2)
      @show(pieces[sliver.strip].name, shape, p => {
        along = near.mix(far, (p.y - sliver.start) / millimeters(sliver.panel.length))
        vec3(p.x, along.y, along.z)
      })
    }
  }
}

fn slivers(arms: [Strip], depth: Int) -> List<Sliver> {
  var found = List<Sliver>()
  for i, strip in arms {
    for j, panel in strip.arm.panels {
      near = max(depth, panel.near.depth)
      far = min(depth + slice_depth, panel.far.depth)
      if near >= far { continue }
      start = strip.crease_ys()[j]
      stretch = F64(panel.length) / F64(panel.far.depth - panel.near.depth)
      found.push(Sliver {
        strip: i,
        panel,
        start,
        from: start + stretch * millimeters(near - panel.near.depth),
        to: start + stretch * millimeters(far - panel.near.depth),
        height: panel.at((near + far) / 2).height,
      })
    }
  }

  found
}
