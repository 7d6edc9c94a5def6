// Compares a preview with the model that's folded from the sheet, lit as the sheet says.
import vectors { vec2, vec3 }
import ./light { Room }
import ./paper { Cutout, Folded, fold }
import ./picture {
  Group, Mark, Placement, attribute, between, corners, number, placement, read_mark,
}
import ./rays { agrees }
import ./shapes { Flat, Solid, extent, grid, is_inside, middle }

// `piece` has the name of one of the sheet's pieces, and `hole` is the torch, seen through a player
// or a letter.
pub type Sight = piece(Text) | hole | light | dark

pub data Mismatch { at: Flat, shown: Sight, expected: Sight }

// Looks at a point of the page every `step` millimeters.
pub fn mismatches(preview: Str, svg: Str, step: F64) -> List<Mismatch> {
  room = Room(fold(svg))
  layers = read_layers(preview, room.model.groups)
  view = view_of(layers, room.model)

  // This goes past the page's edges, where nothing is shown, to find anything that's been cut off.
  size = page_size(preview)
  margin = vec2(10.0, 10.0)
  grid(margin * -1.0, size + margin, step).filter_map(at => {
    is_on_page = 0.0 < at.x < size.x and 0.0 < at.y < size.y
    shown = if is_on_page {
      layers.last_where(layer => layer.covers(at))?.sight else :dark
    } else {
      Sight.dark
    }

    if agrees(shown, at, 0.4, p => view.sight(room, p)) { return none }
    Mismatch { at, shown, expected: view.sight(room, at) }
  })
}

fn page_size(preview: Str) -> Flat {
  [_, _, width, height] =
    (attribute(preview, "viewBox") else "").words().map(number) else panic("the page has a size")
  vec2(width, height)
}

// A layer paints what's inside all of its `outlines`, which are on the page. `placement` is where a
// piece's own drawing has been put.
data Layer {
  sight: Sight,
  outlines: List<List<Flat>>,
  box: (Flat, Flat),
  placement: Placement = Placement {},
}

fn Layer.covers(self, p: Flat) -> Bool {
  (low, high) = @box
  low.x <= p.x <= high.x
    and low.y <= p.y <= high.y
    and @outlines.all(outline => is_inside(p, outline))
}

// The preview defines some of the sheet's pieces, and then paints plain shapes and clipped pieces.
fn read_layers(preview: Str, sheet: [Group]) -> List<Layer> {
  var layers = List<Layer>(), defined = List<Int>(), clip = List<Flat>(), is_defining = false
  elements = preview.lines()
  for i, element in elements {
    if element.starts_with("<defs>") {
      is_defining = true
    } else if element.ends_with("</defs>") {
      is_defining = false
      defined.push(
        sheet.find_where(group => group.marks.last()?.element == elements[i - 1])
          else panic("each piece is cut as it is on the sheet")
      )
    } else if element.starts_with("<clipPath") {
      clip = corners(element)
    } else if between(element, "<use href='#piece-", "'") is some(id) {
      piece = defined[id.to_int() else panic("a piece has a number")]
      cut = sheet[piece].marks.last() else panic("a piece has an outline")
      placed = placement(element)
      outlines = [copy clip, corners(cut.element)].map(outline => outline.map(p => placed.apply(p)))
      layers.push(Layer {
        sight: :piece(sheet[piece].name),
        outlines,
        box: extent(outlines[0]),
        placement: placed,
      })
    } else if not is_defining and read_mark(element) is some(mark) and mark.shape is :face {
      layers.push(Layer { sight: sight_of(mark), outlines: [mark.points], box: mark.box })
    }
  }

  layers
}

fn sight_of(mark: Mark) -> Sight {
  match mark.ink() {
    "#1c1230" => :dark
    "#ffd98c" => :light
    "#fff4d6" => :hole
    "#c4c1cc" => :piece("right-end")  // This is the back of the right end, which has no print.
    else => panic("the preview has an unknown color")
  }
}

// A view without perspective. `right` and `down` are the page's directions in the model, and the
// model's origin is drawn at `origin`.
data View { origin: Flat, right: Solid, down: Solid }

// Works out the view from where the wall is drawn, and from one point on the marimba's keys.
fn view_of(layers: [Layer], model: Folded) -> View {
  (wall, keys) = (first_placement(layers, model.wall), first_placement(layers, model.marimba))
  origin = wall.apply(model.print_on(model.wall).placement.undo(vec2(0.0, 0.0)))
  key = middle(model.marimba.keys[0])
  spot = model.marimba.position(key)
  drawn = keys.apply(model.print_on(model.marimba).placement.undo(key))
  away = (drawn - origin - wall.x * spot.x - wall.y * spot.y) * (1.0 / spot.z)
  View { origin, right: vec3(wall.x.x, wall.y.x, away.x), down: vec3(wall.x.y, wall.y.y, away.y) }
}

fn first_placement(layers: [Layer], piece: Cutout) -> Placement {
  layer = layers.first_where(layer => layer.sight == :piece(piece.name)) else panic("it's drawn")
  layer.placement
}

// Returns what should be drawn at a point of the page. The torch shines only on the wall.
fn View.sight(self, room: Room, p: Flat) -> Sight {
  offset = p - @origin
  onward = @right.cross(@down)
  eye = @right * offset.x + @down * offset.y - onward * 1000.0
  ground = eye + onward * ((room.model.table_y() - eye.y) / onward.y)
  if room.obstacles.first_hit(eye, ground) is some(piece) { return :piece(piece.name) }
  if goes_through_hole(room.model.wall, eye, ground) { return :hole }
  if goes_through_hole(room.model.wall, room.torch, ground)
      and room.obstacles.first_hit(room.torch, ground) is none {
    :light
  } else {
    :dark
  }
}

fn goes_through_hole(wall: Cutout, from: Solid, to: Solid) -> Bool {
  at = from.mix(to, from.z / (from.z - to.z)).xy()
  from.z * to.z < 0.0 and wall.holes().any(hole => is_inside(at, hole))
}
