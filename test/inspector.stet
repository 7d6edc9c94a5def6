// Builds the model from a sheet, and reports the rules in NOTES.md that it breaks.
import vectors { vec2, vec3 }
import ./chord_book { semitones }
import ./crossings { crossings }
import ./diagram { shows_every_crossing, shows_the_weave }
import ./initials { are_in_place, can_be_cut, read_initials, tells_what_to_cut }
import ./legend { is_conventional, read_legend }
import ./light { Room, torch_asked_for }
import ./paper { Cutout, Folded, fold, place_of }
import ./picture { Group, attribute, is_black, measure }
import ./shapes {
  Flat, Solid, area, box_gap, come_within, crosses_itself, extent, grid, inset, is_inside, middle,
  sides,
}

pub type Fault =
  | pieces_collide_on_sheet
  | cut_marks_mislead
  | fold_marks_mislead
  | label_is_illegible
  | wall_falls_apart
  | tab_is_unmatched
  | tab_misses_its_place
  | arm_is_off_its_shoulder
  | arms_touch
  | arm_hits_the_frame
  | arm_is_not_woven
  | diagram_misleads
  | diagram_hides_a_crossing
  | wrong_notes
  | falls_over
  | torch_is_vague
  | light_is_blocked
  | wrong_initials
  | initials_are_misplaced
  | initials_are_hard_to_cut

// `notes` are the chord's, as they have to be printed, with the bass first. `initials` are in
// capitals.
pub fn faults(svg: Str, notes: [Text], initials: Str = "") -> List<Fault> {
  model = fold(svg)
  (sheet, wall, arms, pieces) = (model.groups, model.wall, model.arms, model.pieces())
  room = Room(model)
  Fault.all.filter(fault => not match fault {
    :pieces_collide_on_sheet => can_be_cut_out(pieces)
    :cut_marks_mislead => cuts_are_clear(sheet) and tells_what_to_cut(sheet, wall)
    :fold_marks_mislead => folds_are_clear(sheet, pieces)
    :label_is_illegible => pieces.all(piece => labels_show(model.print_on(piece)))
    :wall_falls_apart => is_in_one_piece(wall)
    :tab_is_unmatched => labels_match(pieces)
    :tab_misses_its_place => tabs_land(pieces)
    :arm_is_off_its_shoulder => arms_leave_shoulders(wall, arms)
    :arms_touch => arms_are_apart(arms)
    :arm_hits_the_frame => arms_clear_frame(model)
    :arm_is_not_woven => arms.size == 8 and arms.all(arm => is_woven(arm, arms))
    :diagram_misleads => shows_the_weave(sheet, arms)
    :diagram_hides_a_crossing => shows_every_crossing(sheet, arms)
    :wrong_notes => plays(model.marimba, notes)
    :falls_over => stands(model)
    :torch_is_vague => torch_asked_for(sheet) is not none
    :light_is_blocked => room.has_four_figures()
    :wrong_initials => read_initials(wall) == initials
    :initials_are_misplaced => are_in_place(wall)
    :initials_are_hard_to_cut => can_be_cut(wall, model.print_on(wall))
  })
}

fn can_be_cut_out(pieces: [Cutout]) -> Bool {
  for i, piece in pieces {
    outline = piece.outline()
    if not outline.all(p => 8.0 <= p.x <= 202.0 and 8.0 <= p.y <= 289.0) { return false }
    if crosses_itself(outline) { return false }
    if pieces[..i].any(other => box_gap(outline, other.outline()) < 0.5) { return false }
  }

  true
}

// A person cuts along whatever is solid black, and `paper` along whatever the SVG calls a cut.
// Those have to be the same lines, and thick enough to print.
pub fn cuts_are_clear(sheet: [Group]) -> Bool {
  sheet.any(group => group.says("Cut along the solid black lines"))
    and sheet.all(group => group.marks.all(mark => {
      if mark.shape is :words(_) { return true }
      is_cut = attribute(mark.element, "class") == "cut"
      if mark.dashes() is not none { return not is_cut }
      if is_black(mark.ink()) { return false }
      has_black_edge = is_black(attribute(mark.element, "stroke") else "none")
      if not is_cut { return not has_black_edge }
      has_black_edge and measure(mark.element, "stroke-width") >= 0.15
    }))
}

// The folding that `paper` does takes the legend's word about angles, so that has to be there too.
pub fn folds_are_clear(sheet: [Group], pieces: [Cutout]) -> Bool {
  is_conventional(read_legend(sheet))
    and sheet.any(group => group.says("Angles are from flat"))
    and pieces.all(piece => piece.creases.all(crease => crease.is_legible))
}

// `paper` reads every label and angle on a piece, so each has to be black, with nothing painted
// over.
fn labels_show(piece: Group) -> Bool {
  for i, label in piece.marks {
    if label.shape is not :words(_) { continue }
    is_covered = piece.marks[i + 1..].any(later => later.covers(label.points[0]))
    if is_covered or not is_black(label.ink()) { return false }
  }

  true
}

// Simple loops that keep clear of each other and of the edge can't cut anything else loose. The
// initials' loops are checked with the rest of their rules.
fn is_in_one_piece(wall: Cutout) -> Bool {
  (low, high) = extent(wall.outline())
  holes = wall.players()
  for i, hole in holes {
    if crosses_itself(hole) or holes[..i].any(other => box_gap(hole, other) < 5.0) { return false }
    if not hole.all(p => low.x + 5.0 < p.x < high.x - 5.0 and low.y + 4.0 < p.y < high.y - 4.0) {
      return false
    }
  }

  holes.size == 4 and wall.outline().size == 4
}

// Each label is on one tab and one place. They face the same way, and the place is on paper.
pub fn labels_match(pieces: [Cutout]) -> Bool {
  tabs = pieces.flat_map(piece => copy piece.tabs)
  places = pieces.flat_map(piece => copy piece.places)
  for tab in tabs {
    [place] = places.filter(place => place.label == tab.label) else return false
    if (area(tab.corners) - area(place.corners)).abs() > 0.1 { return false }
  }

  for piece in pieces {
    for i, place in piece.places {
      if piece.places[..i].any(other => box_gap(place.corners, other.corners) <= 0.0) {
        return false
      }

      if not inset(place.corners, 0.01).all(p => piece.has_paper_at(p)) { return false }
    }
  }

  Set.of(tabs.map(tab => copy tab.label)).size == places.size and tabs.size == places.size
}

fn tabs_land(pieces: [Cutout]) -> Bool {
  for piece in pieces {
    for tab in piece.tabs {
      for i, target in place_of(pieces, tab.label) {
        if (piece.position(tab.corners[i]) - target).length() > 0.05 { return false }
      }
    }
  }

  true
}

// Each player has two arms, and each of those is hinged along an edge of the hole.
fn arms_leave_shoulders(wall: Cutout, arms: [Cutout]) -> Bool {
  hinges = arms.map(arm => (arm.position(arm.creases[0].from), arm.position(arm.creases[0].to)))
  wall.players().all(hole => {
    edges = sides(hole.map(p => wall.position(p)))
    hinges.count(hinge => edges.any(edge => are_same_line(hinge, edge))) == 2
  })
}

fn are_same_line(a: (Solid, Solid), b: (Solid, Solid)) -> Bool {
  forward = max((a.0 - b.0).length(), (a.1 - b.1).length())
  backward = max((a.0 - b.1).length(), (a.1 - b.0).length())
  min(forward, backward) < 0.05
}

// Returns an arm's three panels, and then its mallet's head.
fn faces(arm: Cutout) -> List<List<Solid>> {
  var flat = List.filled_by(3, i => {
    (near, far) = (arm.creases[i], arm.creases[i + 1])
    copy [near.from, near.to, far.to, far.from][..]
  })

  flat.push(arm.tabs[1].corners)
  flat.map(face => face.map(p => arm.position(p)))
}

// Thin card is 0.25 mm thick.
fn arms_are_apart(arms: [Cutout]) -> Bool {
  all = arms.map(faces)
  for i, arm in all {
    for other in all[..i] {
      if arm.any(a => other.any(b => come_within(a, b, 0.3))) { return false }
    }
  }

  true
}

// An elbow or a wrist is in front of the wall, above the keys and between the ends.
fn arms_clear_frame(model: Folded) -> Bool {
  keys_y = model.marimba.position(model.marimba.anchor).y
  left = model.left_end.position(model.left_end.anchor).x
  right = model.right_end.position(model.right_end.anchor).x
  model.arms.all(arm => {
    faces(arm)[1].all(p => p.z < -1.0 and p.y < keys_y - 1.0 and left + 1.0 < p.x < right - 1.0)
  })
}

// Going over and under the same arm isn't enough, and nor is a crossing that a slip in gluing could
// undo.
fn is_woven(arm: Cutout, arms: [Cutout]) -> Bool {
  all = crossings(arm, arms).filter(found => found.overrun > 0.9)
  all.any(
    one => one.is_over and all.any(another => not another.is_over and another.other != one.other)
  )
}

// The mallets sound the chord with its bass lowest, and each one's label has its key's note and
// octave. The bass is in octave 2.
fn plays(marimba: Cutout, notes: [Text]) -> Bool {
  strikes = struck_keys(marimba) else return false
  if strikes.size != 8 { return false }
  for strike in strikes {
    note = notes.first_where(note => semitones(note) == strike.pitch) else return false
    if strike.label != "{note}{2 + strike.octave - strikes[0].octave}" { return false }
  }

  strikes[0].pitch == semitones(notes[0])
    and notes.all(note => strikes.any(strike => strike.pitch == semitones(note)))
}

// `octave` goes up by one at each C on the keyboard.
data Strike { label: Text, pitch: Int, octave: Int }

// Returns the keys that have a place wholly on them, from the lowest. It works out each key's pitch
// from the pattern of the sharps, as a player would.
fn struck_keys(marimba: Cutout) -> List<Strike>? {
  divide = try marimba.keys.map(key => extent(key).1.y).min()
  naturals = marimba.keys.filter(key => middle(key).y < divide).sorted_by(key => -middle(key).x)
  sharps = marimba.keys.filter(key => middle(key).y > divide)
  above =
    naturals.map(key => sharps.find_where(sharp => (middle(sharp).x - middle(key).x).abs() < 0.1))
  pattern = above.map(sharp => if sharp is none { "-" } else { "#" }).join("")
  first_c = try pattern.find_bytes("##-###-##-###-##-###-")

  var strikes = List<Strike>()
  for i, natural in naturals {
    pitch = [0, 2, 4, 5, 7, 9, 11][(i - first_c).floor_mod(7)]
    octave = (i - first_c).floor_div(7)
    if label_on(marimba, natural) is some(label) { strikes.push(Strike { label, pitch, octave }) }
    if above[i] is some(at) and label_on(marimba, sharps[at]) is some(label) {
      strikes.push(Strike { label, pitch: pitch + 1, octave })
    }
  }

  strikes
}

fn label_on(marimba: Cutout, key: [Flat]) -> Text? {
  marimba.places.first_where(place => place.corners.all(p => is_inside(p, key)))?.label
}

// Every piece of the frame rests on the table, and the model has to tilt by 20 degrees to fall.
fn stands(model: Folded) -> Bool {
  table_y = model.table_y()
  var feet = List<Flat>()
  for piece in model.frame() {
    corners = piece.outline().map(p => piece.position(p))
    touching = corners.filter(p => p.y > table_y - 0.05)
    if touching.size < 2 or touching.any(p => p.y > table_y + 0.05) { return false }
    feet.append(touching.map(p => p.xz()))
  }

  mass = center_of_mass(model.pieces())
  reach = (table_y - mass.y) * (20.0).to_radians().tan()
  List.filled_by(36, i => (10.0 * F64(i)).to_radians()).all(angle => {
    feet.any(foot => (foot - mass.xz()).dot(vec2(angle.cos(), angle.sin())) > reach)
  })
}

fn center_of_mass(pieces: [Cutout]) -> Solid {
  page = grid(vec2(0.0, 0.0), vec2(210.0, 297.0), 3.0)
  var sum = vec3(0.0, 0.0, 0.0), count = 0.0
  for piece in pieces {
    (low, high) = extent(piece.outline())
    for p in page {
      if p.min(low) != low or p.max(high) != high or not piece.has_paper_at(p) { continue }
      sum += piece.position(p)
      count += 1.0
    }
  }

  sum * (1.0 / count)
}
