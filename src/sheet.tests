// These tests fold the sheet that's printed, with an inspector that knows nothing of the program.
import vectors { vec2, vec3 }
import /test/inspector { Fault, faults }
import /test/light { figures, table_y, torch }
import /test/paper
import /test/picture
import /test/rays { Model }
import /test/shade
import /test/shapes { extent, is_inside }
import ./chord as chords
import ./plane { rectangle }
import ./shadows

fn faults_of(svg: Str, notes: Str) -> List<Fault> {
  faults(svg, notes.words().map(note => "{note}"))
}

test "the sheet folds into a model that keeps every rule" {
  (text, notes) = each(
    ("C", "C E G"),
    ("Am7", "A C E G"),
    ("D/F#", "F♯ D A"),
    ("Bbm7b5", "B♭ D♭ E A♭"),
    ("G5", "G D"),
    ("C# C", "C♯ C"),
    ("E F", "E F"),
    ("C A B", "C A B"),  // This had no weave when each octave held just two keys.
    ("B C D E F G A Eb", "B C D E F G A E♭"),
    // In each of these, arm 8 used to go under another only at the very end of its stick.
    ("A Db D G", "A D♭ D G"),
    ("Ab A C C# D F G", "A♭ A C C♯ D F G"),
    ("B D Eb F# G A Bb", "B D E♭ F♯ G A B♭"),
    ("Ab", "A♭ C E♭"),   // The middle arm of three used to show through in the diagram.
    ("Bb F#", "B♭ F♯"),  // Two arms used to cross right under a third.
    ("Cb B# E#", "B C F"),
  )
  expect faults_of(sheet(chords.parse(text)), notes) == []
}

fn first_replaced(svg: Str, from: Str, to: Str) -> Text {
  (before, some(after)) = svg.cut_text(from) else panic("the sheet has that text")
  before + to + after
}

test "the inspector notices a sheet that's wrong" {
  svg = sheet(chords.parse("C"))
  c_major = "C E G"
  expect faults_of(svg, "C E♭ G") == [:wrong_notes]
  expect faults_of(svg, "E C G") == [:wrong_notes]
  expect faults_of(first_replaced(svg, "translate(16,116)", "translate(16,126)"), c_major)
    == [:pieces_collide_on_sheet]
  expect faults_of(svg.replace(">R<", ">Q<"), c_major).has(:tab_is_unmatched)
  expect faults_of(first_replaced(svg, "0°<", "2°<"), c_major).has(:tab_misses_its_place)
  expect faults_of(first_replaced(svg, "'cut' points='", "'cut' points='22,-90 "), c_major)
    .has(:wall_falls_apart)
  expect faults_of(svg.replace(" 7,94 ", " 7,95 "), c_major) == [:falls_over]
  expect faults_of(svg.replace("35 cm up", "80 cm up"), c_major) == [:light_is_blocked]
}

test "the inspector notices arms that pass through each other" {
  svg = sheet(chords.parse("C"))
  (before, some(rest)) = svg.cut_text("<g id='arm-1'") else panic("there's an arm")
  (first_arm, _) = rest.cut_text("</g>")
  doubled = before + "<g id='arm-9'" + first_arm + "</g>\n<g id='arm-1'" + rest
  expect faults_of(doubled, "C E G").has(:arms_touch)
}

test "the inspector notices a key that's labeled with the wrong octave or spelling" {
  svg = sheet(chords.parse("D"))
  expect faults_of(svg.replace(">D2<", ">D1<"), "D F♯ A") == [:wrong_notes]
  expect faults_of(svg.replace(">F♯", ">G♭"), "D F♯ A") == [:wrong_notes]
}

fn with_first_cut(svg: Str, points: Str) -> Text {
  (before, some(rest)) = svg.cut_text("class='cut' points='") else panic("there's a cut")
  (_, some(after)) = rest.cut('\'') else panic("its points end")
  "{before}class='cut' points='{points}'{after}"
}

test "the inspector notices an arm that isn't on a shoulder" {
  square = with_first_cut(sheet(chords.parse("C")), "16,-10 28,-10 28,-75 16,-75")

  // With no shoulders, the hole has no head or chest for the torch to light either.
  expect faults_of(square, "C E G") == [:arm_is_off_its_shoulder, :light_is_blocked]
}

fn swapped(svg: Str, a: Str, b: Str) -> Text {
  svg.split_text(a).map(part => part.replace(b, a)).join(b)
}

test "the inspector folds by the dashes and the legend that a person sees" {
  svg = sheet(chords.parse("C"))
  (mountain, valley) = ("dasharray='1.6 0.5 0.3 0.5'", "dasharray='0.5 0.5'")
  for wrong in [svg.replace(valley, mountain), swapped(svg, "▲ mountain", "▼ valley")] {
    found = faults_of(wrong, "C E G")
    expect found.has(:fold_marks_mislead) and found.has(:arm_hits_the_frame)
  }

  // These sheets still fold up, for a reader who's careful.
  for wrong in [
    swapped(svg, mountain, valley),
    first_replaced(svg, ">▲", ">▼"),
    svg.replace("stroke-width='0.25'", "stroke-width='0.01'"),
  ] {
    expect faults_of(wrong, "C E G") == [:fold_marks_mislead]
  }
}

test "the inspector cuts along the lines that a person sees" {
  svg = sheet(chords.parse("C"))
  for wrong in [
    first_replaced(svg, "fill='none' stroke='#1c1230'", "fill='none' stroke='#ffffff'"),
    first_replaced(svg, "stroke-width='0.2'", "stroke-width='0.01'"),
    first_replaced(svg, "fill='#b9743f'", "fill='#000000'"),
    first_replaced(svg, "fill='#b9743f'", "fill='#b9743f' stroke='#000000'"),
  ] {
    expect faults_of(wrong, "C E G") == [:cut_marks_mislead]
  }
}

test "the inspector notices a label that can't be read" {
  svg = sheet(chords.parse("C"))
  blot = "<polygon points='-4,-26 -1,-26 -1,-22 -4,-22' fill='#c4c1cc'/>"
  for wrong in [
    first_replaced(svg, "fill='#1c1230'>P<", "fill='#c4c1cc'>P<"),
    first_replaced(svg, ">P</text>", ">P</text>\n{blot}"),
  ] {
    expect faults_of(wrong, "C E G") == [:label_is_illegible]
  }
}

test "the inspector notices a diagram that isn't the model" {
  svg = sheet(chords.parse("C"))
  (before, some(rest)) = svg.cut_text(">above</text>\n") else panic("there's a diagram")
  (diagram, some(after)) = rest.cut_text("</g>") else panic("it ends")

  // With its marks in the opposite order, every crossing has the lower arm on top.
  upside_down = diagram.lines().reversed().join("\n") + "\n"
  for wrong in [
    upside_down,
    swapped(diagram, ">3<", ">4<"),
    swapped(diagram, "#ff9626", "#58b4ff"),
  ] {
    expect faults_of("{before}>above</text>\n{wrong}</g>{after}", "C E G")
      == [:diagram_misleads, :diagram_hides_a_crossing]
  }
}

test "the inspector notices an arm that shades a player" {
  svg = sheet(chords.parse("C"))
  (before, some(rest)) = svg.cut_text("<g id='arm-1'") else panic("there's an arm")
  cape = with_first_cut(rest, "0,0 178,0 178,60 0,60")
  expect faults_of("{before}<g id='arm-1'{cape}", "C E G").has(:light_is_blocked)
}

test "the inspector notices a torch that's too low or too near" {
  svg = sheet(chords.parse("C"))
  expect faults_of(svg.replace("35 cm up", "15 cm up"), "C E G") == [:light_is_blocked]
  expect faults_of(svg.replace("80 cm behind", "40 cm behind"), "C E G") == [:light_is_blocked]
}

test "the inspector notices instructions that leave the torch's size or side to a guess" {
  svg = sheet(chords.parse("C"))
  expect faults_of(svg.replace(each("small ", "&#39;s middle"), ""), "C E G") == [:torch_is_vague]
}

test "the torch's light gets through the middle of every face" {
  svg = sheet(chords.parse(each("Bb Db Eb E G Ab", "Dbm7")))
  model = Model(paper.build(picture.groups(svg)))
  wall = model.pieces[0]
  lamp = torch(svg, wall)
  for hole in wall.holes() {
    // A hole starts at the crown, and the face is about 68 mm up.
    face = vec3(hole[0].x, table_y(model) - 68.0, 0.0)
    expect model.first_hit(lamp, lamp.mix(face, 1.2)) is none
  }
}

// Returns how much of each chest is lit, by following a ray through every 0.2 mm of it.
fn chests_by_rays(svg: Str) -> List<F64> {
  model = Model(paper.build(picture.groups(svg)))
  lamp = torch(svg, model.pieces[0])
  hinges = model.pieces[4..].map(arm => arm.position(arm.creases[0].from).y)
  List.filled_by(4, player => {
    hole = model.pieces[0].holes()[player]
    corner = vec2(extent(hole).0.x, min(hinges[2 * player], hinges[2 * player + 1]))
    grid =
      List.filled_by(200 * 40, i => corner + vec2(F64(i % 200) + 0.5, F64(i / 200) + 0.5) * 0.2)
    chest = grid.filter(p => is_inside(p, hole))
    lit = chest.count(p => model.first_hit(lamp, lamp.mix(vec3(p.x, p.y, 0.0), 1.2)) is none)
    F64(lit) / F64(chest.size)
  })
}

test "the torch lights at least half of every chest" {
  svg = sheet(chords.parse(each("C", "F#m", "Cm/G", "C Eb", "C Db D Eb E F F# G")))
  expect chests_by_rays(svg).filter(share => share < 0.5) == []
}

test "the inspector's areas agree with its rays" {
  svg = sheet(chords.parse(each("C", "Cm/G", "Dm")))
  model = Model(paper.build(picture.groups(svg)))
  by_rays = chests_by_rays(svg)
  for i, figure in figures(model, torch(svg, model.pieces[0])) {
    expect figure is some(lit) and (lit.chest - by_rays[i]).abs() < 0.01
  }
}

// If it found too little, a chord whose chests are 55% lit could lose the sheet that it's had.
test "the program finds a little less light on a chest than the inspector does" {
  held = chords.parse(each("C", "Cm/G", "Dm", "Ab", "C# C", "B C D E F G A Eb"))
  (woven, svg) = (weave.for_chord(held), sheet(held))
  model = Model(paper.build(picture.groups(svg)))
  for i, figure in figures(model, torch(svg, model.pieces[0])) {
    found = shadows.lit_share(woven.players[i].chest(), woven.arms)
    expect figure is some(lit) and lit.chest - 0.05 < found <= lit.chest
  }
}

test "the inspector counts the dark once where shadows overlap, and only inside the hole" {
  hole = rectangle(0.0, 0.0, 8.0, 20.0)
  dark = [rectangle(-5.0, 0.0, 3.0, 30.0), rectangle(1.0, 0.0, 4.0, 30.0)]
  expect shade.lit_share(hole, 4.0, 12.0, dark) == 0.5
  expect shade.lit_share(hole, 4.0, 12.0, dark + [rectangle(6.0, 11.0, 9.0, 15.0)]) == 30.0 / 64.0
  expect shade.lit_share(hole, 4.0, 12.0, [rectangle(0.0, 12.0, 8.0, 20.0)]) == 1.0
}

test "a mallet's stick isn't drawn as a line to cut along" {
  sheet_groups = picture.groups(sheet(chords.parse("Ebm7")))
  for i, arm in paper.build(sheet_groups) {
    if not arm.name.starts_with("arm") { continue }
    (wrist, neck) = (arm.creases[2], arm.creases[3])
    stick = wrist.from.mix(wrist.to, 0.5).mix(neck.from.mix(neck.to, 0.5), 0.85)
    expect sheet_groups[i].seen_at(stick)?.ink() != svg.Ink.black.hex
  }
}

test "a sheet with initials keeps every rule" {
  initials = each("JM", "WW", "BQ")
  expect faults(sheet(chords.parse("Am7"), initials), ["A", "C", "E", "G"], initials) == []
}

test "the inspector notices initials that are wrong" {
  svg = sheet(chords.parse("C"), "JM")
  notes: List<Text> = ["C", "E", "G"]
  for asked in ["MJ", "JN", ""] { expect faults(svg, notes, asked) == [:wrong_initials] }
  expect faults(svg.replace(" and letters", ""), notes, "JM") == [:cut_marks_mislead]
  expect faults(svg.replace("fill='#ffffff' stroke", "fill='#35246b' stroke"), notes, "JM")
    == [:initials_are_hard_to_cut]
}

test "initials add their holes and reword one instruction, and change nothing else" {
  held = chords.parse(each("Am7", "C# C"))
  (plain, lettered) = (sheet(held), sheet(held, "JO"))
  old_lines =
    plain.replace("four white players", "white players and letters").lines().map(line => "{line}")
  added = lettered.lines().filter(line => not old_lines.has(line))
  expect added.size == 3 and added.all(line => line.starts_with("<polygon class='cut'"))
  expect lettered.lines().filter(line => not added.has(line)).join("\n") == old_lines.join("\n")
}
