// These tests spoil a sheet in one way or another, and check that the inspector notices.
import ./printer { sheet_for }

pub fn faults_of(svg: Str, notes: Str) -> List<Fault> {
  faults(svg, notes.words().map(note => "{note}"))
}

fn first_replaced(svg: Str, from: Str, to: Str) -> Text {
  (before, some(after)) = svg.cut_text(from) else panic("the sheet has that text")
  before + to + after
}

test "the inspector notices a sheet that's wrong" {
  svg = sheet_for("C")
  c_major = "C E G"
  expect faults_of(svg, "C E♭ G") == [:wrong_notes]
  expect faults_of(svg, "E C G") == [:wrong_notes]
  expect faults_of(first_replaced(svg, "translate(16,116)", "translate(16,126)"), c_major)
    == [:pieces_collide_on_sheet]
  expect faults_of(svg.replace(">R<", ">Q<"), c_major).has(:tab_is_unmatched)
  expect faults_of(first_replaced(svg, "0°<", "2°<"), c_major).has(:tab_misses_its_place)
  expect faults_of(first_replaced(svg, "'cut' points='", "'cut' points='22,-90 "), c_major)
    .has(:wall_falls_apart)
  expect faults_of(svg.replace(" 7,94 ", " 7,95 "), c_major) == [:falls_over]
  expect faults_of(svg.replace("35 cm up", "80 cm up"), c_major) == [:light_is_blocked]
}

test "the inspector notices arms that pass through each other" {
  svg = sheet_for("C")
  (before, some(rest)) = svg.cut_text("<g id='arm-1'") else panic("there's an arm")
  (first_arm, _) = rest.cut_text("</g>")
  doubled = before + "<g id='arm-9'" + first_arm + "</g>\n<g id='arm-1'" + rest
  expect faults_of(doubled, "C E G").has(:arms_touch)
}

test "the inspector notices a key that's labeled with the wrong octave or spelling" {
  svg = sheet_for("D")
  expect faults_of(svg.replace(">D2<", ">D1<"), "D F♯ A") == [:wrong_notes]
  expect faults_of(svg.replace(">F♯", ">G♭"), "D F♯ A") == [:wrong_notes]
}

fn with_first_cut(svg: Str, points: Str) -> Text {
  (before, some(rest)) = svg.cut_text("class='cut' points='") else panic("there's a cut")
  (_, some(after)) = rest.cut('\'') else panic("its points end")
  "{before}class='cut' points='{points}'{after}"
}

test "the inspector notices an arm that isn't on a shoulder" {
  square = with_first_cut(sheet_for("C"), "16,-10 28,-10 28,-75 16,-75")

  // With no shoulders, the hole has no head or chest for the torch to light either.
  expect faults_of(square, "C E G") == [:arm_is_off_its_shoulder, :light_is_blocked]
}

fn swapped(svg: Str, a: Str, b: Str) -> Text {
  svg.split_text(a).map(part => part.replace(b, a)).join(b)
}

test "the inspector folds by the dashes and the legend that a person sees" {
  svg = sheet_for("C")
  (mountain, valley) = ("dasharray='1.6 0.5 0.3 0.5'", "dasharray='0.5 0.5'")
  for wrong in [svg.replace(valley, mountain), swapped(svg, "▲ mountain", "▼ valley")] {
    found = faults_of(wrong, "C E G")
    expect found.has(:fold_marks_mislead) and found.has(:arm_hits_the_frame)
  }

  // These sheets still fold up, for a reader who's careful.
  for wrong in [
    swapped(svg, mountain, valley),
    first_replaced(svg, ">▲", ">▼"),
    svg.replace("stroke-width='0.25'", "stroke-width='0.01'"),
  ] {
    expect faults_of(wrong, "C E G") == [:fold_marks_mislead]
  }
}

test "the inspector cuts along the lines that a person sees" {
  svg = sheet_for("C")
  for wrong in [
    first_replaced(svg, "fill='none' stroke='#1c1230'", "fill='none' stroke='#ffffff'"),
    first_replaced(svg, "stroke-width='0.2'", "stroke-width='0.01'"),
    first_replaced(svg, "fill='#b9743f'", "fill='#000000'"),
    first_replaced(svg, "fill='#b9743f'", "fill='#b9743f' stroke='#000000'"),
  ] {
    expect faults_of(wrong, "C E G") == [:cut_marks_mislead]
  }
}

test "the inspector notices a label that can't be read" {
  svg = sheet_for("C")
  blot = "<polygon points='-4,-26 -1,-26 -1,-22 -4,-22' fill='#c4c1cc'/>"
  for wrong in [
    first_replaced(svg, "fill='#1c1230'>P<", "fill='#c4c1cc'>P<"),
    first_replaced(svg, ">P</text>", ">P</text>\n{blot}"),
  ] {
    expect faults_of(wrong, "C E G") == [:label_is_illegible]
  }
}

test "the inspector notices a diagram that isn't the model" {
  svg = sheet_for("C")
  (before, some(rest)) = svg.cut_text(">above</text>\n") else panic("there's a diagram")
  (diagram, some(after)) = rest.cut_text("</g>") else panic("it ends")

  // With its marks in the opposite order, every crossing has the lower arm on top.
  upside_down = diagram.lines().reversed().join("\n") + "\n"
  for wrong in [
    upside_down,
    swapped(diagram, ">3<", ">4<"),
    swapped(diagram, "#ff9626", "#58b4ff"),
  ] {
    expect faults_of("{before}>above</text>\n{wrong}</g>{after}", "C E G")
      == [:diagram_misleads, :diagram_hides_a_crossing]
  }
}

test "the inspector notices an arm that shades a player" {
  svg = sheet_for("C")
  (before, some(rest)) = svg.cut_text("<g id='arm-1'") else panic("there's an arm")
  cape = with_first_cut(rest, "0,0 178,0 178,60 0,60")
  expect faults_of("{before}<g id='arm-1'{cape}", "C E G").has(:light_is_blocked)
}

test "the inspector notices a torch that's too low or too near" {
  svg = sheet_for("C")
  expect faults_of(svg.replace("35 cm up", "15 cm up"), "C E G") == [:light_is_blocked]
  expect faults_of(svg.replace("80 cm behind", "40 cm behind"), "C E G") == [:light_is_blocked]
}

test "the inspector notices instructions that leave the torch's size or side to a guess" {
  svg = sheet_for("C")
  expect faults_of(svg.replace(each("small ", "&#39;s middle"), ""), "C E G") == [:torch_is_vague]
}

test "the inspector notices initials that are wrong" {
  svg = sheet_for("C", "JM")
  notes: List<Text> = ["C", "E", "G"]
  for asked in ["MJ", "JN", ""] { expect faults(svg, notes, asked) == [:wrong_initials] }
  expect faults(svg.replace(" and letters", ""), notes, "JM") == [:cut_marks_mislead]
  expect faults(svg.replace("fill='#ffffff' stroke", "fill='#35246b' stroke"), notes, "JM")
    == [:initials_are_hard_to_cut]
}
