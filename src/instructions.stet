// The words that tell the reader how to build the model, on the sheet and in a kit's guide.
import ./measures { kit_scale, torch_distance, torch_height }
import ./wall { Initials }

// Each instruction is one line.
pub fn for_sheet(initials: Initials?) -> List<Text> {
  holes = if initials is none { "four white players" } else { "white players and letters" }
  [
    "1. Print on thin card. Cut along the solid black lines, and cut the {holes} out of the wall. Score and fold every dashed line.",
    "2. Glue the back of each tab to the gray place with the same label. Begin with Q, R, Y and Z, then P and X, and then shoulders 1 to 8.",
    "3. Thread the arms as in the diagram. Glue each mallet to its note. In the dark, {hold_the_torch(1)}.",
  ]
}

// Each instruction is a list of its lines.
pub fn for_kit(initials: Initials?) -> List<List<Text>> {
  var cutting: List<Text> = [
    "Cut along the solid black lines, and cut the four white players out of the wall.",
  ]
  if initials is not none {
    cutting.push("Cut the two large white letters out of the wall too. They are between the heads.")
  }

  [
    ["Print on thin card, at actual size. Check that each page's bar is 50 mm long."],
    cutting,
    [
      "Glue the back of each tab to the gray place with the same label. Begin with the",
      "seams, while the parts are flat. Their tabs are the patterned edges marked W",
      "and K. Lay each so that it just hides the gray, and the pattern runs on.",
    ],
    ["Score and fold every dashed line. Glue Q, R, Y and Z, and then P and X."],
    [
      "Where an arm has an angle printed by a fold, take the yellow gauge with that",
      "angle. Hold it square to the crease, with its pink corner inside the fold. Look",
      "along the crease, and bend the arm until it lines up with both sides of the corner.",
    ],
    [
      "Take the arms in the order of the threading steps. Glue an arm's shoulder, pass",
      "it over and under the arms that its step names, and glue its mallet to its note.",
      "An earlier arm may be above a mallet's place even if the step doesn't name it.",
      "If so, slide the mallet under it. Finish each arm before you begin the next.",
    ],
    ["In a dark room, {hold_the_torch(kit_scale)}."],
  ]
}

// Says where the torch goes, for a model that's `scale` times the size of the sheet's.
fn hold_the_torch(scale: Int) -> Text {
  (up, behind) = (scale * torch_height / 10, scale * torch_distance / 10)
  "hold a small light {up} cm up, {behind} cm behind the wall's middle"
}
