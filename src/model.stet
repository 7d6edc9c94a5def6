// Puts together the model for a chord. The sheet, the preview and the kit each draw it.
import ./chord { Chord }
import ./ends { End }
import ./marimba { marimba }
import ./piece { Piece }
import ./strips { Strip }
import ./svg { Ink }
import ./wall { Initials, wall }
import ./weave { Weave, for_chord }

pub type Model {
  pub readonly chord: Chord,
  pub readonly initials: Initials?,
  pub readonly weave: Weave,
  pub readonly strips: List<Strip>,
  pub readonly wall: Piece,
  pub readonly marimba: Piece,
  pub readonly left_end: Piece,
  pub readonly right_end: Piece,
}
  // The arms and their keys depend on the chord alone, so initials can't change them.
  claim @strips == strips_of(for_chord(@chord), @chord)

pub fn Model.new(chord: Chord, initials: Initials? = none) -> Model {
  claim result.chord == chord

  weave = for_chord(chord)
  arms = strips_of(weave, chord)
  Model {
    chord,
    initials,
    wall: wall(weave.players, arms, initials),
    marimba: marimba(weave.keyboard, arms),
    left_end: End.left.panel(),
    right_end: End.right.panel(),
    weave,
    strips: arms,
  }
}

pub fn strips_of(weave: Weave, chord: Chord) -> List<Strip> {
  inks: [Ink; 8] = [:orange, :sky, :lime, :rose, :turquoise, :coral, :lilac, :yellow]
  List.filled_by(8, i => {
    Strip { arm: weave.arms[i], number: i + 1, note: weave.keys[i].name_in(chord), ink: inks[i] }
  })
}
