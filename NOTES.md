# Notes

## Open questions
- Does "its own key" mean that no two mallets share one? We take it so. A chord therefore needs two
  to eight different notes, and they're doubled at the octave until there are eight keys.
- Is an inversion another chord? We take it so: C, C/E and C/G each get a weave of their own.
- How different must two weaves be? We take it that their eight folded arms never all have the same
  shapes. But 145 of the 396 named chords share their whole pattern of overs and unders with another,
  as Db and Dm do. All 21,780 chords have only 6,361 patterns between them. The named chords could
  each be given their own, by a table of which attempt of the search to keep.
- How much of a figure of light may be in shadow? We keep every head and neck wholly lit. The arms'
  shadows cross the chests, and may leave as little as an eighth of one, and the marimba's shadow
  parts each chest from its legs. The search could refuse dark chests, but the marimba's shadow is
  part of the design.

## Rules that must always hold
1. The eight mallets rest on eight different keys, which play all of my chord and nothing else.
2. Each arm, folded on its marks, reaches exactly its own key without stretching.
3. No arm passes through another, and each goes over one arm and under another.
4. No two chords make the same weave.
5. The wall is still in one piece when I've cut the players out.
6. The model stands unaided, and a torch behind it throws four figures on the table, with no shadow
   on any head.
7. Every tab has one place with the same label, and lands on it when the model is folded.
8. The legend, the diagram and the preview tell the truth about the model that I fold, and the
   diagram shows me how to thread every crossing.

## Other rules
- The model depends only on the notes and the bass, so C6 and `C A G E` give the same one. A seed
  only chooses the chord. Giving both a chord and a seed is refused.
- One word is a chord's name, so `C` is C major. Several words, split by spaces or commas, are notes.
  A note that's repeated, in any spelling, counts once.
- The keyboard has 29 naturals, and starts wherever puts the chord in its middle. The bass is at the
  audience's right, and each sharp is in line with its natural, as on a Guatemalan marimba.
- A key is labeled with a flat or a sharp as the chord spells it, but C♭ is labeled B, and so on.
  The label ends in its octave, which goes up at each C, and the bass is always in octave 2.
- `13` and `maj13` leave out the eleventh, and `m13` has it.
- The preview shows only the light that goes through the players, and none that spills round the wall.
- A bad command line or chord exits with 2, and output that can't be written exits with 1.
