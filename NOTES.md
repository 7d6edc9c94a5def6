# Notes

## Open questions
None.

## Rules that must always hold
1. The eight mallets rest on eight different keys, which play all of my chord and nothing else. So a
   chord has two to eight different notes, and they're doubled at the octave until there are eight.
2. Each arm, folded on its marks, reaches exactly its own key without stretching.
3. No arm passes through another, and each goes over one arm and under another.
4. No two chords make the same weave, and an inversion is another chord. Two weaves differ if their
   folded arms differ in shape, even if they have the same pattern of overs and unders.
5. The wall is still in one piece when I've cut the players out.
6. The model stands unaided, and a torch behind it throws four figures on the table, with no shadow
   on any head or neck, and at least half of each chest lit, by area. A chest is the part of a hole
   from the level of the higher shoulder down to 8 mm below it. The marimba's shadow may part each
   chest from its legs.
7. Every tab has one place with the same label, and lands on it when the model is folded.
8. The legend, the diagram and the preview tell the truth about the model that I fold, and the
   diagram shows me how to thread every crossing.
9. A sheet that I printed earlier, with all four chests at least 55% lit, is still my chord's sheet,
   and has the same preview.
10. Every chord gets a sheet, and no named chord takes as long as a second.

## Other rules
- The model depends only on the notes and the bass, so C6 and `C A G E` give the same one. A seed
  only chooses the chord. Giving both a chord and a seed is refused.
- One word is a chord's name, so `C` is C major. Several words, split by spaces or commas, are notes.
  A note that's repeated, in any spelling, counts once.
- The keyboard has 29 naturals, and starts wherever puts the chord in its middle. The bass is at the
  audience's right, and each sharp is in line with its natural, as on a Guatemalan marimba.
- A key is labeled with a flat or a sharp as the chord spells it, but C♭ is labeled B, and so on.
  The label ends in its octave, which goes up at each C, and the bass is always in octave 2.
- `13` and `maj13` leave out the eleventh, and `m13` has it.
- The preview shows only the light that goes through the players, and none that spills round the wall.
- The search measures a chest a little low, so it may pass over a weave that's only just half lit.
- A bad command line or chord exits with 2, and output that can't be written exits with 1.
