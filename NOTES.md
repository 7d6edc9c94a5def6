# Notes

## Open questions
None.

## Rules that must always hold
1. The eight mallets rest on eight different keys, which play all of my chord and nothing else. The
   chord is read as the notes that I typed, or is refused, so a ♭ is never a note's letter. Its notes
   are doubled at the octave until there are eight.
2. Each arm, folded on its marks, reaches exactly its own key without stretching.
3. No arm passes through another, and each goes over one arm and under another.
4. No two chords make the same weave, and an inversion is another chord. Two weaves differ if their
   folded arms differ in shape, even if they have the same pattern of overs and unders.
5. The wall is still in one piece when I've cut out the players and any initials.
6. The model stands unaided, and a torch behind it throws four figures on the table, with no shadow
   on any head or neck, and at least half of each chest lit, by area. A chest is the part of a hole
   from the level of the higher shoulder down to 8 mm below it. The marimba's shadow may part each
   chest from its legs.
7. Every tab has exactly one place with the same label, on the sheet or on any page of a kit, and lands
   on it when the model is folded. No label is used for two joints.
8. The legend, the diagram and the preview tell the truth about the model that I fold, and the
   diagram shows me how to thread every crossing.
9. A sheet that I printed earlier, with all four chests at least 55% lit, is still my chord's sheet,
   and has the same preview. Only its instruction about the torch may be worded differently.
10. Every chord gets a sheet, and no named chord takes as long as a second.
11. Glued together, a kit is my sheet's model at twice the size, on either paper, and keeps every rule
    that the sheet's model keeps. The torch's distance and height double too.
12. A seam's parts overlap by at least 8 mm on every face that it crosses, and the pattern runs on
    across it. No seam or overlap touches a player's hole or another tab's place. Arms have no seams.
13. The threading steps name every crossing exactly once, so two arms that cross twice are named
    twice, and following them gives the diagram's weave. Two arms cross wherever their middle lines
    cross, seen from above and to a micron, anywhere from the shoulder's fold to the mallet's.
14. Initials never change my chord's weave, keys or threading steps.
15. The sheet, the preview and the kit have the same two letters in the same places, whatever the
    chord. The first is between the heads of the two players on the audience's left, and the second
    between the other two's. They're upright, level with each other and the right way round for the
    audience.
16. Each letter is cut right through the wall, and plainly reads as itself, whatever fonts I have. On
    the sheet it's 10 mm tall, with strokes at least 1.2 mm wide and bridges at least 1 mm wide, and
    it's at least 2 mm from the players, the tabs' places and the wall's edges. The instructions say
    to cut the letters out.

## Other rules
- The model depends only on the notes and the bass, so C6 and `C A G E` give the same one. A seed
  only chooses the chord.
- One word is a chord's name, so `C` is C major. Several words, split by spaces or commas, are notes.
  A note that's repeated, in any spelling, counts once.
- `13` and `maj13` leave out the eleventh, and `m13` has it.
- A bad command line or chord exits with 2 and writes nothing. Output that can't be written exits
  with 1.
- A chord can't go with a seed, `--kit` can't go with `-o` or `--preview`, and `--paper`, which is `a4`
  or `letter`, needs `--kit`.
- If a word of a chord can't be read, the message quotes the first such word as I typed it.
- The two initials may be the same. Anything but two letters from A to Z is refused with a message
  that names `--initials`.
- The keyboard has 29 naturals, and starts wherever puts the chord in its middle. The bass is at the
  audience's right, and each sharp is in line with its natural, as on a Guatemalan marimba.
- A key is labeled with a flat or a sharp as the chord spells it, but C♭ is labeled B, and so on.
  The label ends in its octave, which goes up at each C, and the bass is always in octave 2.
- The search measures a chest a little low, so it may pass over a weave that's only just half lit.
- The preview shows only the light that goes through the players and the initials, and none that
  spills round the wall.
- On a kit's pages, nothing is printed within 8 mm of an edge, no pieces overlap, and no lettering is
  under 3 mm. Each gives its own number and has the 50 mm bar, and the guide has nothing to cut out.
- A chord whose name is over 34 characters long is given on a kit's pages as its different notes.
- A kit has no gauge but for the angles on its arms, and a mountain and a valley with the same angle
  share one. The marked corner measures 180° less that angle, and both its sides are at least 12 mm long.
- A gauge may run off a slanted arm. So the guide says to hold it square to the crease, look along the
  crease, and bend the arm until it lines up with both sides of the corner.
- Of the orders that tie for the fewest "under"s, the steps take the one with the lowest first arm,
  then the lowest second, and so on.
- A seam's tab is the left part's edge, and keeps its pattern, so its label shows on the finished
  model. The marimba's seam is on the unplayed key that's nearest the middle, so it moves with the
  chord.
