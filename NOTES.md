# Notes

## Open questions
None.

## Rules that must always hold
1. The eight mallets rest on eight different keys, which play all of my chord and nothing else. So a
   chord has two to eight different notes, and they're doubled at the octave until there are eight.
2. Each arm, folded on its marks, reaches exactly its own key without stretching.
3. No arm passes through another, and each goes over one arm and under another.
4. No two chords make the same weave, and an inversion is another chord. Two weaves differ if their
   folded arms differ in shape, even if they have the same pattern of overs and unders.
5. The wall is still in one piece when I've cut out the players and any initials.
6. The model stands unaided, and a torch behind it throws four figures on the table, with no shadow
   on any head or neck, and at least half of each chest lit, by area. A chest is the part of a hole
   from the level of the higher shoulder down to 8 mm below it. The marimba's shadow may part each
   chest from its legs.
7. Every tab has one place with the same label, and lands on it when the model is folded.
8. The legend, the diagram and the preview tell the truth about the model that I fold, and the
   diagram shows me how to thread every crossing.
9. A sheet that I printed earlier, with all four chests at least 55% lit, is still my chord's sheet,
   and has the same preview. Only its instruction about the torch may be worded differently.
10. Every chord gets a sheet, and no named chord takes as long as a second.
11. Glued together, a kit is my sheet's model at twice the size, on either paper, and keeps every rule
    that the sheet's model keeps. The torch's distance and height double too.
12. Each tab in a kit has exactly one place, on whatever page, and lands on it. No label is used for
    two joints.
13. A seam's parts overlap by at least 8 mm on every face that it crosses, and the pattern runs on
    across it. No seam or overlap touches a player's hole or another tab's place. Arms have no seams.
14. The threading steps name every crossing exactly once, and following them gives the diagram's
    weave. Two arms cross wherever their middle lines cross, seen from above, anywhere from the
    shoulder's fold to the mallet's.
15. Initials never change my chord's weave, keys or threading steps. Without `--initials`, every
    sheet, preview and kit is byte for byte what it was before there were initials, but for the
    instructions about the torch, the gauges and a mallet's place, and where things are on the guide.
16. The sheet, the preview and the kit have the same two letters in the same places. The first is
    between the heads of the two players on the audience's left, and the second between the other
    two's. They're upright, level with each other and the right way round for the audience.
17. Each letter is cut right through the wall, and plainly reads as itself, whatever fonts I have. On
    the sheet it's 10 mm tall, with strokes at least 1.2 mm wide, and it's at least 2 mm from the
    players, the tabs' places and the wall's edges. The instructions say to cut the letters out.
18. A chord is read as the notes that I typed, or is refused. A ♭ is never a note's letter, though a
    lowercase `b` is the note B.

## Other rules
- The model depends only on the notes and the bass, so C6 and `C A G E` give the same one. A seed
  only chooses the chord. Giving both a chord and a seed is refused.
- One word is a chord's name, so `C` is C major. Several words, split by spaces or commas, are notes.
  A note that's repeated, in any spelling, counts once.
- If a word of a chord can't be read, the message quotes the first such word as I typed it.
- The keyboard has 29 naturals, and starts wherever puts the chord in its middle. The bass is at the
  audience's right, and each sharp is in line with its natural, as on a Guatemalan marimba.
- A key is labeled with a flat or a sharp as the chord spells it, but C♭ is labeled B, and so on.
  The label ends in its octave, which goes up at each C, and the bass is always in octave 2.
- `13` and `maj13` leave out the eleventh, and `m13` has it.
- The preview shows only the light that goes through the players and the initials, and none that
  spills round the wall. The arms may shade the initials' light.
- `--initials` takes exactly two letters from A to Z, in either case, which may be the same. Anything
  else is refused with a message that names the option, and nothing is written.
- The initials are stencil capitals with straight sides. Bridges of card, at least 1 mm wide, hold the
  middles of A, B, D, O, P, Q and R, which would otherwise fall out. They're in the same places for
  every chord.
- The sheet and the guide ask for a small light, behind the middle of the wall. Its height is from
  the table.
- The search measures a chest a little low, so it may pass over a weave that's only just half lit.
- A bad command line or chord exits with 2, and output that can't be written exits with 1.
- Every kit has the same number of pages, so a new one replaces an old one. Other files in its folder
  are left alone. If a page can't be saved, no steps are printed, and the folder may be left with
  pages of two kits.
- `--paper` is `a4` or `letter`, and needs `--kit`. `--kit` can't go with `-o` or `--preview`. A
  refusal writes nothing.
- On a kit's pages, nothing is printed within 8 mm of an edge, no pieces overlap, and no lettering is
  under 3 mm. Each gives the chord, its own number and a 50 mm bar. One is the guide, with nothing to
  cut out.
- A kit has one gauge for each different angle that's printed on its arms, and no others. The marked
  corner measures 180° less that angle, and both its sides are at least 12 mm long.
- The steps take the order with the fewest "under"s. Of orders that tie, they take the one with the
  lowest first arm, then the lowest second, and so on.
- A mountain fold and a valley fold with the same angle share a gauge.
- A gauge may run off a slanted arm. So the guide says to hold it square to the crease, look along the
  crease, and bend the arm until it lines up with both sides of the corner.
- Two arms that cross twice are named twice. Crossings are found to a micron, however slight they are.
- Every guide says that an earlier arm may be above a mallet's place even if the step doesn't name it,
  and that the mallet then slides under it.
- A seam's tab is the left part's edge, and keeps its pattern, so its label shows on the finished
  model. The marimba's seam is on the unplayed key that's nearest the middle, so it moves with the
  chord.
- A chord whose name is over 34 characters long is given on a kit's pages as its different notes.
