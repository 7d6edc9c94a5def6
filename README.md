# The Players Who Stayed Late

Give this command a chord, and it writes one A4 sheet, as SVG, to print, cut and fold into a
Guatemalan marimba. Its four players are holes in the wall behind it. Only their eight arms are
solid, and those weave over and under one another to rest their mallets on your notes.

    stet build -o marimba
    ./marimba Am7 -o sheet.svg               # a chord by name
    ./marimba D/F# -o sheet.svg              # with a chosen bass
    ./marimba C Eb G Bb D -o sheet.svg       # two to eight notes, bass first, with no octaves
    ./marimba --seed 7 -o sheet.svg          # the seed chooses the chord
    ./marimba Am7 --preview -o model.svg     # the finished model, by torchlight
    ./marimba Am7 --kit am7                  # a kit at twice the size, in the folder am7
    ./marimba Am7 --initials JM -o sheet.svg # with two letters that shine from the wall

With no chord or seed it picks a chord itself, and without `-o` it prints the SVG. If an option is
given twice, the last one counts. A name is a root, alone or with one of these endings. Spell out any
other chord's notes.

    m dim aug 5 sus2 sus4 6 m6 6/9 add9 madd9 7 maj7 m7 mMaj7 m7b5 dim7 7sus4
    7b5 7#5 7b9 7#9 7#11 maj7#11 9 maj9 m9 11 m11 13 maj13 m13

A sharp is `#` or `♯`, and a flat is `b` or `♭`. A note's sign goes straight after its letter, so
`C E ♭ G` is refused. A `b` by itself is the note B.

Print on thin card. You need a craft knife and glue, and the instructions are on the sheet. The
model is 19 cm wide, and every piece scales together, so you can fit the sheet to Letter, or to A3
for easier cutting.

To light it, hold a small torch 35 cm above the table and 80 cm behind the middle of the wall, or twice
as high and as far for a kit. A phone's light will do, and a wide one blurs the picture. A little too
low is better than too high.

## The kit
`--kit FOLDER` makes the same model at exactly twice the size, which is much less fiddly. It saves
`page-1.svg` to `page-7.svg`, making the folder if it's missing, and leaves other files alone. The
pages are A4, or US Letter with `--paper letter`. Print them at actual size, and check the 50 mm bar.

| Page | What's on it |
|-|-|
| 1 | The guide: the instructions, the legend, the diagram and the threading steps |
| 2, 3 | The wall, in two parts that overlap by 10 mm at the seam W |
| 4, 5 | The marimba, in two parts that overlap by 10 mm at the seam K |
| 6 | The two ends, and a gauge for each angle that's printed on the arms |
| 7 | The eight arms |

It then prints the threading steps, in the order that needs the fewest "under"s. Glue each arm from
shoulder to mallet before you begin the next. A line lists its crossings with the arms before it:

    Arm 1: to C4
    Arm 7: over 6, under 5, to G3

An earlier arm may be above a mallet's place even if the line doesn't name it. Slide the mallet under.

## Initials
`--initials JM` cuts two capitals through the wall, so that they light up with the players. The first
is between the heads of the two players on the audience's left, and the second between the other
two's. It takes any two letters from A to Z, in either case, and works with `--preview` and `--kit`.

The letters are 10 mm tall, or 20 mm in a kit, and every cut is straight. They're stencils: leave the
bridges of card in A, B, D, O, P, Q and R, which hold their middles in place.

## Limits
- Each mallet has a key to itself, so a chord needs two to eight different notes.
- An inversion is another chord: C, C/E and C/G each get a weave of their own.
- No two chords have arms of the same shapes, but two may share a pattern of overs and unders.
- The marimba's shadow parts each figure's chest from its legs, as the instrument hides a real
  player's waist. Every head and neck is wholly lit.
- The arms' shadows cross the chests, but leave at least half of each one lit, by area, if the torch
  is where the sheet says. A chest is the 8 mm of a player that's below the higher shoulder.
- The initials are upright on the wall. Their light on the table points toward the audience, as the
  players' does, so from the front it's upside down. The arms may shade it.
- Each of the 396 named chords takes less than a second. Some other chords, such as `A G`, take a few.
- A kit's pages are saved one at a time. If one can't be saved, the folder may hold pages of two kits.
  Each page names its chord.

## How sure it is
The program first plans the model, as a list of positions, and then draws it. The proofs start from
the chord's notes and stop at that plan, and they take the program's word for where a shoulder or a
key is. So it's only tested that what you type is read as the right notes, and that the sheet, the
preview and the kit draw the plan, with the right holes, keys, labels and angles.

**Proved,** of the planned model, for any chord that gets a sheet:
- The eight keys are all different. They play every note of the chord and no other, with its bass
  lowest.
- Each arm starts on its own shoulder, and runs unbroken to a mallet whose head is centered on the
  spot where its own key is struck.
- Those spots are at least 3 mm inside the marimba's edges, and at least 6 mm apart.
- The paper between two of an arm's creases is as long as the gap between them, to a micron.
- Laid flat, each arm is a strip with straight edges, and its creases run from edge to edge.

**Proved,** of a kit:
- The marimba's seam always gets a column of keys that has no mallet, within 48 mm of the middle.
  That its overlap touches no mallet's place is only tested.
- Each arm has one threading step, and each crossing is in the step of whichever of its two arms is
  glued later. No other order needs fewer "under"s. That's proved of the arms and crossings that the
  program lists. It's only tested that those lists are right, that a step has no extra crossings, that
  it gives the right "over", "under" and key, and that ties go to the lowest arm.
- Initials can't change the steps that the command prints. That they don't change the guide's copy of
  the steps, or the arms and keys on the pages, is only tested.
- The command prints the steps only if no page failed to save. That all seven are saved is only tested.

**Checked on every run,** with a proof that no weave skips the check:
- At each distance from the wall, any two arms are at least 1 mm apart sideways or 2 mm apart in
  height. It's proved that the check misses no point from the shoulder's fold to the mallet's. It
  leaves out the shoulders' tabs and the mallets' heads.
- Seen from above, each arm covers the middle of one arm, and has its own middle covered by a
  different one. That they go on past each other, and so really cross, is only tested.
- By the program's own measure, the arms leave at least half of each chest lit. That the measure is
  right, and errs only on the dark side, is only tested.

**Only tested:**
- **Reading a chord.** Every name, on every root and over every bass, is compared with a chord book
  that's written by hand, in test/chord_book.stet. So is every text of up to four symbols, from a
  set of 14, and every slip of one symbol in six chords. Each is read as the book has it, or is refused
  with the word quoted as it was typed.
- **That the search finds a weave.** If it found none in 10,000 attempts, the command would panic.
  The search is the same on every run, and none of the 21,780 chords needs 750.
  slow/named_speed.stet checks that no named chord takes as long as a second.
- **That a sheet whose chests are all 55% lit doesn't change.** Six such chords' sheets and previews
  are held to their checksums.
- **The sheet.** An inspector that shares no code with the program reads the SVG, and folds and glues
  it as a person would, by the dashes, the legend and the labels. It finds that:
  - the lines to cut, and nothing else, are solid black
  - the legend has origami's usual dashes, and every fold matches it
  - every label and angle on a piece is black, with nothing painted over its middle
  - every tab has one place and lands on it within 0.05 mm
  - each arm is hinged on a player's shoulder, and its mallet is on a key of the chord, which is
    labeled with the right note and octave
  - no arms or mallets touch, and each arm goes over one and under another
  - the "From above" diagram shows the highest arm all along each one, and numbers them rightly
  - the diagram shows which arm is on top at every crossing, with none hidden under a third arm
  - the wall is in one piece, and the model has to tilt by 20° to fall
  - the instructions ask for a small light, behind the wall's middle
  - the torch's light through each head and chest clears the marimba and reaches the table, and the
    arms' shadows leave all of each head and at least half of each chest, by exact area
  - no two chords have the same folded arms

  The instructions, with and without initials, fit between 8 mm margins and above the wall. Their
  width is estimated.
- **The preview.** For four chords, a point every 1.5 mm is compared with the folded sheet, lit from
  where its instructions put the torch. That checks which piece shows, and where the light falls,
  but not the patterns on the pieces.
- **The initials.** Every letter is drawn in both places, with every lean of the players beside it.
  The inspector finds that each one:
  - is more like its own letter than any other, in an alphabet of dots
  - is 10 mm tall, with 1.2 mm strokes and 1 mm bridges, and cuts nothing else loose
  - is between two heads, level with the other, and 2 mm from the players, the places and the edges

  Three previews with initials are compared with their sheets, and a kit's letters are laid over its
  sheet's like any other hole. For two chords, a sheet with initials differs only by their holes and
  one instruction. Three kits, two of them without initials, are held to their checksums.
- **The kit.** Another inspector reads the pages, glues the seams by their labels, and lays each piece
  over the sheet's at exactly half its size. So the kit's model keeps the rules that the sheet's does.
  It finds that:
  - the outlines, holes, folds, tabs, places and labels are the sheet's, to 0.02 mm, and so are the
    colors, at a point every 4.6 mm, and every 1.4 mm along a seam
  - each label is on one tab and one place, and each seam's tab lands on its place
  - each seam overlaps by 8 mm on every face, and is clear of the holes and the other places
  - every page has the paper's size, the chord, its number, the bar and 8 mm margins, nothing on it
    overlaps, and its capitals are 3 mm tall. The width of lettering is estimated, for Helvetica
  - there's a gauge for each printed angle and no other, with the right corner and 12 mm sides
  - the steps are those that it gets by folding the sheet's arms and trying every order
  - the guide has those steps, the true diagram, and the same torch at twice the distance and height
  - the guide says to look along a crease at its gauge, and warns of an arm above a mallet's place

`stet test --scripts` inspects the sheets for the 396 chords that a seed can choose, and for 260
slash chords, clusters, eight-note chords and others that are slow to weave. It runs the search alone
on 456 crowded chords, and fails if their weaves change. slow/every_chord.stet inspects all 21,780,
in about fifteen minutes on four cores. The scripts also inspect 110 kits, and slow/every_kit.stet
inspects every chord's, in about twenty-five minutes. Two in three of these sheets and kits have
initials.

Paper is taken to be stiff and to have no thickness, and the torch to be a point: nobody has yet
built the model by hand.
