# The Players Who Stayed Late

Give this command a chord, and it writes one A4 sheet, as SVG, to print, cut and fold into a
Guatemalan marimba. Its four players are holes in the wall behind it. Only their eight arms are
solid, and those weave over and under one another to rest their mallets on your notes. A torch behind
the wall throws the four players across the table as figures of light.

## Making a sheet
These two commands build the program, and save the sheet for A minor seventh in sheet.svg.

    stet build -o marimba
    ./marimba Am7 -o sheet.svg

Print it on thin card. You need a craft knife and glue, and the instructions are on the sheet. The
model is 19 cm wide, and every piece scales together, so you can fit the sheet to Letter, or to A3
for easier cutting.

To light it, hold a small torch 35 cm above the table and 80 cm behind the middle of the wall, or twice
as high and as far for a kit. The instructions say so too. A phone's light will do, and a wide one
blurs the picture. A little too low is better than too high.

Here are the other ways to choose a chord, and to see the model before you build it.

    ./marimba D/F# -o sheet.svg              # with a chosen bass
    ./marimba C Eb G Bb D -o sheet.svg       # two to eight notes, bass first, with no octaves
    ./marimba --seed 7 -o sheet.svg          # the seed chooses the chord
    ./marimba Am7 --preview -o model.svg     # the finished model, by torchlight

With no chord or seed it picks a chord itself, and without `-o` it prints the SVG. If an option is
given twice, the last one counts. A name is a root, alone or with one of these endings. Spell out any
other chord's notes.

    m dim aug 5 sus2 sus4 6 m6 6/9 add9 madd9 7 maj7 m7 mMaj7 m7b5 dim7 7sus4
    7b5 7#5 7b9 7#9 7#11 maj7#11 9 maj9 m9 11 m11 13 maj13 m13

A sharp is `#` or `♯`, and a flat is `b` or `♭`. A note's sign goes straight after its letter, so
`C E ♭ G` is refused. A `b` by itself is the note B.

## The kit
`--kit FOLDER` makes the same model at exactly twice the size, which is much less fiddly. It saves
seven pages, and then prints the steps for threading the arms.

    $ ./marimba Am7 --kit am7
    Arm 1: to E5
    Arm 4: over 1, to G6
    Arm 2: under 1, over 4, to E6
    Arm 3: over 4, to A3
    Arm 5: to A2
    Arm 6: over 5, to G3
    Arm 8: over 5, over 6, over 3, to C4
    Arm 7: over 8, under 5, to C3

Glue each arm from shoulder to mallet before you begin the next. A line lists the arm's crossings with
the arms before it, and then its key, and the order is the one that needs the fewest "under"s. As the
guide warns, an earlier arm may be above a mallet's place even if the line doesn't name it. If so,
slide the mallet under.

The pages are `page-1.svg` to `page-7.svg`, for every chord, so a new kit replaces an old one. The
command makes the folder if it's missing, and leaves other files alone. The pages are A4, or US Letter
with `--paper letter`. Print them at actual size, and check the 50 mm bar.

| Page | What's on it |
|-|-|
| 1 | The guide: the instructions, the legend, the diagram and the threading steps |
| 2, 3 | The wall, in two parts that overlap by 10 mm at the seam W |
| 4, 5 | The marimba, in two parts that overlap by 10 mm at the seam K |
| 6 | The two ends, and a gauge for each angle that's printed on the arms |
| 7 | The eight arms |

## Initials
`--initials JM` cuts two capitals through the wall, so that they light up with the players. The first
is between the heads of the two players on the audience's left, and the second between the other
two's. It takes any two letters from A to Z, in either case, and works with `--preview` and `--kit`.

The letters are 10 mm tall, or 20 mm in a kit, and every cut is straight. They're stencils: leave the
bridges of card in A, B, D, O, P, Q and R, which hold their middles in place.

## Limits
- Each mallet has a key to itself, so a chord needs two to eight different notes.
- An inversion is another chord: C, C/E and C/G each get a weave of their own.
- No two chords have arms of the same shapes, but two may share a pattern of overs and unders.
- The marimba's shadow parts each figure's chest from its legs, as the instrument hides a real
  player's waist. Every head and neck is wholly lit.
- The arms' shadows cross the chests, but leave at least half of each one lit, by area, if the torch
  is where the sheet says. A chest is the 8 mm of a player that's below the higher shoulder.
- The initials are upright on the wall. Their light on the table points toward the audience, as the
  players' does, so from the front it's upside down. The arms may shade it.
- Each of the 396 named chords takes less than a second. Some other chords, such as `A G`, take a few.
- A kit's pages are saved one at a time. If one can't be saved, the folder may hold pages of two kits.
  Each page names its chord.

## What's proved, and what's only tested
Nobody has yet built the model by hand. Every check takes the paper to be stiff and to have no
thickness, and the torch to be a point.

The program first plans the model, as a list of positions, and then draws it. The proofs start from
the chord's notes and stop at that plan, and they take the program's word for where a shoulder or a
key is. **These things are proved,** for any chord that gets a sheet:
- The eight keys are all different, and play every note of the chord and no other, with its bass lowest.
- Each arm runs unbroken from its own shoulder to a mallet on the spot where its own key is struck.
  Those spots are on the marimba, and at least 6 mm apart.
- Laid flat, each arm is a straight strip, and each part is as long as the gap it spans, to a micron.
- The marimba's seam in a kit gets a column of keys that has no mallet.
- Of the arms and crossings that the program lists, each arm has one threading step, each crossing is
  in the step of the arm that's glued later, and no other order needs fewer "under"s.
- Initials can't change the steps that the command prints, and it prints none if a page fails to save.

**Three rules are checked on every run,** with a proof that no weave skips the check:
- At each distance from the wall, any two arms are at least 1 mm apart sideways or 2 mm in height.
  That leaves out the shoulders' tabs and the mallets' heads.
- Seen from above, each arm covers the middle of one arm, and has its own covered by a different one.
- By the program's own measure, the arms leave at least half of each chest lit.

**Everything else is only tested.** That includes reading the chord that you type, finding the
crossings, wording the steps, measuring the light, and all that's drawn. It also includes that the
wall stays in one piece, the model stands, and each tab lands on its place. Chords are compared with a
chord book that's written by hand. Inspectors that share no code with the program fold and glue the
sheet as a person would, shine the torch through it, and compare the preview and the kit with it.
Checksums hold a few sheets, previews and kits as they are.

It's also only tested that the search finds a weave, and the command would panic if it found none.
The search is the same on every run, and it has found one for each of the 21,780 possible chords.

`stet prove` checks the proofs. `stet test --scripts` runs the tests, which inspect about 650 sheets
and 110 kits. The scripts in slow/ inspect every chord's sheet and kit, and time the named chords.
