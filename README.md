# The Players Who Stayed Late

Give this command a chord, and it writes one A4 sheet, as SVG, to print, cut and fold into a
Guatemalan marimba. Its four players are holes in the wall behind it. Only their eight arms are
solid, and those weave over and under one another to rest their mallets on your notes.

    stet build -o marimba
    ./marimba Am7 -o sheet.svg               # a chord by name
    ./marimba D/F# -o sheet.svg              # with a chosen bass
    ./marimba C Eb G Bb D -o sheet.svg       # two to eight notes, bass first, with no octaves
    ./marimba --seed 7 -o sheet.svg          # the seed chooses the chord
    ./marimba Am7 --preview -o model.svg     # the finished model, by torchlight

With no chord or seed it picks a chord itself, and without `-o` it prints the SVG. A name is a root,
alone or with one of these endings. Spell out any other chord's notes.

    m dim aug 5 sus2 sus4 6 m6 6/9 add9 madd9 7 maj7 m7 mMaj7 m7b5 dim7 7sus4
    7b5 7#5 7b9 7#9 7#11 maj7#11 9 maj9 m9 11 m11 13 maj13 m13

Print on thin card. You need a craft knife and glue, and the instructions are on the sheet. The
model is 19 cm wide, and every piece scales together, so you can fit the sheet to Letter, or to A3
for easier cutting.

## How sure it is
**Proved,** of the planned model, for any chord that gets a sheet:
- The eight keys are all different. They play every note of the chord and no other, with its bass
  lowest. Reading the chord, and putting the mallets on those keys, are only tested.
- The paper between two of an arm's creases is as long as the gap between them, to a micron.

**Checked on every run:** from shoulder to mallet, any two arms are at least 1 mm apart sideways or
2 mm apart in height. It's proved that no weave skips this check, and that it misses no point on the
way. It leaves out the flat tabs at each end.

**Only tested:** that the search finds a weave, and all of the drawing. An inspector that shares no
code with the program reads the SVG, and folds and glues it by its printed marks. It finds that:
- every tab has one place and lands on it within 0.05 mm, and each mallet is on the right key
- no arms or mallets touch, and each arm goes over one and under another
- the wall is in one piece, and the model has to tilt by 20° to fall
- the torch's light through each head and chest clears the marimba and reaches the table
- no two chords have the same folded arms

The tests do that for the 396 chords that a seed can choose, and slow/every_chord.stet does it for
all 21,780, in about five minutes. Paper is taken to be stiff and to have no thickness: nobody has
yet built the model by hand.
