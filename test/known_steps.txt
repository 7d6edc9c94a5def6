# A line lists an arm's crossings with the arms before it, and then its key.
$ marimba C --kit kit
Arm 1: to C4
Arm 4: over 1, to E4
Arm 5: to G2
Arm 8: over 5, to C3
Arm 6: over 8, to C2
Arm 7: over 6, under 5, to G3
Arm 2: over 4, over 7, to E3
Arm 3: over 2, under 1, to G5

# The steps are the same on either paper.
$ marimba Ebm7 --kit kit
$ marimba Ebm7 --kit kit --paper a4
$ marimba Ebm7 --kit kit --paper letter
Arm 1: to B♭4
Arm 4: over 1, to D♭5
Arm 2: over 4, to D♭4
Arm 3: over 2, under 1, to B♭5
Arm 5: to E♭2
Arm 6: over 5, to E♭3
Arm 8: over 5, over 6, to G♭3
Arm 7: over 8, under 5, to G♭2

# The first arm to glue needn't be arm 1.
$ marimba Em7b5 --kit kit --paper a4
Arm 6: to D4
Arm 1: over 6, to G3
Arm 2: over 6, to E3
Arm 4: over 2, over 1, to D5
Arm 3: over 4, over 6, to B♭2
Arm 8: over 3, over 2, to B♭3
Arm 7: over 8, to G2
Arm 5: under 6, over 8, over 7, to E2

# Arm 7 crosses arm 8 twice, so it's named twice.
$ marimba G A C D F# --kit kit
Arm 3: to D5
Arm 1: over 3, to A4
Arm 5: over 1, over 3, to F♯5
Arm 4: over 5, to F♯4
Arm 6: to G2
Arm 8: over 6, to C4
Arm 2: under 3, over 5, over 4, over 8, to G3
Arm 7: under 6, over 8, over 8, over 2, to D4

# Arm 2 is above F5's place, but it doesn't cross arm 5, whose step doesn't name it.
$ marimba Ebm9 --initials JM --kit kit --paper letter
Arm 1: to D♭5
Arm 2: over 1, to G♭5
Arm 4: over 1, over 2, to D♭6
Arm 3: over 4, to E♭3
Arm 5: over 3, under 1, to F5
Arm 8: over 3, to B♭3
Arm 6: over 8, to E♭2
Arm 7: over 6, under 3, to F4

# A kit with initials has the chord's usual steps.
$ marimba Am7 --initials JM --kit kit
Arm 1: to E5
Arm 4: over 1, to G6
Arm 2: under 1, over 4, to E6
Arm 3: over 4, to A3
Arm 5: to A2
Arm 6: over 5, to G3
Arm 8: over 5, over 6, over 3, to C4
Arm 7: over 8, under 5, to C3

# A slash chord has its bass in octave 2.
$ marimba D/F# --initials sT --kit kit --paper letter
Arm 8: to D4
Arm 3: over 8, to F♯3
Arm 4: over 3, to D6
Arm 2: over 4, to A5
Arm 1: over 2, over 4, to F♯4
Arm 6: over 3, over 1, to D5
Arm 7: over 8, to A2
Arm 5: over 6, under 8, over 7, to F♯2

# A seed chooses the chord, and the last of a repeated option counts.
$ marimba --seed 7 --kit kit
$ marimba --seed 8 -s 7 --kit first --kit last
Arm 2: to G5
Arm 4: over 2, to E♭6
Arm 3: over 4, to E♭5
Arm 1: under 2, over 4, over 3, to G4
Arm 5: to C3
Arm 8: over 5, to A♭3
Arm 6: over 8, to A♭2
Arm 7: over 6, under 5, to C4

# A lowercase b is the note B.
$ marimba C E b G --kit kit
Arm 3: to G2
Arm 5: over 3, to E5
Arm 2: over 5, to E4
Arm 1: over 2, over 5, to G3
Arm 4: over 5, over 3, to C3
Arm 7: over 3, over 4, over 1, to B3
Arm 6: over 7, to C2
Arm 8: over 6, under 3, to B2

# A ♭ after a lowercase b makes B flat.
$ marimba b♭7♭9/a♭ --kit kit
Arm 1: to B♭5
Arm 3: over 1, to F6
Arm 5: to D3
Arm 8: over 5, to A♭3
Arm 6: over 8, to A♭2
Arm 7: over 6, under 5, to B4
Arm 2: over 3, over 7, to D4
Arm 4: over 2, under 1, to B5

# The ending ø means m7b5.
$ marimba Bø --kit kit
Arm 2: to F5
Arm 4: over 2, to A5
Arm 3: over 4, to A4
Arm 1: under 2, over 4, over 3, to F4
Arm 5: to D3
Arm 8: over 5, to B3
Arm 6: over 8, to B2
Arm 7: over 6, under 5, to D4

# A thirteenth leaves out the eleventh.
$ marimba G13 --kit kit
Arm 2: to A5
Arm 4: over 2, to D6
Arm 3: over 4, to B4
Arm 1: under 2, over 4, over 3, to F4
Arm 5: to E3
Arm 7: over 5, to E4
Arm 6: over 7, to G2
Arm 8: over 6, under 5, to G3

# Commas split notes.
$ marimba c,a,g,e --kit kit
Arm 1: to A3
Arm 3: over 1, to E5
Arm 2: over 3, to G3
Arm 4: to E2
Arm 5: over 4, over 2, under 1, to G4
Arm 8: over 4, to A2
Arm 6: over 8, to C2
Arm 7: over 6, under 4, to C3

# A key has its plain name, and a note that's repeated in another spelling counts once.
$ marimba Cb B# E# F --kit kit
Arm 2: to B3
Arm 5: over 2, to C5
Arm 4: over 5, to C3
Arm 8: over 4, to F3
Arm 6: over 8, to B2
Arm 7: over 6, under 4, over 2, to B4
Arm 1: over 5, over 7, to F4
Arm 3: under 2, over 1, to C6
