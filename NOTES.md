# Notes

## Open questions
- Does "its own key" mean that no two mallets share one? We take it so. A chord therefore needs two
  to eight different notes, and they're doubled at the octave until there are eight keys.
- Is an inversion another chord? We take it so: C, C/E and C/G each get a weave of their own.
- How different must two weaves be? We take it that their eight folded arms never all have the same
  shapes. Two chords can still share a pattern of which arm goes over which.

## Rules that must always hold
1. The eight mallets rest on eight different keys, which play all of my chord and nothing else.
2. Each arm, folded on its marks, reaches exactly its own key without stretching.
3. No arm passes through another, and each goes over one arm and under another.
4. No two chords make the same weave.
5. The wall is still in one piece when I've cut the players out.
6. The model stands unaided, and a torch behind it throws four figures on the table.
7. Every tab has one place with the same label, and lands on it when the model is folded.
