# Reviews

## 2027-01-07, at 08fac13

### Bugs
1. **A flat sign with no letter before it is read as the note B, so I get another chord's model.**
   - Input: `marimba C E ♭ G`, which is C minor with a space before the sign, as can happen when it's
     pasted in.
   - Right answer: exit 2, with nothing written. `♭` isn't a note, and NOTES.md says that a bad chord
     exits with 2, and that the mallets play my chord and nothing else. `C E ♯ G` is refused that way.
   - What it did: exit 0, with no warning, and a sheet for Cmaj7, headed "C E B G". Its mallets are on
     C2, G2, B2, C3, G3, B3, E4 and E5, so two play a B that I never typed, and none plays E♭. The kit
     is the same.
   - Likewise, `E ♭` gives E and B, `B ♭ D F` gives B, D and F, `♭7` gives B7, and `C/♭` gives C/B.
     A lowercase letter `b` by itself is rightly the note B.

### For the owner to decide
None of these breaks a written rule.
- **An initial can read as another letter on the table.** Its light is upside down from the front, so
  M looks like W. An arm can also shade a whole stroke: with `Gmaj9 --initials HE --preview`, the E
  loses its bottom bar, and is left with the shape of an F. With HE, 35 of the 396 named chords shade
  some of a letter, and `Eb Db` shades 43% of the H. The letters in the wall are right. Is that good
  enough for a present?
- **The steps don't say when a mallet has to slide under an earlier arm,** since a crossing counts only
  as far as the mallet's fold. In `Ebm9 --kit`, arm 2 is glued before arm 5, and passes about 3 mm
  above the edge of its place, F5. Arm 5's step doesn't name arm 2. In 11 named chords, an earlier arm
  that the step doesn't name covers the middle of the mallet's place. Should the step say so?
- **If `--initials` is given twice, the last one wins,** with no warning, and the first isn't checked.
  `--initials J --initials JM` exits with 0. Should it be refused?

### What I tried, and found nothing wrong with
- **Folding.** My own script folded 1,472 sheets by their printed angles: the 396 named chords, 576
  slash chords and 500 random sets of notes. Every arm reached its place within 0.004 mm, went over
  and under, and kept at least 1.07 mm from the others, in any direction. Arms in the named chords
  cleared the other mallets by 1.6 mm. Each kit's steps named just the crossings that I found, in order.
- **Pictures.** I looked at two sheets, two previews, a kit and all 26 letters in a browser. The
  project's preview inspector found no mismatch in 198 named chords with initials.
- **Old sheets.** For 40 seeds without initials, the sheet, preview, kit and steps are byte for byte
  those from before there were initials.
- **Input.** Odd spellings, slashes, commas, bad UTF-8, 45,000 notes, 100,000 sharps, the extreme seeds,
  and initials that are accented, spaced, too short or next to A and Z in ASCII.
- **Files.** Links, a folder or a pipe in a page's place, missing folders, a full or closed output, a
  refusal over an existing file, and four kits saved to one folder at once.
- **Time.** The slowest sheet of all 4,752 slash chords took 0.8 s, and `A G` took 2 s.

I didn't run the gate or the scripts in slow/, and I built nothing in real card.
