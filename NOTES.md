# Notes

## Open questions
- **Should a district count as different if its wings only scatter more?** Today it can, against rule 5. An average is taken over the distances between wings, so it keeps a trace of their scatter. Take two districts with the same bees, 150 colonies each and 10 wings a colony, where one is marked to within 2.5 pixels. They were said to differ in 7.5% of studies if the other was marked to 5 pixels, and in 52% at 10 pixels. With 30 colonies each, the 52% fell to 9.5%. Comparing the average wings that are drawn should cure it, but then the verdict wouldn't come from the distances between pairs of wings.
- **Is up to 9% of false alarms too many, when a district of 5 colonies scatters four times as much as another?** It's 7% at twice as much. Shuffling is only exact if the districts scatter alike. A higher minimum of colonies, or a stricter bar for small districts, would help, but would find fewer real differences.
- **Must every pair of wings be measured, even without `--distances`?** The spec calls for it, with SIMD, so it's done, in 16-bit numbers with bounded errors. That's about half of a national survey's time. One average matrix for each colony (src/matrices.stet) would give the same report without it.
- **How few colonies are too few?** The spec gives no number, so a district needs 5. With 3 against 3, even a perfect split comes up in 1 shuffle of 10, and with 4 against 4 only a perfect split could count.
- **Should a flagged wing still count?** The spec only says to flag it, so it counts, and the verdicts carry a warning. `--skip-flagged` leaves such wings out.
- **Is a mirror image the same shape?** The spec removes only position, size and rotation, so it isn't. A left wing among right wings is flagged, and isn't flipped.

## Rules that must always hold
1. Moving, turning or enlarging a photograph never changes its distances beyond rounding.
2. A shuffle moves whole colonies, so measuring more wings of the same colonies can't pass for more evidence.
3. Every shuffle leaves each district with exactly as many colonies as it really has.
4. A district with too few colonies gets no verdict, however many wings were measured.
5. Districts that are alike are said to differ in no more than about 1 study of 20, however many districts are compared.
6. My file of markings is never overwritten, and no wing in it is left out without my being told.
7. No shortcut changes an answer. The report is the one that full-precision distances and all of the shuffles give, on any number of cores.

## Other rules
- Names that differ only in case, or in spaces at their ends, are the same name.
- A file is refused, with the line, for a colony that's in two districts, a wing that's listed twice in its colony, a missing or unreadable coordinate, or a wing whose junctions are all on one spot.
- Cells may be separated by commas, semicolons, tabs or bars (|). A decimal comma is refused. Rows of empty cells are passed over.
- A column whose name is x or y and a number, such as y2026, is taken for a coordinate, so a gap in the numbers gets the file refused.
- A quoted cell may run over several lines. If it then holds as many separators as a whole row, the file is refused, since a stray quote would hide wings that way.
- The order of the rows changes no result. Districts are listed by name.
- A district with too few colonies takes no part in the shuffles. Its wings are still measured, checked and drawn.
- A p counts the true labels once, and each shuffle once if it scores at least as high. So it's never 0.
- No pair gets a lower p than the districts as a whole. A printed p is rounded up.
- Junctions are named only for a pair that differs. One has to be beyond chance, allowing for the number of junctions, and to shift at least a third as far as the furthest such junction.
- A junction is out of place if it's over 6 times further from its typical spot than is usual. Up to 18 times, it's let off if its colony has 3 or more wings and the wing is like them.
- A wing gets one likely mistake for its shape. If the others fit without one junction, that one is named, and is measured from their fit. Otherwise, or with only 3 junctions, it's the one that's furthest off, which may not be at fault.
- Whichever side most wings show is taken as right, and the others are flagged as mirror images.
- Of two wings with the very same shape, the one that's later by district, colony and name is flagged.
- `--skip-flagged` also leaves wings out of `--distances`. A colony with no wings left doesn't count toward its district's 5.
- In `--distances`, a name that a spreadsheet would run as a formula gets a leading apostrophe.
- The picture enlarges differences by a whole number from 1 to 100, and says which. Its lines join neighboring junctions, since the file doesn't say where veins run.
