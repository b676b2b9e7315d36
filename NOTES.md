# Notes

## Open questions
- **How few colonies are too few?** The spec gives no number, so a district needs 5. With 3 against 3, even a perfect split comes up in 1 shuffle of 10, and with 4 against 4 only a perfect split could count.
- **Should a flagged wing still count?** The spec only says to flag it, so it counts, and the verdicts carry a warning. `--skip-flagged` leaves such wings out.
- **Is a mirror image the same shape?** The spec removes only position, size and rotation, so it isn't. A left wing among right wings is flagged, and isn't flipped.

## Rules that must always hold
1. Moving, turning or enlarging a photograph never changes its distances beyond rounding.
2. A shuffle moves whole colonies, so measuring more wings of the same colonies can't pass for more evidence.
3. Every shuffle leaves each district with exactly as many colonies as it really has.
4. A district with too few colonies gets no verdict, however many wings were measured.
5. Districts that are alike are said to differ in no more than about 1 study of 20, however many districts are compared.
6. My file of markings is never overwritten, and no wing in it is left out without my being told.
