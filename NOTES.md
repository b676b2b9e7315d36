# Notes

## Open questions
None.

## Rules that must always hold
1. Moving, turning or enlarging a photograph never changes its distances beyond rounding, and leaves the report as it was. The one limit is for shapes that tie exactly, such as made-up wings on a grid of 3 by 2 points. Rounding may then choose the typical wing, and so the flags. No distance or verdict changes, unless `--skip-flagged` is given.
2. A shuffle moves whole colonies, so measuring more wings of the same colonies can't pass for more evidence.
3. Every shuffle leaves each district with exactly as many colonies as it really has.
4. A district needs 5 colonies. With fewer it gets no verdict, however many wings were measured.
5. Districts with the same average wing are said to differ in no more than about 1 study of 20, however many districts are compared. That holds even where one is marked four times less exactly, and with a thousand colonies each. These are the limits.
   - A district of very few colonies may scatter far more than another. With 5 colonies, it's up to 6% at twice the scatter, about 8% at four times, and 12% at ten times.
   - With only 3 junctions, that's up to 11% at four times and 15% at ten, however many of the districts scatter more.
   - Colonies may vary in only a few ways, while one district is marked much less exactly. Up to 11% is accepted then. With all of their variation in 8 directions of the 34, and one district marked four times less exactly, it's 5% for two districts of 30 colonies, 8.5% for three, and 9% to 11% for a district with ten times the colonies of the other.
   - With `--skip-flagged`, it's up to 15% for two districts that both differ from a far larger third, if one of the two is marked four times less exactly.
6. A file of markings is never overwritten, whether or not it's the one that's being read. No wing in my file is left out without my being told.
7. No shortcut changes an answer. The report is the one that full-precision distances and all of the shuffles give, on any number of cores.
8. Every shuffle or split of zones moves whole districts, and leaves each zone exactly its count of districts.
9. Zones whose districts differ only locally are said to differ in no more than about 1 study of 20, however many zones are compared and however many colonies and wings are measured. The exception is a zone of few districts that scatter far more than another's, where it reaches 12% for 4 districts at ten times the scatter, or 15% if shapes vary in only two ways. README.md gives the figures.
10. A remark changes no answer. The report, the picture and the distances are the same as with an empty line in its place.
11. Every line number that I'm shown is that line's number in my file, with the remarks counted.
12. A shift that a district's bees share isn't a marking mistake, if it has 3 or more colonies and the junction is up to 18 times further off than usual. A wing's colony or district can only take a flag away, and never add one.

## Other rules
- Scatter alone isn't a difference. Each p, verdict and named junction is about average wing shape, with each colony counted once. So is the picture.
- Before it allows for the other pairs, a pair's p depends on no wing outside its two districts.
- Every pair of wings is measured, with or without `--distances`.
- A flagged wing counts, unless `--skip-flagged` is given.
- A mirror image is another shape. It's flagged, and isn't flipped unasked.
- Names that differ only in case, or in spaces at their ends, are the same name.
- A file is refused, with the line, for a colony that's in two districts, a wing that's listed twice in its colony, a missing or unreadable coordinate, or a wing whose junctions are all on one spot.
- Cells may be separated by commas, semicolons, tabs or bars (|). A decimal comma is refused. Rows of empty cells are passed over.
- A column whose name is x or y and a number, such as y2026, is taken for a coordinate, so a gap in the numbers gets the file refused.
- A quoted cell may run over several lines. If it then holds as many separators as a whole row, the file is refused, since a stray quote would hide wings that way.
- The order of the rows changes no result. Districts are listed by name.
- A district with too few colonies takes no part in the shuffles. Its wings are still measured, checked and drawn.
- A p counts the true labels once, and each shuffle once if it scores at least as high. So it's never 0.
- Where many small districts or zones are compared, their p as a whole is the higher of two such. The second comes from the same shuffles or splits with the scatter evened out, against the same true score. README.md says when.
- No pair gets a lower p than the districts as a whole. A printed p is rounded up.
- Junctions are named only for a pair that differs. One has to be beyond chance, allowing for the number of junctions, and to shift at least a third as far as the furthest such junction.
- A junction is out of place if it's over 6 times further from its typical spot than is usual. Up to 18 times, it's let off if its colony has 3 or more wings and the wing is like them, or if its district has 3 or more colonies and the wing is like that district's typical wing. "Like" means that no junction is over 6 times further off than usual. Swaps, repeats and mirror images are never let off.
- A district's typical wing is the median of its colonies' medians. Mirror images are flipped for that, so that left and right wings don't cancel out.
- A wing gets one likely mistake for its shape. If the others fit without one junction, that one is named, and is measured from their fit. Otherwise, or with only 3 junctions, it's the one that's furthest off, which may not be at fault.
- Whichever side most wings show is taken as right, and the others are flagged as mirror images. But a wing is only called a mirror image or a swap if, as it stands, a junction is over 6 times further off than usual.
- Of two wings with the very same shape, the one that's later by district, colony and name is flagged.
- An output counts as markings if its header has the cells wing, colony and district, even if it would be refused as input, as for a stray quote or UTF-16. So it does if that header is a remark, and a remark or the first row has 4 or more numbers. An ordinary file that can't be read isn't replaced either, since it may be markings.
- `--skip-flagged` also leaves wings out of `--distances`. A colony with no wings left doesn't count toward its district's 5.
- In `--distances`, a name that a spreadsheet would run as a formula gets a leading apostrophe.
- The picture enlarges differences by a whole number from 1 to 100, and says which. Its lines join neighboring junctions, since the file doesn't say where veins run.

## Other rules for remarks
- Only plain spaces may come before the #. A tab may be a separator, so a # after one is ordinary text.
- A wing's row or a header that begins with # is a remark too. A remark needn't be UTF-8.
- A remark looks like a wing if it has more cells that are numbers than a wing has junctions, so over half of the coordinates. A run that succeeds ends by giving the lines of those on standard error (rule 6), and so does one that's refused for having no wings.
- A remark looks like the header if it has the cells wing, colony and district, with or without a cell for its #. A file that's refused for having no column named wing is given the line of each such remark above its first row, or of all of them if it has no row.
- A quoted first cell is only a remark if it's closed, and every cell after it is empty. So `"#3",Kabale-1,…` is a wing.
- Such a cell may run over several lines. If a line after its first has 4 or more numbers between separators, the file is refused, since a stray quote would hide wings that way.
- A file with only remarks is refused as an empty file is, and one with only remarks below its header as one with no wings.

## Other rules for zones
- Zones are judged as districts are, one level up. Each district counts once in its zone, and each colony once in its district.
- Every district that still has a wing counts, even with too few colonies for a verdict of its own. One with no wings left doesn't.
- A zone needs 4 districts. With fewer it takes no part in the shuffles, and is still listed, even with none. It's drawn if it has a wing.
- A file is refused, with the line, for a missing or doubled column of zones, an empty cell in it, or a district that's in two zones, even by a wing that would be skipped. Naming wing, colony, district or a coordinate as that column is a wrong option, whatever the file has.
- A split is a way to give the compared zones their counts of districts, so two zones of 4 have 70. If there are no more splits than `--shuffles`, each is tried once. A p is then the share that score at least as high, the true one included, and the seed plays no part.
- That's decided for each pair by its own splits, which also name its junctions. So a pair may have all of its splits tried while the zones as a whole are shuffled. Its p is still no lower than theirs.
- A pair that had all of its splits tried is never told that it has too few `--shuffles`.
- Zones are listed by name, and drawn before the districts. They change nothing about the districts, the flags or `--distances`, except that "Nothing was compared." becomes "No districts were compared."
