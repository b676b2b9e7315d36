# Notes

## Open questions
None.

## Rules that must always hold
1. Moving, turning or enlarging a photograph never changes its distances beyond rounding, and leaves the report as it was. The one limit is for shapes that tie exactly, such as made-up wings on a grid of 3 by 2 points. Rounding may then choose the typical wing, and so the flags. No distance or verdict changes, unless `--skip-flagged` is given.
2. Every shuffle or split moves whole colonies between districts, or whole districts between zones, and leaves each district or zone exactly as many as it really has. So measuring more wings of the same colonies can't pass for more evidence.
3. A district needs 5 colonies. With fewer it gets no verdict, however many wings were measured.
4. Districts with the same average wing, and zones whose districts differ only locally, are said to differ in no more than about 1 study of 20. That holds however many are compared, however many colonies and wings are measured, and even where one district is marked four times less exactly. The only exceptions are for uneven scatter, and they stay within the figures that README.md gives for false alarms.
5. A file of markings is never overwritten, whether or not it's the one that's being read. No wing in my file is left out without my being told.
6. No shortcut changes an answer. The report is the one that full-precision distances and all of the shuffles give, on any number of cores.
7. A remark changes no answer. The report, the picture and the distances are the same as with an empty line in its place, and every line number that I'm shown is that line's number in my file.
8. A shift that a district's bees share isn't a marking mistake, if it has 3 or more colonies and the junction is up to 18 times further off than usual. A wing's colony or district can only take a flag away, and never add one.

## Other rules

### The file
- Names that differ only in case, or in spaces at their ends, are the same name.
- The order of the rows changes no result. Districts and zones are listed by name.
- Cells may be separated by commas, semicolons, tabs or bars (|). A decimal comma is refused. Rows of empty cells are passed over.
- A file is refused, with the line, for a colony that's in two districts, a wing that's listed twice in its colony, a missing or unreadable coordinate, or a wing whose junctions are all on one spot.
- With `--zones`, it's also refused for a missing or doubled column of zones, an empty cell in it, or a district that's in two zones, even by a wing that would be skipped. Naming wing, colony, district or a coordinate as that column is a wrong option, whatever the file has.
- A column whose name is x or y and a number, such as y2026, is taken for a coordinate, so a gap in the numbers gets the file refused.
- A quoted cell may run over several lines. Since a stray quote would hide wings that way, the file is refused if the cell then holds as many separators as a whole row, or if it's a remark and any line after its first has 4 or more numbers between separators.

### Remarks
- Only plain spaces may come before the #. A tab may be a separator, so a # after one is ordinary text. A remark needn't be UTF-8.
- A quoted first cell is only a remark if it's closed, and every cell after it is empty. So `"#3",Kabale-1,…` is a wing.
- A remark looks like a wing if it has more cells that are numbers than a wing has junctions, so over half of the coordinates.
- A remark looks like the header if it has the cells wing, colony and district, with or without a cell for its #. A file that's refused for having no column named wing is given the line of each such remark above its first row, or of all of them if it has no row.
- A file with only remarks is refused as an empty file is, and one with only remarks below its header as one with no wings.

### Verdicts
- A district or zone that's too small for a verdict takes no part in the shuffles at its own level. Its wings are still measured and checked. It's listed even if it has no wings left, and drawn if it has one.
- Named junctions and the picture are about average wing shape, as p is. Each colony counts once in its district, and each district once in its zone.
- Before it allows for the other pairs, a pair's p depends on no wing outside its two districts.
- A shuffle or split counts toward p if it scores at least as high as the true labels, which count once themselves. A printed p is rounded up.
- Where scatter is evened out, the second p comes from the same shuffles or splits, against the same true score.
- Junctions are named only for a pair that differs. One has to be beyond chance, allowing for the number of junctions, and to shift at least a third as far as the furthest such junction.
- A pair of zones may have all of its splits tried while the zones as a whole are shuffled. Those splits also name its junctions, and it's never told that it has too few `--shuffles`.
- With `--zones`, "Nothing was compared." becomes "No districts were compared."

### Flags
- A wing is "like" its sisters or its district's typical wing if no junction is over 6 times further off than usual.
- A district's typical wing is the median of its colonies' medians. Mirror images are flipped for that, so that left and right wings don't cancel out.
- In the distances and the verdicts, a mirror image is another shape, and isn't flipped. Whichever side most wings show is taken as right.
- A wing gets one likely mistake for its shape, and only if a junction is out of place as it stands. If the others fit without one junction, that one is named, and is measured from their fit. Otherwise, or with only 3 junctions, it's the one that's furthest off, which may not be at fault.
- Of two wings with the very same shape, the one that's later by district, colony and name is flagged.
- `--skip-flagged` also leaves wings out of `--distances`.

### Outputs
- An output counts as markings by its header even if it would be refused as input, as for a stray quote or UTF-16. So it does if that header is a remark, and a remark or the first row has 4 or more numbers. An ordinary file that can't be read isn't replaced either, since it may be markings.
- In `--distances`, a name that a spreadsheet would run as a formula gets a leading apostrophe.
- The picture enlarges differences by a whole number from 1 to 100, and says which. Its lines join neighboring junctions, since the file doesn't say where veins run.
