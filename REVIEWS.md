# Reviews

## 2027-01-09, at eadcc4b

### Bug: false alarms pass the stated limits when several small districts scatter more
**Input.** 20 districts of the very same bees, each with 5 colonies of one wing, marked at 3 junctions. Ten of them scatter four times as much as the other ten. After `stet build`, this runs 1,000 such studies, in about 5 s:

```python
import os, sys; sys.path.append("test"); os.environ["PROGRAM"] = os.path.abspath("tmp/main")
import made_up, trials; os.chdir("tmp"); made_up.WING = made_up.WING[2:5]
exact, loose = trials.site(5, 1), trials.site(5, 1, marking=10, variation=10)
print(trials.count_differing([loose] * 10 + [exact] * 10, 1000, 9999))  # (136, 0)
```

**The right answer.** Rule 5 in NOTES.md holds "however many districts are compared". Its limits allow about 8% at four times the scatter and 12% at ten times, or 11% where shapes vary in only a few ways. Rule 9 and README.md allow zones of 3 junctions 11% and 15%.

**What it did.** 136 of the 1,000 reports say that the districts differ. With seed 0 it's "The 20 districts that were compared differ by more than chance (p = 0.0029, 9,999 shuffles)", with no wing flagged. `--skip-flagged` gives 134. The rate grows with the number of districts:

| Half of them scatter | the same | four times as much | ten times as much | Studies |
|-|-:|-:|-:|-:|
| 20 districts of 5 colonies | 5% | 14% | 19% | 1,000 |
| 60 districts of 5 colonies | 4% | 18% | 30% | 500 |
| 10 zones of 4 districts | not tried | 13% | 20% | 1,000 |

The false alarm is in the line for the districts or zones as a whole, and no pair was said to differ. It's worst with few junctions. With 199 to 999 shuffles, the 60 districts at four times gave 10% for 6 junctions and 9% for 19.

### For the owner to decide
NOTES.md or README.md allows or names each of these, but they could hurt a user.
1. **A district that really differs can be flagged as marking mistakes.** Beside two districts of 12 colonies, take one of 6 colonies with 2 wings each, whose junction 2 is 40 pixels off on a wing 1,200 long. It's said to differ (p = 0.0009), but all 12 of its wings are flagged, and the report suggests `--skip-flagged`. That leaves it with no colonies, and the rest "show no clear difference". Should a shift that a whole district shares be let off, as a colony's is with 3 wings?
2. **Rows that begin with # can take a whole district out of the report.** With a # before each of Masaka's wing names in the example, it exits with 0 and Masaka isn't mentioned. Only standard error tells, so a saved report has no trace of it. A spreadsheet's `#N/A` in an ignored first column drops its wing too. If every row begins with #, there's only "there are no wings below the header". This is the open question in NOTES.md.
3. **A spreadsheet's remark of two lines is refused if its second line lists 4 numbers,** even where a wing has 38. `"# Marked by Ann:⏎hives 1, 2, 3, 4, 5",,,…` gives "colony is empty" between wings, and "there's no column named wing" above the header. Neither points to the remark.
4. **A file with bare CRs for line breaks gets a misleading refusal if it starts with a remark.** It's "there's no column named wing", where without the remark it's "a CR isn't followed by an LF".

### What was tried, and held
- 3,000 random files with remarks, against the same with empty lines: all four separators, CRLF, a byte order mark, quoted cells over several lines, flags and refusals. The report, picture, distances and line numbers were the same. A remark above each of 60,000 wings cost under 0.1 s.
- 1,600 random surveys of 3 to 41 junctions, with zones, and with identical, scrambled, mirrored or straight-line wings. There was no panic, and the distances agreed with plain Python. Moving and turning the photographs only changed reports for wings on a grid or on one straight line, which tie exactly (rule 1's limit).
- Planted mistakes in the first wing and in up to 45% of wings were all found, and clean files of 2 to 30 wings got no flag. 400 studies of districts that are far apart never got "no clear difference".
- Ditto marks, a file twice over, one cut short, UTF-16, markup and control characters in names, links to the markings as outputs, and piping the distances back in.
- 146 districts take 0.8 s, or 38 s with 999,999 shuffles and the picture. 1,000 wings of 1,000 junctions take 0.4 s.
