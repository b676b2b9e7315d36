# Reviews

## 2027-01-09, at eadcc4b

### Bug: false alarms pass the stated limits when several small districts scatter more
**Input.** 20 districts of the very same bees, each with 5 colonies of one wing, marked at 3 junctions. Ten of them scatter four times as much as the other ten. After `stet build`, this runs 1,000 such studies, in about 5 s:

```python
import os, sys; sys.path.append("test"); os.environ["PROGRAM"] = os.path.abspath("tmp/main")
import made_up, trials; os.chdir("tmp"); made_up.WING = made_up.WING[2:5]
exact, loose = trials.site(5, 1), trials.site(5, 1, marking=10, variation=10)
print(trials.count_differing([loose] * 10 + [exact] * 10, 1000, 9999))  # (136, 0)
```

**The right answer.** Rule 5 in NOTES.md holds "however many districts are compared". Its limits allow about 8% at four times the scatter and 12% at ten times, or 11% where shapes vary in only a few ways. Rule 9 and README.md allow zones of 3 junctions 11% and 15%.

**What it did.** 136 of the 1,000 reports say that the districts differ. With seed 0 it's "The 20 districts that were compared differ by more than chance (p = 0.0029, 9,999 shuffles)", with no wing flagged. `--skip-flagged` gives 134. The rate grows with the number of districts:

| Half of them scatter | the same | four times as much | ten times as much | Studies |
|-|-:|-:|-:|-:|
| 20 districts of 5 colonies | 5% | 14% | 19% | 1,000 |
| 60 districts of 5 colonies | 4% | 18% | 30% | 500 |
| 10 zones of 4 districts | not tried | 13% | 20% | 1,000 |

The false alarm is in the line for the districts or zones as a whole, and no pair was said to differ. It's worst with few junctions. With 199 to 999 shuffles, the 60 districts at four times gave 10% for 6 junctions and 9% for 19.

### For the owner to decide
NOTES.md or README.md allows or names each of these, but they could hurt a user.
1. **A district that really differs can be flagged as marking mistakes.** Beside two districts of 12 colonies, take one of 6 colonies with 2 wings each, whose junction 2 is 40 pixels off on a wing 1,200 long. It's said to differ (p = 0.0009), but all 12 of its wings are flagged, and the report suggests `--skip-flagged`. That leaves it with no colonies, and the rest "show no clear difference". Should a shift that a whole district shares be let off, as a colony's is with 3 wings?
2. **Rows that begin with # can take a whole district out of the report.** With a # before each of Masaka's wing names in the example, it exits with 0 and Masaka isn't mentioned. Only standard error tells, so a saved report has no trace of it. A spreadsheet's `#N/A` in an ignored first column drops its wing too. If every row begins with #, there's only "there are no wings below the header". This is the open question in NOTES.md.
3. **A spreadsheet's remark of two lines is refused if its second line lists 4 numbers,** even where a wing has 38. `"# Marked by Ann:⏎hives 1, 2, 3, 4, 5",,,…` gives "colony is empty" between wings, and "there's no column named wing" above the header. Neither points to the remark.
4. **A file with bare CRs for line breaks gets a misleading refusal if it starts with a remark.** It's "there's no column named wing", where without the remark it's "a CR isn't followed by an LF".

### What was tried, and held
- 3,000 random files with remarks, against the same with empty lines: all four separators, CRLF, a byte order mark, quoted cells over several lines, flags and refusals. The report, picture, distances and line numbers were the same. A remark above each of 60,000 wings cost under 0.1 s.
- 1,600 random surveys of 3 to 41 junctions, with zones, and with identical, scrambled, mirrored or straight-line wings. There was no panic, and the distances agreed with plain Python. Moving and turning the photographs only changed reports for wings on a grid or on one straight line, which tie exactly (rule 1's limit).
- Planted mistakes in the first wing and in up to 45% of wings were all found, and clean files of 2 to 30 wings got no flag. 400 studies of districts that are far apart never got "no clear difference".
- Ditto marks, a file twice over, one cut short, UTF-16, markup and control characters in names, links to the markings as outputs, and piping the distances back in.
- 146 districts take 0.8 s, or 38 s with 999,999 shuffles and the picture. 1,000 wings of 1,000 junctions take 0.4 s.

## 2027-01-09, second review, at bb127ec
The code is the same as above. This review looked at what the flags do to the verdicts, at which junctions are named, and at where the output goes. Run the scripts from the project's top, after `stet build`.

### Bug 1: with `--skip-flagged`, two districts of the same bees are said to differ in up to 63% of studies
**Input.** Hill1 and Hill2 have the very same bees, 60 colonies each, marked equally well at 19 junctions, with no mistakes. Hill1 has 4 wings per colony, and Hill2 has 2. Both have junction 2 shifted 32 pixels from a larger district's, on a wing 1,200 long. This runs 100 such studies each way:

```python
import random, re, subprocess, sys; sys.path.append("test")
from made_up import as_csv, district
def differ(seed, *options):
    rng, hills = random.Random(seed), [(2, -32)]
    rows = district("Hill1", 60, 4, rng, hills) + district("Hill2", 60, 2, rng, hills) + district("Lake", 480, 4, rng)
    with open("tmp/hills.csv", "w") as file: file.write(as_csv(rows))
    report = subprocess.check_output(["tmp/main", "tmp/hills.csv", *options], text=True)
    return bool(re.search("Hill1 +Hill2 .*  differ", report))
print([sum(differ(seed, *options) for seed in range(100)) for options in ([], ["--skip-flagged"])])  # [2, 63]
```

**The right answer.** Hill1 and Hill2 should be said to differ in about 5 studies of the 100. That's rule 5 in NOTES.md, which makes no exception for `--skip-flagged`, and neither of its limits applies. It also holds "even where one is marked four times less exactly, and with a thousand colonies each".

**What it did.** With seed 0, the plain report gives them "no clear difference" (p = 0.2624). It flags 61 well-marked wings of Hill2, says that they can fake a difference, and suggests `--skip-flagged`. Following that advice gives "Hill1 Hill2 0.0030 0.0251 differ at junction 2". The first review saw such flags hide a difference. Here they make one up.

| Colonies in each hill district | Wings per colony | Hill2 is marked | Shift, in pixels | Lake's colonies | Plain | `--skip-flagged` | Studies |
|-:|-|-|-:|-:|-:|-:|-:|
| 60 | 4 and 2 | as exactly | 32 | 480 | 2% | 63% | 100 |
| 30 | 4 and 2 | as exactly | 32 | 240 | 4% | 26% | 100 |
| 60 | 4 and 2 | as exactly | 30 | 480 | 2% | 16% | 100 |
| 60 | 4 and 4 | as exactly | 30 | 480 | 3% | 3% | 100 |
| 300 | 1 and 1 | four times less exactly | 30 | 300 | 6% | 26% | 300 |
| 1,000 | 1 and 1 | four times less exactly | 24 | 1,000 | 7% | 29% | 300 |
| 1,000 | 1 and 1 | four times less exactly | 0 | 1,000 | 2% | 4% | 100 |

The last three rows have `marking=10` for Hill2, and 999 shuffles. Smaller shifts did less: with 12 pixels and up to 100 colonies, it stayed at 10% or under.

### Bug 2: well-marked wings are called mirror images if their 3 junctions are nearly in line
**Input.** 100 ordinary wings, none of them flipped, marked only at junctions 3, 6 and 18 of the example's wing. Those lie along its front edge. README.md allows any 3 junctions.

```python
import random, sys; sys.path.append("test")
from made_up import as_csv, district
rng = random.Random(1)
rows = district("A", 10, 5, rng) + district("B", 10, 5, rng)
print(as_csv([[*names, [marks[2], marks[5], marks[17]]] for *names, marks in rows]), end="")
```

**The right answer.** "No marking mistakes were found." The middle junction is typically 2 pixels to one side of the line through the others, and scatters by about 4. So a wing that has it 2 pixels to the other side, as on line 24, is an ordinary one.

**What it did.** It flags 11 wings as "a mirror image of most wings", and `--skip-flagged` leaves them out. Of the 969 ways to choose 3 of the 19 junctions, 29 got such flags, and 13 got five or more. No choice of 4 or 5 junctions got any flag.

This breaks rule 5 too, with only two districts. Take junctions 6, 10 and 17, and two alike districts of 300 colonies with 4 wings each, one with `marking=10`. Of 500 studies, 34 say that they differ, and 147 do with `--skip-flagged`.

### For the owner to decide
1. **With few junctions, ones that didn't move are named and highlighted too.** Take the example's first 5 junctions, and shift only junction 5 by 15 pixels, between two districts of 30 colonies. 81 of 100 reports say "differ at junctions 1, 2, 3, 4, 5". With the first 8, half say "1, 2, 5", and with all 19 it's named alone. For random shifts and 10 colonies each, others were named in 65% of studies with 8 junctions, and 10% with 19. The one that moved was always among them. NOTES.md's rule of a third allows this, but README.md gives no warning, and its "with 5 or more junctions the right one is named" reads as if it covered differences.
2. **Markings that come through a pipe can be overwritten.** `cat in.csv | tmp/main /dev/stdin --picture in.csv` replaces in.csv with the picture. Rule 6 says never, but a pipe doesn't tell which file it came from. Should an output that already holds markings be refused?

### What was tried, and held
- 400 random pairs of small districts, with 3 to 19 junctions, scatter from 0.01 to 80 pixels, and stray junctions. Their distance, p and junctions agreed with plain Python that tries every split, and the order of the rows changed none.
- 24,000 planted slips of 30 to 1,000 pixels, with 5 to 19 junctions. Only 14 were flagged as something else, and none with 19 junctions.
- A survey whose wings are all skipped, with zones, the picture and the distances. Surveys of 60,000 wings that are half mirrored, a third scrambled, or all copies took under 3 s, and gave the same report on 1 and 4 cores. 1,000 districts took 23 s at most.
- Outputs to a full disk, a named pipe, appended standard output and odd paths, and the extreme seeds.
