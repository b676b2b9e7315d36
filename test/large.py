#!/usr/bin/env python3
"""Runs a national survey through the built program: 26,325 wings, or 346 million pairs."""
import os
import random
import re
import subprocess
import sys

sys.dont_write_bytecode = True
import made_up

rng = random.Random(1)
rows = made_up.district("Hills", 135, 15, rng, [(5, 6j)])
for number in range(12):
    rows += made_up.district(f"Lake{number}", 135, 15, rng)
rows[-1][3] = rows[0][3]
with open("large.csv", "w") as file:
    file.write(made_up.as_csv(rows))

command = [os.environ["PROGRAM"], "large.csv", "--shuffles", "1999", "--picture", "large.svg"]
report = subprocess.check_output(command, text=True, timeout=120)
assert report.startswith("26,325 wings from 1,755 colonies"), report
differing = [line for line in report.splitlines() if "  differ" in line]
assert len(differing) == 12, differing
assert all(line.startswith("Hills") and line.endswith("at junction 5") for line in differing), differing
assert "include 1 wing with" in report and report.endswith("the same markings as line 2\n"), report

# The same survey with a remark above every row, so that each line's number is doubled.
kinds = ['# The 2" lens, again', '"# Kabale, second visit",,,,']
with open("large.csv", "w") as file:
    file.writelines(f"{kinds[at % 2]}\n{row}\n" for at, row in enumerate(made_up.as_csv(rows).splitlines()))
remarked = subprocess.check_output(command, text=True, stderr=subprocess.STDOUT, timeout=120)
above, last = report.rstrip().rsplit("\n", 1)
assert remarked == f"{above}\n{last.replace('26326', '52652').replace('line 2', 'line 4')}\n", remarked

# The same survey in zones, of which one has the only district that differs. That isn't a zone's difference.
zoned = [[*names, "East" if names[2] < "Lake3" else "West", marks] for *names, marks in rows]
with open("large.csv", "w") as file:
    file.write(made_up.as_csv(zoned))
with_zones = subprocess.check_output([*command, "--zones", "zone"], text=True, timeout=120)
assert with_zones.startswith(report.split("Careful")[0]), with_zones
assert re.search(r"2 zones that were compared show no clear difference .* all 1,716 splits", with_zones), with_zones

# Every shuffle of identical wings is too close to call, and there are more than can be set aside.
rows = [["1", f"c{at}", f"D{at % 3}", made_up.WING[:4]] for at in range(15)]
with open("ties.csv", "w") as file:
    file.write(made_up.as_csv(rows))
report = subprocess.check_output([command[0], "ties.csv", "--shuffles", "2200000"], text=True, timeout=120)
assert report.count("0.0000  1.0000  no clear difference") == 3, report

# Four colonies have the same odd wing, so 1 shuffle in 21 ties at every junction. That's over a
# million ties at each.
odd = made_up.WING[:4]
odd[1] += 40
rows = [["1", f"c{at}", f"D{at // 5}", odd if at < 4 else made_up.WING[:4]] for at in range(10)]
with open("junctions.csv", "w") as file:
    file.write(made_up.as_csv(rows))
report = subprocess.check_output([command[0], "junctions.csv", "--shuffles", "25000000"], text=True, timeout=120)
verdict = re.search(r"D0 +D1 +0.1313  (\S+)  differ at junctions 1, 2\n", report)
assert verdict and abs(float(verdict[1]) - 1 / 21) < 0.0003, report
