#!/usr/bin/env python3
"""Checks that the built program writes the same bytes on any number of cores."""
import os
import random
import subprocess
import sys

sys.dont_write_bytecode = True
import made_up


def outputs(cores, arguments):
    """Returns the report, and then each file that was written."""
    command = [os.environ["PROGRAM"], "in.csv", *arguments]
    found = [subprocess.check_output(command, env={**os.environ, "STET_CORES": str(cores)}, timeout=120)]
    for name in sorted(name for name in os.listdir() if name.startswith("out.")):
        with open(name, "rb") as file:
            found.append(file.read())
        os.remove(name)
    return found


def check(rows, arguments, *phrases):
    with open("in.csv", "w") as file:
        file.write(made_up.as_csv(rows))
    alone = outputs(1, arguments.split())
    for phrase in phrases:
        assert phrase in alone[0].decode(), (phrase, alone[0])
    for cores in (2, 3, 4, 16):
        assert outputs(cores, arguments.split()) == alone, (cores, arguments)


# This is read in several pieces, and has more wings and colonies than one core takes at a time.
# Some pairs differ, some are close, and some stop early.
survey = made_up.survey(6000, 12, 50, 2.0)
for options in ("", "--skip-flagged --seed 2"):
    check(survey, f"--picture out.svg {options}", "differ at", "1.0000  no clear", "Likely mistake")

check(made_up.survey(500, 3, 12, 4.0), "--distances out.csv", "differ at")

# With only three different wings, many shuffles tie, and are scored again in full precision.
rng = random.Random(1)
wings = [made_up.jittered(made_up.WING[:5], 10, rng) for _ in range(3)]
rows = [[str(wing), f"c{at}", f"D{at % 4}", wings[at % 7 % 3]] for at in range(24) for wing in range(5)]
check(rows, "--shuffles 20000", "20,000 shuffles")

# The two small zones have their splits tried, and the large one is shuffled, unless there are more
# shuffles than all three have splits.
rows = [
    row
    for at, count in enumerate([4, 4, 7])
    for row in made_up.zone(f"Z{at}", [f"D{at}-{n}" for n in range(count)], 3, 2, rng, shifts=[(at + 1, 9)])
]
check(rows, "--zones zone --shuffles 299 --picture out.svg", "299 shuffles", "differ at")
check(rows, "--zones zone --shuffles 450450", "all 450,450 splits", "differ at")
