#!/usr/bin/env python3
"""Checks that districts that are alike are said to differ in about 1 study of 20 at most."""
import os
import random
import subprocess
import sys
from concurrent.futures import ThreadPoolExecutor

sys.dont_write_bytecode = True
import made_up

STUDIES = 600

# Luck gives 30 on average, and over 45 in about 1 trial of 300.
MOST_ALARMS = 45


def report_on(number, rows):
    with open(f"{number}.csv", "w") as file:
        file.write(made_up.as_csv([[*names, marks[:6]] for *names, marks in rows]))
    command = [os.environ["PROGRAM"], f"{number}.csv", "--shuffles", "1999"]
    return subprocess.check_output(command, text=True, env={**os.environ, "STET_CORES": "1"})


def reports_on(make_study):
    with ThreadPoolExecutor(4) as pool:
        return list(pool.map(report_on, range(STUDIES), [make_study() for _ in range(STUDIES)]))


def differing(report):
    return [line.split()[:2] for line in report.splitlines() if "  differ" in line]


def alike(count, rng):
    return [row for at in range(count) for row in made_up.district(f"Lake{at}", 7 + at % 3, 1 + at % 2, rng)]


rng = random.Random(1)

# The lower limit shows that p isn't simply too high.
for count in (2, 10):
    reports = reports_on(lambda: alike(count, rng))
    alarms = sum("differ by more than chance" in report for report in reports)
    assert 16 <= alarms <= MOST_ALARMS, (count, alarms)
    assert sum(bool(differing(report)) for report in reports) <= alarms

# Here the districts do differ as a whole, so only Holm's method protects the 28 pairs that don't.
alarms = 0
for report in reports_on(lambda: made_up.district("Hills", 12, 2, rng, [(2, 60)]) + alike(8, rng)):
    pairs = differing(report)
    assert any(first == "Hills" for first, _ in pairs)
    alarms += any(first != "Hills" for first, _ in pairs)
assert alarms <= MOST_ALARMS, alarms
