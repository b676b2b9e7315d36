#!/usr/bin/env python3
"""Checks that districts that are alike are said to differ in about 1 study of 20 at most."""
import sys

sys.dont_write_bytecode = True
from made_up import WING
from trials import check_differing, count_differing, site

STUDIES = 600
TRIAL = {"shuffles": 1999, "marks": WING[:6]}

# Luck gives 30 on average, and over 45 in about 1 trial of 300.
MOST_ALARMS = 45


def alike(count):
    return [site(7 + at % 3, 1 + at % 2) for at in range(count)]


# The lower limit shows that p isn't simply too high.
for count in (2, 10):
    check_differing(alike(count), STUDIES, 16, MOST_ALARMS, **TRIAL)

# Here the districts do differ as a whole, so only Holm's method protects the 28 pairs that don't.
counts = count_differing([site(12, 2, shifts=[(2, 60)])] + alike(8), STUDIES, **TRIAL)
assert counts.unlike_pair == STUDIES and counts.alike_pair <= MOST_ALARMS, counts
