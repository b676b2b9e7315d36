#!/usr/bin/env python3
"""Checks that many small districts or zones raise few false alarms, and that shifts are still found."""
import random
import sys

sys.dont_write_bytecode = True
from made_up import TRIANGLE
from trials import count_differing, site, zone


def districts(count, times=1, colonies=5, **options):
    return [site(colonies, 1, marking=2.5 * times, variation=2.5 * times, **options)] * count


def zones(count, times=1, **options):
    return [zone(4, 1, 1, local=times, marking=2.5 * times, variation=2.5 * times, **options)] * count


def check(sites, studies, least, most):
    whole, _ = count_differing(sites, studies, shuffles=199, marks=TRIANGLE)
    assert least <= whole / studies <= most, (whole, studies, sites)


for times, limit in [(4, 0.11), (10, 0.15)]:
    check(districts(10, times) + districts(10), 400, 0, limit)
    check(districts(30, times) + districts(30), 200, 0, limit)
    check(zones(5, times) + zones(5), 400, 0, limit)

# The limit holds for any number of them, of any size, however many scatter more.
rng = random.Random(1)
for count in (4, 5, 7, 12, 25, 60, 150):
    loose = rng.randint(1, count // 2)
    times = [10] * loose + [rng.choice([1, 1, 2]) for _ in range(count - loose)]
    check([districts(1, each, rng.choice([5, 5, 6, 9]))[0] for each in times], 200, 0, 0.15)
    check([zones(1, each)[0] for each in times], 200, 0, 0.15)

# With even scatter, the shuffles alone find these in 91%, 86% and 71% of studies.
check(districts(19) + districts(1, shifts=[(2, 16)]), 400, 0.83, 1)
check(districts(10) + districts(10, shifts=[(2, 6)]), 400, 0.77, 1)
check(zones(5) + zones(5, shifts=[(2, 8)]), 400, 0.61, 1)
