#!/usr/bin/env python3
"""Checks that many small districts or zones raise few false alarms, and that shifts are still found."""
import random
import sys

sys.dont_write_bytecode = True
from made_up import TRIANGLE
from trials import check_differing, scattered_site, scattered_zone

TRIAL = {"shuffles": 199, "marks": TRIANGLE}


def districts(count, times=1, **options):
    return [scattered_site(5, times, **options)] * count


def zones(count, times=1, **options):
    return [scattered_zone(4, times, **options)] * count


for times, most_of_100 in [(4, 11), (10, 15)]:
    check_differing(districts(10, times) + districts(10), 400, 0, 4 * most_of_100, **TRIAL)
    check_differing(districts(30, times) + districts(30), 200, 0, 2 * most_of_100, **TRIAL)
    check_differing(zones(5, times) + zones(5), 400, 0, 4 * most_of_100, **TRIAL)

# The limit of 15% holds for any number of them, of any size, however many scatter more.
rng = random.Random(1)
for count in (4, 5, 7, 12, 25, 60, 150):
    loose = rng.randint(1, count // 2)
    times = [10] * loose + [rng.choice([1, 1, 2]) for _ in range(count - loose)]
    check_differing([scattered_site(rng.choice([5, 5, 6, 9]), each) for each in times], 200, 0, 30, **TRIAL)
    check_differing([scattered_zone(4, each) for each in times], 200, 0, 30, **TRIAL)

# With even scatter, the shuffles alone find these in 91%, 86% and 71% of studies. Evening out has to
# leave 83%, 77% and 61%.
check_differing(districts(19) + districts(1, shifts=[(2, 16)]), 400, 332, 400, **TRIAL)
check_differing(districts(10) + districts(10, shifts=[(2, 6)]), 400, 308, 400, **TRIAL)
check_differing(zones(5) + zones(5, shifts=[(2, 8)]), 400, 244, 400, **TRIAL)
