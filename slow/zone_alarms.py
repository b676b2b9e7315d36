#!/usr/bin/env python3
"""Measures how often zones with the same bees are said to differ, for rule 4 and the README.

usage: slow/zone_alarms.py PROGRAM
"""
import sys

sys.dont_write_bytecode = True
from measuring import measure, program_in_empty_folder  # This puts test/ on the path.
from made_up import TRIANGLE, WING
from trials import scattered_zone, zone

with program_in_empty_folder():
    print("Districts x colonies x wings, with a pixel of local variation")
    for size, studies in [((4, 10, 1), 2000), ((4, 10, 10), 400), ((4, 200, 1), 400), ((5, 10, 1), 2000), ((12, 5, 1), 2000)]:
        for count in (2, 3):
            measure(f"  {count} zones of {size}", [zone(*size)] * count, studies)

    measure("  3 zones of 6, beside one that differs", [zone(6, 2, 1)] * 3 + [zone(6, 2, 1, shifts=[(2, 60)])], 2000)
    measure("  2 zones of 30, one marked four times less exactly", [zone(30, 2, 1, marking=10), zone(30, 2, 1)], 2000)

    print("Districts of one colony, against districts of 20, which makes them scatter three times as much")
    for counts in ([4, 4], [4, 8], [8, 4]):
        measure(f"  {counts}", [zone(counts[0], 1, 1), zone(counts[1], 20, 1)], 2000, 0.075)

    for marks, rates in [(WING, (0.06, 0.085, 0.12)), (TRIANGLE, (0.075, 0.11, 0.15))]:
        for times, rate in zip((2, 4, 10), rates):
            print(f"Districts, with {len(marks)} junctions and the first zone's scattering {times} times as much")
            for counts in ([4, 4], [4, 5], [4, 8], [4, 40], [4] * 3, [4] * 6, [6, 6], [10, 10], [10, 40], [10] * 10):
                zones = [scattered_zone(counts[0], times)]
                measure(f"  {counts}", zones + [zone(count, 1, 1) for count in counts[1:]], 4000, rate, marks=marks)
