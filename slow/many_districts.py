#!/usr/bin/env python3
"""Measures the false alarms of many small districts or zones, for rule 4 and the README.

usage: slow/many_districts.py PROGRAM
"""
import sys

sys.dont_write_bytecode = True
from measuring import measure, program_in_empty_folder  # This puts test/ on the path.
from made_up import TRIANGLE
from trials import scattered_site, scattered_zone

DISTRICTS, ZONES = ("districts", scattered_site), ("zones", scattered_zone)


def measure_uneven(level, loose, exact, studies, rates):
    """`loose` and `exact` are (how many, their size). `rates` are for four and ten times the scatter."""
    noun, make = level
    for times, rate in zip((4, 10), rates):
        title = f"  {noun}: {loose[0]} of size {loose[1]} at {times} times the scatter, and {exact[0]} of size {exact[1]}"
        sites = [make(loose[1], times)] * loose[0] + [make(exact[1])] * exact[0]
        measure(title, sites, studies, rate, shuffles=499, marks=TRIANGLE)


with program_in_empty_folder():
    print("With 3 junctions, at four and ten times the scatter. These are evened out")
    for loose, exact, studies in [(1, 3, 4000), (10, 10, 2000), (10, 50, 1000), (30, 30, 1000), (100, 100, 400)]:
        measure_uneven(DISTRICTS, (loose, 5), (exact, 5), studies, (0.06, 0.06))
    for loose, exact, studies in [(1, 3, 4000), (2, 8, 2000), (5, 5, 2000), (30, 30, 1000)]:
        measure_uneven(ZONES, (loose, 4), (exact, 4), studies, (0.06, 0.06))
    for exact in (7, 10, 40):
        measure_uneven(ZONES, (2, 4), (1, exact), 4000, (0.11, 0.15))

    print("These are just too few or too large for that")
    for loose, exact in [((1, 5), (3, 12)), ((1, 9), (3, 9)), ((1, 10), (5, 10)), ((3, 20), (21, 20)), ((2, 6), (1, 20))]:
        measure_uneven(DISTRICTS, loose, exact, 2000, (0.11, 0.15))
    for loose, exact in [((1, 4), (2, 4)), ((1, 4), (2, 5)), ((2, 4), (1, 6))]:
        measure_uneven(ZONES, loose, exact, 4000, (0.11, 0.15))
