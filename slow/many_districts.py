#!/usr/bin/env python3
"""Measures the false alarms of many small districts or zones, for rule 4 and the README.

usage: slow/many_districts.py PROGRAM
"""
import os
import sys
import tempfile

sys.dont_write_bytecode = True
sys.path.append(os.path.join(os.path.dirname(os.path.abspath(__file__)), "..", "test"))
from made_up import TRIANGLE
from trials import count_differing, site, zone


def district_of(colonies, times):
    return site(colonies, 1, marking=2.5 * times, variation=2.5 * times)


def zone_of(districts, times):
    return zone(districts, 1, 1, local=times, marking=2.5 * times, variation=2.5 * times)


def measure(make, loose, exact, studies, rates):
    """`loose` and `exact` are (how many, their size). Fails as false_alarms.py does."""
    print(f"  {make.__name__:12}{loose[0]:4} x {loose[1]:2} that scatter more, and {exact[0]:3} x {exact[1]:2}", end="")
    for times, rate in zip((4, 10), rates):
        sites = [make(loose[1], times)] * loose[0] + [make(exact[1], 1)] * exact[0]
        alarms, _, _ = count_differing(sites, studies, shuffles=499, marks=TRIANGLE)
        print(f"{alarms / studies:8.1%}", end="", flush=True)
        assert alarms <= studies * rate + 3 * (studies * rate * (1 - rate)) ** 0.5
    print(f" of {studies:,}")


os.environ["PROGRAM"] = os.path.abspath(sys.argv[1])
with tempfile.TemporaryDirectory() as folder:
    os.chdir(folder)
    print("With 3 junctions, at four and ten times the scatter. These are evened out")
    for loose, exact, studies in [(1, 3, 4000), (10, 10, 2000), (10, 50, 1000), (30, 30, 1000), (100, 100, 400)]:
        measure(district_of, (loose, 5), (exact, 5), studies, (0.06, 0.06))
    for loose, exact, studies in [(1, 3, 4000), (2, 8, 2000), (5, 5, 2000), (30, 30, 1000)]:
        measure(zone_of, (loose, 4), (exact, 4), studies, (0.06, 0.06))
    for exact in (7, 10, 40):
        measure(zone_of, (2, 4), (1, exact), 4000, (0.11, 0.15))

    print("These are just too few or too large for that")
    for loose, exact in [((1, 5), (3, 12)), ((1, 9), (3, 9)), ((1, 10), (5, 10)), ((3, 20), (21, 20)), ((2, 6), (1, 20))]:
        measure(district_of, loose, exact, 2000, (0.11, 0.15))
    for loose, exact in [((1, 4), (2, 4)), ((1, 4), (2, 5)), ((2, 4), (1, 6))]:
        measure(zone_of, loose, exact, 4000, (0.11, 0.15))
