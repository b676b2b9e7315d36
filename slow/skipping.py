#!/usr/bin/env python3
"""Measures the false alarms that --skip-flagged causes, for rule 4 and the README.

usage: slow/skipping.py PROGRAM
"""
import os
import sys
import tempfile

sys.dont_write_bytecode = True
sys.path.append(os.path.join(os.path.dirname(os.path.abspath(__file__)), "..", "test"))
from made_up import NEARLY_IN_LINE, WING
from trials import count_differing, site


def measure(title, sites, studies, rate=0.05, marks=WING):
    """Fails if alarms are over `rate` by more than luck gives in 1 trial of 700."""
    plain, alarms = (count_differing(sites, studies, 499, options, marks)[1] for options in ([], ["--skip-flagged"]))
    print(f"{title:48}{plain / studies:6.1%}, skipping {alarms / studies:6.1%} of {studies:,}", flush=True)
    assert alarms <= studies * rate + 3 * (studies * rate * (1 - rate)) ** 0.5


os.environ["PROGRAM"] = os.path.abspath(sys.argv[1])
with tempfile.TemporaryDirectory() as folder:
    os.chdir(folder)
    print("Two districts of the same bees, beside a third with eight times the colonies")
    for pixels in (32, 80):
        shifts = [(2, -pixels)]
        sites = [site(60, 4, shifts=shifts), site(60, 2, shifts=shifts), site(480, 4)]
        measure(f"  60 colonies of 4 and 2 wings, {pixels} pixels off", sites, 200)

    for times, rate in [(2, 0.06), (4, 0.15)]:
        print(f"The same with one wing per colony, and one of the two marked {times} times less exactly")
        for colonies, studies in [(10, 1000), (60, 400), (300, 100)]:
            for pixels in (0, 12, 30, 70):
                shifts = [(2, -pixels)]
                sites = [site(colonies, 1, shifts=shifts, marking=marking) for marking in (2.5, 2.5 * times)]
                measure(f"  {colonies} colonies, {pixels} pixels off", sites + [site(8 * colonies, 1)], studies, rate)

    print("Two districts with three junctions nearly in line, and one marked four times less exactly")
    for colonies in (30, 300, 1000):
        measure(f"  {colonies} colonies of 4 wings", [site(colonies, 4, marking=10), site(colonies, 4)], 400, marks=NEARLY_IN_LINE)
