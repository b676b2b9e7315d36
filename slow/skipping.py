#!/usr/bin/env python3
"""Measures the false alarms that --skip-flagged causes, for rule 4 and the README.

usage: slow/skipping.py PROGRAM
"""
import sys

sys.dont_write_bytecode = True
from measuring import measure, program_in_empty_folder  # This puts test/ on the path.
from made_up import NEARLY_IN_LINE, WING
from trials import site


def compare(title, sites, studies, rate=0.05, marks=WING):
    """The first figure is only there to compare with, so it has no limit."""
    measure(title, sites, studies, rate=1, shuffles=499, marks=marks)
    measure("    with --skip-flagged", sites, studies, rate, shuffles=499, options=["--skip-flagged"], marks=marks)


with program_in_empty_folder():
    print("Two districts of the same bees, beside a third with eight times the colonies")
    for pixels in (32, 80):
        shifts = [(2, -pixels)]
        sites = [site(60, 4, shifts=shifts), site(60, 2, shifts=shifts), site(480, 4)]
        compare(f"  60 colonies of 4 and 2 wings, {pixels} pixels off", sites, 200)

    for times, rate in [(2, 0.06), (4, 0.15)]:
        print(f"The same with one wing per colony, and one of the two marked {times} times less exactly")
        for colonies, studies in [(10, 1000), (60, 400), (300, 100)]:
            for pixels in (0, 12, 30, 70):
                shifts = [(2, -pixels)]
                sites = [site(colonies, 1, shifts=shifts, marking=marking) for marking in (2.5, 2.5 * times)]
                compare(f"  {colonies} colonies, {pixels} pixels off", sites + [site(8 * colonies, 1)], studies, rate)

    print("Two districts with three junctions nearly in line, and one marked four times less exactly")
    for colonies in (30, 300, 1000):
        compare(f"  {colonies} colonies of 4 wings", [site(colonies, 4, marking=10), site(colonies, 4)], 400, marks=NEARLY_IN_LINE)
