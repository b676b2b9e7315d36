#!/usr/bin/env python3
"""Measures how often districts with the same bees are said to differ, for rule 4 and the README.

usage: slow/false_alarms.py PROGRAM
"""
import sys

sys.dont_write_bytecode = True
from measuring import measure, program_in_empty_folder  # This puts test/ on the path.
from trials import scattered_site, site

with program_in_empty_folder():
    print("Colonies x wings, with the first district marked four times less exactly")
    for colonies, wings in [(30, 10), (150, 10), (150, 1), (1000, 1)]:
        for count in (2, 3):
            sites = [site(colonies, wings, marking=10)] + [site(colonies, wings)] * (count - 1)
            measure(f"  {count} districts of {colonies} x {wings}", sites, 400)

    sloppy, exact = site(30, 1, marking=10), site(30, 1)
    measure("  10 districts of 30 x 1", [sloppy] + [exact] * 9, 2000)
    measure("  4 districts of 30 x 1, beside one that differs", [sloppy] + [exact] * 3 + [site(30, 1, shifts=[(2, 60)])], 2000)

    for times, rate in [(2, 0.06), (4, 0.085), (10, 0.13)]:
        print(f"Colonies, with the first district's scattering {times} times as much")
        for counts in ([5, 5], [5, 50], [5] * 4, [5] * 6, [5] + [30] * 3, [10, 50], [10] * 10):
            sites = [scattered_site(counts[0], times)]
            measure(f"  {counts}", sites + [site(count, 1) for count in counts[1:]], 4000, rate)
