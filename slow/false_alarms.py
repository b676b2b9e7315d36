#!/usr/bin/env python3
"""Measures how often districts with the same bees are said to differ, for rule 4 and the README.

usage: slow/false_alarms.py PROGRAM
"""
import os
import sys
import tempfile

sys.dont_write_bytecode = True
sys.path.append(os.path.join(os.path.dirname(os.path.abspath(__file__)), "..", "test"))
from trials import count_differing, site


def measure(title, sites, studies, rate=0.05):
    """Fails if alarms are over `rate` by more than luck gives in 1 trial of 700."""
    whole, pairs, _ = count_differing(sites, studies, shuffles=1999)
    alarms = pairs if any("shifts" in own for own in sites) else whole
    print(f"{title:64}{alarms / studies:6.1%} of {studies:,}", flush=True)
    assert alarms <= studies * rate + 3 * (studies * rate * (1 - rate)) ** 0.5


os.environ["PROGRAM"] = os.path.abspath(sys.argv[1])
with tempfile.TemporaryDirectory() as folder:
    os.chdir(folder)
    print("Colonies x wings, with the first district marked four times less exactly")
    for colonies, wings in [(30, 10), (150, 10), (150, 1), (1000, 1)]:
        for count in (2, 3):
            sites = [site(colonies, wings, marking=10)] + [site(colonies, wings)] * (count - 1)
            measure(f"  {count} districts of {colonies} x {wings}", sites, 400)

    sloppy, exact = site(30, 1, marking=10), site(30, 1)
    measure("  10 districts of 30 x 1", [sloppy] + [exact] * 9, 2000)
    measure("  4 districts of 30 x 1, beside one that differs", [sloppy] + [exact] * 3 + [site(30, 1, shifts=[(2, 60)])], 2000)

    for times, rate in [(2, 0.06), (4, 0.085), (10, 0.13)]:
        print(f"Colonies, with the first district's scattering {times} times as much")
        for counts in ([5, 5], [5, 50], [5] * 4, [5] * 6, [5] + [30] * 3, [10, 50], [10] * 10):
            sites = [site(counts[0], 1, marking=2.5 * times, variation=2.5 * times)]
            measure(f"  {counts}", sites + [site(count, 1) for count in counts[1:]], 4000, rate)
