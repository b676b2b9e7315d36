#!/usr/bin/env python3
"""Checks that marking four times less exactly raises no more false alarms, and that shifts are found."""
import sys

sys.dont_write_bytecode = True
from trials import count_differing, site


def check(sites, studies, least, most):
    whole, _ = count_differing(sites, studies, shuffles=999)
    assert least <= whole <= most, (whole, sites)


# Luck gives 1 study in 20, and passes each upper limit in about 1 trial of 300.
check([site(1000, 1, marking=10), site(1000, 1)], 100, 0, 12)
check([site(30, 1, marking=10)] + [site(30, 1)] * 5, 400, 8, 33)

# This shift is found in 195 of 200 studies on average.
check([site(10, 10, shifts=[(2, 6), (13, 6j)]), site(10, 10)], 200, 188, 200)
