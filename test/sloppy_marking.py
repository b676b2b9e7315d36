#!/usr/bin/env python3
"""Checks that marking four times less exactly raises no more false alarms, and that shifts are found."""
import sys

sys.dont_write_bytecode = True
from trials import check_differing, site

# Luck gives 1 study in 20, and passes each upper limit in about 1 trial of 300.
check_differing([site(1000, 1, marking=10), site(1000, 1)], 100, 0, 12, shuffles=999)
check_differing([site(30, 1, marking=10)] + [site(30, 1)] * 5, 400, 8, 33, shuffles=999)

# This shift is found in 195 of 200 studies on average.
check_differing([site(10, 10, shifts=[(2, 6), (13, 6j)]), site(10, 10)], 200, 188, 200, shuffles=999)
