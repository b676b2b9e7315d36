#!/usr/bin/env python3
"""Checks that zones whose districts differ only locally seldom differ, and that shifts are found."""
import sys

sys.dont_write_bytecode = True
from trials import check_differing, zone

# With the zones typed in as districts, 87% of such studies differed. Luck gives 2 splits in 70 here,
# and 1 study in 20 below. It passes each upper limit in about 1 trial of 300.
check_differing([zone(4, 10, 2)] * 2, 400, 3, 21, shuffles=499)
check_differing([zone(8, 2, 1, local=3), zone(6, 6, 1, local=3), zone(7, 1, 4, local=3)], 400, 8, 33, shuffles=499)

# This shift is found in nearly every study.
check_differing([zone(4, 10, 2, shifts=[(2, 12), (13, 12j)]), zone(4, 10, 2)], 100, 95, 100, shuffles=499)
