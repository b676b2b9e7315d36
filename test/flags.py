#!/usr/bin/env python3
"""Checks that good wings aren't flagged. In flags/, each .txt is the report on the .csv of that name."""
import sys

sys.dont_write_bytecode = True
from made_up import NEARLY_IN_LINE, WING
from program import check_report
from trials import count_differing, site


def count_skipping(sites, studies, marks=WING):
    return count_differing(sites, studies, 499, ["--skip-flagged"], marks)


# Hill's bees share a shift, and only the two real mistakes are left out.
check_report("flags/shared_shift", "--skip-flagged")

# A shift is let off in a district of three colonies, but not in one of two, or if it's too far or a swap.
check_report("flags/limits")

# Skipping hides no difference.
found = count_skipping([site(6, 2, shifts=[(2, 40)]), site(12, 2), site(12, 2)], 100).whole
assert found == 100, found

# Nor does it fake one. Luck gives 1 study in 20, and passes this limit in about 1 trial of 300.
alarms = count_skipping([site(60, 4, shifts=[(2, -32)]), site(60, 2, shifts=[(2, -32)]), site(480, 4)], 60).alike_pair
assert alarms <= 8, alarms

# With three junctions nearly in line, a good wing may have the middle one on either side.
check_report("flags/in_line", "--skip-flagged")
alarms = count_skipping([site(300, 4, marking=10), site(300, 4)], 200, NEARLY_IN_LINE).whole
assert alarms <= 19, alarms
