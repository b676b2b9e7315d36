#!/usr/bin/env python3
"""Checks that many small districts or zones raise few false alarms, and that shifts are still found."""
import sys

sys.dont_write_bytecode = True
import made_up
from trials import count_differing, site, zone

# False alarms are commonest with 3 junctions.
made_up.WING = made_up.WING[2:5]


def districts(count, times=1, colonies=5, **options):
    return [site(colonies, 1, marking=2.5 * times, variation=2.5 * times, **options)] * count


def zones(count, times=1, **options):
    return [zone(4, 1, 1, local=times, marking=2.5 * times, variation=2.5 * times, **options)] * count


def check(sites, studies, least, most):
    whole, _ = count_differing(sites, studies, shuffles=199)
    assert least <= whole / studies <= most, (whole, studies, sites)


for times, limit in [(4, 0.11), (10, 0.15)]:
    check(districts(10, times) + districts(10), 400, 0, limit)
    check(districts(30, times) + districts(30), 200, 0, limit)
    check(zones(5, times) + zones(5), 400, 0, limit)
