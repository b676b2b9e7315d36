#!/usr/bin/env python3
"""Checks whole reports with --zones. In zones/, each .txt is the report on the .csv of that name."""
import subprocess
import sys

sys.dont_write_bytecode = True
from program import check_refused, check_report, read, run


def check_both_orders(name, options):
    check_report(name, options)

    # The order of the rows only changes the lines of the mistakes.
    header, *rows = read(f"{name}.csv").splitlines(keepends=True)
    backward = run(header + "".join(reversed(rows)), options)
    assert backward.stdout.split("\nLine ")[0] == read(f"{name}.txt").split("\nLine ")[0], name


# Zones differ, though no district has enough colonies for a verdict.
check_both_orders("zones/shifted", "--zones zone")
check_both_orders("zones/shifted", "--zones zone --seed 2")

# Two districts have most of the colonies and differ, but they only count once each.
check_both_orders("zones/lopsided", "--zones zone")

# There are just as many splits as shuffles.
check_both_orders("zones/uneven", "--zones habitat --shuffles 126")

# One zone has too few districts, and the others have too few for three pairs.
check_both_orders("zones/four_zones", "--zones zone --shuffles 99999")

# There are too many splits, so the districts are shuffled.
check_both_orders("zones/many_districts", "--zones zone")

# A district that loses all of its wings no longer counts.
check_both_orders("zones/mirrored", "--zones zone --skip-flagged")

astray = read("zones/shifted.csv").replace("w1,Kisoro-2,Kisoro,Hills", "w1,Kisoro-2,Kisoro,Lake")
check_refused(astray, "line 8: district Kisoro is in Lake here, but in Hills on line 6", options="--zones zone")
astray = read("zones/mirrored.csv").replace("w2,Wakiso-2,Wakiso,Lake", "w2,Wakiso-2,Wakiso,Hills")
message = "line 33: district Wakiso is in Hills here, but in Lake on line 30"
check_refused(astray, message, options="--zones zone --skip-flagged")
message = "--zones: can't be wing, colony, district or a coordinate (see --help)"
check_refused(read("zones/shifted.csv"), message, options="--zones colony", code=2)

# The zones are all that --zones adds.
for name, options in [("lopsided", ""), ("mirrored", "--skip-flagged")]:
    plain = run(read(f"zones/{name}.csv"), f"--distances plain.csv {options}").stdout
    zoned = run(read(f"zones/{name}.csv"), f"--distances zoned.csv --zones zone {options}").stdout
    rest = [part for part in zoned.split("\n\n") if "zone" not in part.lower()]
    assert "\n\n".join(rest) == plain.replace("Nothing was", "No districts were"), name
    subprocess.check_call(["cmp", "plain.csv", "zoned.csv"])
