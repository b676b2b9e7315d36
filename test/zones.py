#!/usr/bin/env python3
"""Checks whole reports with --zones. In zones/, each .txt is the report on the .csv of that name."""
import os
import subprocess
import xml.etree.ElementTree

FOLDER = os.path.join(os.path.dirname(os.path.abspath(__file__)), "zones")


def read(name):
    with open(f"{FOLDER}/{name}") as file:
        return file.read()


def run(markings, options):
    with open("wings.csv", "w") as file:
        file.write(markings)
    return subprocess.run([os.environ["PROGRAM"], "wings.csv", *options.split()], capture_output=True, text=True)


def check(name, options):
    header, *rows = read(f"{name}.csv").splitlines(keepends=True)
    done = run(header + "".join(rows), options)
    assert (done.returncode, done.stdout) == (0, read(f"{name}.txt")), f"{name}:\n{done.stdout}{done.stderr}"

    # The order of the rows only changes the lines of the mistakes.
    backward = run(header + "".join(reversed(rows)), options)
    assert backward.stdout.split("\nLine ")[0] == done.stdout.split("\nLine ")[0], name


def check_refused(markings, options, code, message):
    done = run(markings, options)
    assert (done.returncode, done.stdout) == (code, "") and message in done.stderr, done


# Zones differ, though no district has enough colonies for a verdict.
check("shifted", "--zones zone")
check("shifted", "--zones zone --seed 2")

# Two districts have most of the colonies and differ, but they only count once each.
check("lopsided", "--zones zone")

# There are just as many splits as shuffles.
check("uneven", "--zones habitat --shuffles 126")

# One zone has too few districts, and the others have too few for three pairs.
check("four_zones", "--zones zone --shuffles 99999")

# There are too many splits, so the districts are shuffled.
check("many_districts", "--zones zone")

# A district that loses all of its wings no longer counts.
check("mirrored", "--zones zone --skip-flagged")

astray = read("shifted.csv").replace("w1,Kisoro-2,Kisoro,Hills", "w1,Kisoro-2,Kisoro,Lake")
check_refused(astray, "--zones zone", 1, "line 8: district Kisoro is in Lake here, but in Hills on line 6")
astray = read("mirrored.csv").replace("w2,Wakiso-2,Wakiso,Lake", "w2,Wakiso-2,Wakiso,Hills")
check_refused(astray, "--zones zone --skip-flagged", 1, "line 33: district Wakiso is in Hills here")
check_refused(read("shifted.csv"), "--zones colony", 2, "--zones")

# The zones are all that --zones adds.
for name, options in [("lopsided", ""), ("mirrored", "--skip-flagged")]:
    plain = run(read(f"{name}.csv"), f"--distances plain.csv {options}").stdout
    zoned = run(read(f"{name}.csv"), f"--distances zoned.csv --zones zone {options}").stdout
    rest = [part for part in zoned.split("\n\n") if "zone" not in part.lower()]
    assert "\n\n".join(rest) == plain.replace("Nothing was", "No districts were"), name
    subprocess.check_call(["cmp", "plain.csv", "zoned.csv"])

# The README shows what the example prints.
report = run(read("../../examples/zones.csv"), "--zones zone --picture zones.svg").stdout
assert report[report.index("Zone ") : report.index("\nNo marking")] in read("../../README.md"), report
xml.etree.ElementTree.parse("zones.svg")
