#!/usr/bin/env python3
"""Checks files that have remarks. In remarks/, each .txt is the report on the .csv of that name."""
import os
import subprocess

FOLDER = os.path.join(os.path.dirname(os.path.abspath(__file__)), "remarks")


def run(path, *options):
    done = subprocess.run([os.environ["PROGRAM"], path, *options], capture_output=True, text=True)
    return done.returncode, done.stdout, done.stderr


def check(name, *options):
    done = run(f"{FOLDER}/{name}.csv", *options)
    with open(f"{FOLDER}/{name}.txt") as report:
        assert done == (0, report.read(), ""), (name, done)


def check_refused(name, *messages):
    done = run(f"{FOLDER}/{name}.csv")
    assert done == (1, "", "".join(f"beewings: {message}\n" for message in messages)), (name, done)


check("zones", "--zones", "zone")
check("flagged", "--skip-flagged")
check("spreadsheet")
check("semicolons")
check("hives")
check_refused("clash", "line 10: colony Kabale-2 is in Wakiso here, but in Kabale on line 6")
check_refused("no_wings", "line 2: there are no wings below the header")
check_refused("only_remarks", "line 1: there's no column named wing")
check_refused(
    "numbered_wings",
    "line 1: there are no wings below the header",
    *(f"line {line}: this looks like a wing, but was left out as a remark" for line in range(3, 11)),
)
check_refused(
    "numbered_header",
    "line 3: there's no column named wing",
    "line 2: this looks like the header, but was left out as a remark",
)
