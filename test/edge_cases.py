#!/usr/bin/env python3
"""Checks the reports and the refusals for the unusual files in edge_cases/."""
import os
import sys

sys.dont_write_bytecode = True
from program import check_refused, check_report, read, write

# Three small zones have 15 districts among them, so every split is tried again with even scatter.
check_report("edge_cases/evened_splits", "--zones zone --shuffles 450450")

# Pairs of 5 colonies each need more colonies, while the larger pairs need more shuffles.
check_report("edge_cases/same_averages", "--shuffles 99")

# This has bars, CR LF, names in mixed case, and a wing that was put aside.
check_report("edge_cases/bars", warnings=["line 5: this looks like a wing, but was left out as a remark"])

check_refused(read("edge_cases/ditto_marks.csv"), "line 3: a quote isn't closed on this line, and hides the rows below it")
check_refused(read("edge_cases/wing_twice.csv"), "line 9: wing W1 of colony Wakiso-1 is already on line 8")

# These are limits that the README gives.
check_refused(read("edge_cases/long_remark.csv"), "line 4: colony is empty")
plain = read("edge_cases/plain.csv")
check_refused(f"# March\n{plain}".replace("\n", "\r"), "line 1: there's no column named wing")

# No file changes when an output is refused.
numbered = read("edge_cases/numbered.csv")
os.mkdir("refused")
os.chdir("refused")
write("last.csv", numbered)
for options, message in [
    ("--distances last.csv", "--distances would overwrite a file of markings"),
    ("--picture ./wings.csv", "--picture would overwrite the markings"),
]:
    check_refused(plain, f"{message} (see --help)", options=options, code=2)
    assert {name: open(name).read() for name in os.listdir()} == {"wings.csv": plain, "last.csv": numbered}
