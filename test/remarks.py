#!/usr/bin/env python3
"""Checks files that have remarks. In remarks/, each .txt is the report on the .csv of that name."""
import sys

sys.dont_write_bytecode = True
from program import check_refused, check_report, read

check_report("remarks/zones", "--zones zone")
check_report("remarks/flagged", "--skip-flagged")
check_report("remarks/spreadsheet")
check_report("remarks/semicolons")
check_report("remarks/hives")
check_refused(read("remarks/clash.csv"), "line 10: colony Kabale-2 is in Wakiso here, but in Kabale on line 6")
check_refused(read("remarks/no_wings.csv"), "line 2: there are no wings below the header")
check_refused(read("remarks/only_remarks.csv"), "line 1: there's no column named wing")
check_refused(
    read("remarks/numbered_wings.csv"),
    "line 1: there are no wings below the header",
    *(f"line {line}: this looks like a wing, but was left out as a remark" for line in range(3, 11)),
)
check_refused(
    read("remarks/numbered_header.csv"),
    "line 3: there's no column named wing",
    "line 2: this looks like the header, but was left out as a remark",
)
