#!/usr/bin/env python3
"""Checks whole reports on the rows in balanced/, whose marking errors cancel out in each colony."""
import sys

sys.dont_write_bytecode = True
from program import check_report, read

HEADER = "wing,colony,district," + ",".join(f"x{n},y{n}" for n in range(1, 20)) + "\n"


def markings(*parts):
    return HEADER + "".join(read(f"balanced/{part}.csv") for part in parts)


# Hills is only marked less exactly.
check_report("balanced/alike", markings=markings("hills", "lake"))

# The same wings, moved, turned, enlarged and in another order.
check_report("balanced/alike", markings=markings("rephotographed"))

# A real shift is found, and no other junction is named with it.
check_report("balanced/shifted", markings=markings("shifted_hills", "lake"))

# Only Plain is different.
check_report("balanced/four_districts", markings=markings("hills", "island", "lake", "plain"))

# A colony with twelve wings counts once.
check_report("balanced/uneven", markings=markings("uneven_hills", "lake"))

# A wing that's left out has no say.
check_report("balanced/skipped", "--skip-flagged", markings("hills", "lake", "mirrored"))
