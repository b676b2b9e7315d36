#!/usr/bin/env python3
"""Checks whole reports on the rows in balanced/, whose marking errors cancel out in each colony."""
import os
import subprocess

FOLDER = os.path.join(os.path.dirname(os.path.abspath(__file__)), "balanced")


def check(parts, expected, *options):
    with open("wings.csv", "w") as file:
        print("wing,colony,district", *(f"x{n},y{n}" for n in range(1, 20)), sep=",", file=file)
        for part in parts.split():
            with open(f"{FOLDER}/{part}.csv") as rows:
                file.write(rows.read())
    report = subprocess.check_output([os.environ["PROGRAM"], "wings.csv", *options], text=True)
    assert report == expected, f"{parts}:\n{report}"


# Hills is only marked less exactly.
check("hills lake", """\
80 wings from 40 colonies, with 19 junctions each.

District  Colonies  Wings  Distance between its colonies
Hills           20     40                         0.0051
Lake            20     40                         0.0040

The 2 districts that were compared show no clear difference (p = 1.0000, 9,999 shuffles).

District  Against  Distance       p  Verdict
Hills     Lake       0.0019  1.0000  no clear difference

No marking mistakes were found.
""")

# The same wings, moved, turned, enlarged and in another order.
check("rephotographed", """\
80 wings from 40 colonies, with 19 junctions each.

District  Colonies  Wings  Distance between its colonies
Hills           20     40                         0.0051
Lake            20     40                         0.0040

The 2 districts that were compared show no clear difference (p = 1.0000, 9,999 shuffles).

District  Against  Distance       p  Verdict
Hills     Lake       0.0019  1.0000  no clear difference

No marking mistakes were found.
""")

# A real shift is found, and no other junction is named with it.
check("shifted_hills lake", """\
80 wings from 40 colonies, with 19 junctions each.

District  Colonies  Wings  Distance between its colonies
Hills           20     40                         0.0051
Lake            20     40                         0.0040

The 2 districts that were compared differ by more than chance (p = 0.0001, 9,999 shuffles).

District  Against  Distance       p  Verdict
Hills     Lake       0.0055  0.0001  differ at junction 5

No marking mistakes were found.
""")

# Only Plain is different.
check("hills island lake plain", """\
128 wings from 64 colonies, with 19 junctions each.

District  Colonies  Wings  Distance between its colonies
Hills           20     40                         0.0051
Island           4      8                         0.0036
Lake            20     40                         0.0040
Plain           20     40                         0.0041

No verdict for Island: it has 4 colonies, and needs 5.

The 3 districts that were compared differ by more than chance (p = 0.0001, 9,999 shuffles).

District  Against  Distance       p  Verdict
Hills     Lake       0.0019  1.0000  no clear difference
Hills     Plain      0.0066  0.0003  differ at junction 13
Lake      Plain      0.0065  0.0003  differ at junction 13

No marking mistakes were found.
""")

# A colony with twelve wings counts once.
check("uneven_hills lake", """\
90 wings from 40 colonies, with 19 junctions each.

District  Colonies  Wings  Distance between its colonies
Hills           20     50                         0.0050
Lake            20     40                         0.0040

The 2 districts that were compared show no clear difference (p = 1.0000, 9,999 shuffles).

District  Against  Distance       p  Verdict
Hills     Lake       0.0020  1.0000  no clear difference

No marking mistakes were found.
""")

# A wing that's left out has no say.
check("hills lake mirrored", """\
80 wings from 40 colonies, with 19 junctions each.

District  Colonies  Wings  Distance between its colonies
Hills           20     40                         0.0051
Lake            20     40                         0.0040

The 2 districts that were compared show no clear difference (p = 1.0000, 9,999 shuffles).

District  Against  Distance       p  Verdict
Hills     Lake       0.0019  1.0000  no clear difference

Left out of everything above: 1 wing with a likely marking mistake.

Line  Wing  Colony  District  Likely mistake
  82  3     L1      Lake      a mirror image of most wings
""", "--skip-flagged")
