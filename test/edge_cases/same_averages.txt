27 wings from 27 colonies, with 4 junctions each.

District  Colonies  Wings  Distance between its colonies
Gulu             5      5                         0.0085
Hoima            5      5                         0.0117
Jinja            5      5                         0.0104
Kabale           6      6                         0.0121
Lira             6      6                         0.0092

The 5 districts that were compared show no clear difference (p = 1.0000, 99 shuffles).

District  Against  Distance       p  Verdict
Gulu      Hoima      0.0000  1.0000  can't tell: too few colonies for so many pairs
Gulu      Jinja      0.0000  1.0000  can't tell: too few colonies for so many pairs
Gulu      Kabale     0.0000  1.0000  can't tell: too few --shuffles for so many pairs
Gulu      Lira       0.0000  1.0000  can't tell: too few --shuffles for so many pairs
Hoima     Jinja      0.0000  1.0000  can't tell: too few colonies for so many pairs
Hoima     Kabale     0.0000  1.0000  can't tell: too few --shuffles for so many pairs
Hoima     Lira       0.0000  1.0000  can't tell: too few --shuffles for so many pairs
Jinja     Kabale     0.0000  1.0000  can't tell: too few --shuffles for so many pairs
Jinja     Lira       0.0000  1.0000  can't tell: too few --shuffles for so many pairs
Kabale    Lira       0.0000  1.0000  can't tell: too few --shuffles for so many pairs

No marking mistakes were found.
