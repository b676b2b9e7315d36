80 wings from 40 colonies, with 19 junctions each.

District  Colonies  Wings  Distance between its colonies
Hills           20     40                         0.0051
Lake            20     40                         0.0040

The 2 districts that were compared show no clear difference (p = 1.0000, 9,999 shuffles).

District  Against  Distance       p  Verdict
Hills     Lake       0.0019  1.0000  no clear difference

No marking mistakes were found.
