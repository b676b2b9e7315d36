80 wings from 40 colonies, with 19 junctions each.

District  Colonies  Wings  Distance between its colonies
Hills           20     40                         0.0051
Lake            20     40                         0.0040

The 2 districts that were compared differ by more than chance (p = 0.0001, 9,999 shuffles).

District  Against  Distance       p  Verdict
Hills     Lake       0.0055  0.0001  differ at junction 5

No marking mistakes were found.
