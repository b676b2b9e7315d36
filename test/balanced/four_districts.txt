128 wings from 64 colonies, with 19 junctions each.

District  Colonies  Wings  Distance between its colonies
Hills           20     40                         0.0051
Island           4      8                         0.0036
Lake            20     40                         0.0040
Plain           20     40                         0.0041

No verdict for Island: it has 4 colonies, and needs 5.

The 3 districts that were compared differ by more than chance (p = 0.0001, 9,999 shuffles).

District  Against  Distance       p  Verdict
Hills     Lake       0.0019  1.0000  no clear difference
Hills     Plain      0.0066  0.0003  differ at junction 13
Lake      Plain      0.0065  0.0003  differ at junction 13

No marking mistakes were found.
