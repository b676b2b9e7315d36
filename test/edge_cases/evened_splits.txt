15 wings from 15 colonies, with 4 junctions each.

District  Colonies  Wings  Distance between its colonies
F1               1      1                              -
F2               1      1                              -
F3               1      1                              -
F4               1      1                              -
H1               1      1                              -
H2               1      1                              -
H3               1      1                              -
H4               1      1                              -
L1               1      1                              -
L2               1      1                              -
L3               1      1                              -
L4               1      1                              -
L5               1      1                              -
L6               1      1                              -
L7               1      1                              -

No verdict for F1: it has 1 colony, and needs 5.
No verdict for F2: it has 1 colony, and needs 5.
No verdict for F3: it has 1 colony, and needs 5.
No verdict for F4: it has 1 colony, and needs 5.
No verdict for H1: it has 1 colony, and needs 5.
No verdict for H2: it has 1 colony, and needs 5.
No verdict for H3: it has 1 colony, and needs 5.
No verdict for H4: it has 1 colony, and needs 5.
No verdict for L1: it has 1 colony, and needs 5.
No verdict for L2: it has 1 colony, and needs 5.
No verdict for L3: it has 1 colony, and needs 5.
No verdict for L4: it has 1 colony, and needs 5.
No verdict for L5: it has 1 colony, and needs 5.
No verdict for L6: it has 1 colony, and needs 5.
No verdict for L7: it has 1 colony, and needs 5.

No districts were compared. That takes two districts with 5 colonies each.

Zone    Districts  Colonies  Wings  Distance between its districts
Forest          4         4      4                          0.0158
Hills           4         4      4                          0.0194
Lake            7         7      7                          0.0069

The 3 zones that were compared show no clear difference (p = 0.0733, all 450,450 splits).

Zone    Against  Distance       p  Verdict
Forest  Hills      0.0140  0.0858  can't tell: too few districts for so many pairs
Forest  Lake       0.0098  0.0858  no clear difference
Hills   Lake       0.0077  0.3334  no clear difference

No marking mistakes were found.
