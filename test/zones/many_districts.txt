64 wings from 32 colonies, with 19 junctions each.

District  Colonies  Wings  Distance between its colonies
H01              1      2                              -
H02              1      2                              -
H03              1      2                              -
H04              1      2                              -
H05              1      2                              -
H06              1      2                              -
H07              1      2                              -
H08              1      2                              -
H09              1      2                              -
H10              1      2                              -
H11              1      2                              -
H12              1      2                              -
H13              1      2                              -
H14              1      2                              -
H15              1      2                              -
H16              1      2                              -
L01              1      2                              -
L02              1      2                              -
L03              1      2                              -
L04              1      2                              -
L05              1      2                              -
L06              1      2                              -
L07              1      2                              -
L08              1      2                              -
L09              1      2                              -
L10              1      2                              -
L11              1      2                              -
L12              1      2                              -
L13              1      2                              -
L14              1      2                              -
L15              1      2                              -
L16              1      2                              -

No verdict for H01: it has 1 colony, and needs 5.
No verdict for H02: it has 1 colony, and needs 5.
No verdict for H03: it has 1 colony, and needs 5.
No verdict for H04: it has 1 colony, and needs 5.
No verdict for H05: it has 1 colony, and needs 5.
No verdict for H06: it has 1 colony, and needs 5.
No verdict for H07: it has 1 colony, and needs 5.
No verdict for H08: it has 1 colony, and needs 5.
No verdict for H09: it has 1 colony, and needs 5.
No verdict for H10: it has 1 colony, and needs 5.
No verdict for H11: it has 1 colony, and needs 5.
No verdict for H12: it has 1 colony, and needs 5.
No verdict for H13: it has 1 colony, and needs 5.
No verdict for H14: it has 1 colony, and needs 5.
No verdict for H15: it has 1 colony, and needs 5.
No verdict for H16: it has 1 colony, and needs 5.
No verdict for L01: it has 1 colony, and needs 5.
No verdict for L02: it has 1 colony, and needs 5.
No verdict for L03: it has 1 colony, and needs 5.
No verdict for L04: it has 1 colony, and needs 5.
No verdict for L05: it has 1 colony, and needs 5.
No verdict for L06: it has 1 colony, and needs 5.
No verdict for L07: it has 1 colony, and needs 5.
No verdict for L08: it has 1 colony, and needs 5.
No verdict for L09: it has 1 colony, and needs 5.
No verdict for L10: it has 1 colony, and needs 5.
No verdict for L11: it has 1 colony, and needs 5.
No verdict for L12: it has 1 colony, and needs 5.
No verdict for L13: it has 1 colony, and needs 5.
No verdict for L14: it has 1 colony, and needs 5.
No verdict for L15: it has 1 colony, and needs 5.
No verdict for L16: it has 1 colony, and needs 5.

No districts were compared. That takes two districts with 5 colonies each.

Zone   Districts  Colonies  Wings  Distance between its districts
Hills         16        16     32                          0.0142
Lake          16        16     32                          0.0148

The 2 zones that were compared differ by more than chance (p = 0.0001, 9,999 shuffles).

Zone   Against  Distance       p  Verdict
Hills  Lake       0.0100  0.0001  differ at junction 5

No marking mistakes were found.
