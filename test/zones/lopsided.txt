44 wings from 44 colonies, with 19 junctions each.

District   Colonies  Wings  Distance between its colonies
Kabale           16     16                         0.0141
Kalangala        16     16                         0.0132
Kisoro            2      2                         0.0150
Masaka            2      2                         0.0122
Mukono            2      2                         0.0136
Rubanda           2      2                         0.0138
Rukiga            2      2                         0.0137
Wakiso            2      2                         0.0154

No verdict for Kisoro: it has 2 colonies, and needs 5.
No verdict for Masaka: it has 2 colonies, and needs 5.
No verdict for Mukono: it has 2 colonies, and needs 5.
No verdict for Rubanda: it has 2 colonies, and needs 5.
No verdict for Rukiga: it has 2 colonies, and needs 5.
No verdict for Wakiso: it has 2 colonies, and needs 5.

The 2 districts that were compared differ by more than chance (p = 0.0001, 9,999 shuffles).

District  Against    Distance       p  Verdict
Kabale    Kalangala    0.0107  0.0001  differ at junctions 5, 17, 19

Zone   Districts  Colonies  Wings  Distance between its districts
Hills          4        22     22                          0.0091
Lake           4        22     22                          0.0083

The 2 zones that were compared show no clear difference (p = 1.0000, all 70 splits).

Zone   Against  Distance       p  Verdict
Hills  Lake       0.0005  1.0000  no clear difference

No marking mistakes were found.
