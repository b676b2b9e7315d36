30 wings from 30 colonies, with 19 junctions each.

District   Colonies  Wings  Distance between its colonies
Gulu              2      2                         0.0135
Hoima             2      2                         0.0146
Kabale            2      2                         0.0174
Kalangala         2      2                         0.0139
Kibaale           2      2                         0.0150
Kisoro            2      2                         0.0165
Kitgum            2      2                         0.0187
Lira              2      2                         0.0143
Masaka            2      2                         0.0188
Masindi           2      2                         0.0148
Mukono            2      2                         0.0137
Rubanda           2      2                         0.0188
Rukiga            2      2                         0.0161
Soroti            2      2                         0.0169
Wakiso            2      2                         0.0152

No verdict for Gulu: it has 2 colonies, and needs 5.
No verdict for Hoima: it has 2 colonies, and needs 5.
No verdict for Kabale: it has 2 colonies, and needs 5.
No verdict for Kalangala: it has 2 colonies, and needs 5.
No verdict for Kibaale: it has 2 colonies, and needs 5.
No verdict for Kisoro: it has 2 colonies, and needs 5.
No verdict for Kitgum: it has 2 colonies, and needs 5.
No verdict for Lira: it has 2 colonies, and needs 5.
No verdict for Masaka: it has 2 colonies, and needs 5.
No verdict for Masindi: it has 2 colonies, and needs 5.
No verdict for Mukono: it has 2 colonies, and needs 5.
No verdict for Rubanda: it has 2 colonies, and needs 5.
No verdict for Rukiga: it has 2 colonies, and needs 5.
No verdict for Soroti: it has 2 colonies, and needs 5.
No verdict for Wakiso: it has 2 colonies, and needs 5.

No districts were compared. That takes two districts with 5 colonies each.

Zone    Districts  Colonies  Wings  Distance between its districts
Forest          3         6      6                          0.0128
Hills           4         8      8                          0.0131
Lake            4         8      8                          0.0130
Plains          4         8      8                          0.0108

No verdict for zone Forest: it has 3 districts, and needs 4.

The 3 zones that were compared differ by more than chance (p = 0.0002, all 34,650 splits).

Zone   Against  Distance       p  Verdict
Hills  Lake       0.0087  0.0858  can't tell: too few districts for so many pairs
Hills  Plains     0.0134  0.0858  can't tell: too few districts for so many pairs
Lake   Plains     0.0108  0.0858  can't tell: too few districts for so many pairs

No marking mistakes were found.
