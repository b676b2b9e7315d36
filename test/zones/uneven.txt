35 wings from 19 colonies, with 19 junctions each.

District   Colonies  Wings  Distance between its colonies
Jinja             3      6                         0.0122
Kabale            2      2                         0.0143
Kalangala         2      5                         0.0127
Kisoro            3      6                         0.0120
Masaka            1      1                              -
Mukono            4      9                         0.0127
Rubanda           1      1                              -
Rukiga            1      1                              -
Wakiso            2      4                         0.0157

No verdict for Jinja: it has 3 colonies, and needs 5.
No verdict for Kabale: it has 2 colonies, and needs 5.
No verdict for Kalangala: it has 2 colonies, and needs 5.
No verdict for Kisoro: it has 3 colonies, and needs 5.
No verdict for Masaka: it has 1 colony, and needs 5.
No verdict for Mukono: it has 4 colonies, and needs 5.
No verdict for Rubanda: it has 1 colony, and needs 5.
No verdict for Rukiga: it has 1 colony, and needs 5.
No verdict for Wakiso: it has 2 colonies, and needs 5.

No districts were compared. That takes two districts with 5 colonies each.

Zone   Districts  Colonies  Wings  Distance between its districts
Hills          4         7     10                          0.0138
Lake           5        12     25                          0.0116

The 2 zones that were compared differ by more than chance (p = 0.0080, all 126 splits).

Zone   Against  Distance       p  Verdict
Hills  Lake       0.0146  0.0080  differ at junctions 2, 13

No marking mistakes were found.
