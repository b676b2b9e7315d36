32 wings from 16 colonies, with 19 junctions each.

District   Colonies  Wings  Distance between its colonies
Kabale            2      4                         0.0138
Kalangala         2      4                         0.0120
Kisoro            2      4                         0.0139
Masaka            2      4                         0.0130
Mukono            2      4                         0.0142
Rubanda           2      4                         0.0113
Rukiga            2      4                         0.0131
Wakiso            2      4                         0.0127

No verdict for Kabale: it has 2 colonies, and needs 5.
No verdict for Kalangala: it has 2 colonies, and needs 5.
No verdict for Kisoro: it has 2 colonies, and needs 5.
No verdict for Masaka: it has 2 colonies, and needs 5.
No verdict for Mukono: it has 2 colonies, and needs 5.
No verdict for Rubanda: it has 2 colonies, and needs 5.
No verdict for Rukiga: it has 2 colonies, and needs 5.
No verdict for Wakiso: it has 2 colonies, and needs 5.

No districts were compared. That takes two districts with 5 colonies each.

Zone   Districts  Colonies  Wings  Distance between its districts
Hills          4         8     16                          0.0112
Lake           4         8     16                          0.0102

The 2 zones that were compared differ by more than chance (p = 0.0286, all 70 splits).

Zone   Against  Distance       p  Verdict
Hills  Lake       0.0152  0.0286  differ at junction 5

No marking mistakes were found.
