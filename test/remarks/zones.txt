8 wings from 8 colonies, with 6 junctions each.

District  Colonies  Wings  Distance between its colonies
Jinja            1      1                              -
Kabale           1      1                              -
Kisoro           1      1                              -
Masaka           1      1                              -
Mukono           1      1                              -
Rubanda          1      1                              -
Rukiga           1      1                              -
Wakiso           1      1                              -

No verdict for Jinja: it has 1 colony, and needs 5.
No verdict for Kabale: it has 1 colony, and needs 5.
No verdict for Kisoro: it has 1 colony, and needs 5.
No verdict for Masaka: it has 1 colony, and needs 5.
No verdict for Mukono: it has 1 colony, and needs 5.
No verdict for Rubanda: it has 1 colony, and needs 5.
No verdict for Rukiga: it has 1 colony, and needs 5.
No verdict for Wakiso: it has 1 colony, and needs 5.

No districts were compared. That takes two districts with 5 colonies each.

Zone   Districts  Colonies  Wings  Distance between its districts
Hills          4         4      4                          0.0184
Lake           4         4      4                          0.0209

The 2 zones that were compared differ by more than chance (p = 0.0286, all 70 splits).

Zone   Against  Distance       p  Verdict
Hills  Lake       0.0219  0.0286  differ at junction 2

No marking mistakes were found.
