28 wings from 14 colonies, with 19 junctions each.

District   Colonies  Wings  Distance between its colonies
Kabale            2      4                         0.0138
Kalangala         2      4                         0.0120
Kisoro            2      4                         0.0139
Masaka            2      4                         0.0130
Mukono            2      4                         0.0142
Rubanda           2      4                         0.0113
Rukiga            2      4                         0.0131
Wakiso            0      0                              -

No verdict for Kabale: it has 2 colonies, and needs 5.
No verdict for Kalangala: it has 2 colonies, and needs 5.
No verdict for Kisoro: it has 2 colonies, and needs 5.
No verdict for Masaka: it has 2 colonies, and needs 5.
No verdict for Mukono: it has 2 colonies, and needs 5.
No verdict for Rubanda: it has 2 colonies, and needs 5.
No verdict for Rukiga: it has 2 colonies, and needs 5.
No verdict for Wakiso: it has 0 colonies, and needs 5.

No districts were compared. That takes two districts with 5 colonies each.

Zone   Districts  Colonies  Wings  Distance between its districts
Hills          4         8     16                          0.0112
Lake           3         6     12                          0.0105

No verdict for zone Lake: it has 3 districts, and needs 4.

No zones were compared. That takes two zones with 4 districts each.

Left out of everything above: 4 wings with a likely marking mistake.

Line  Wing  Colony    District  Likely mistake
  30  w1    Wakiso-1  Wakiso    a mirror image of most wings
  31  w2    Wakiso-1  Wakiso    a mirror image of most wings
  32  w1    Wakiso-2  Wakiso    a mirror image of most wings
  33  w2    Wakiso-2  Wakiso    a mirror image of most wings
