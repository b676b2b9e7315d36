8 wings from 4 colonies, with 6 junctions each.

District  Colonies  Wings  Distance between its colonies
Kabale           2      4                         0.0136
Wakiso           2      4                         0.0161

No verdict for Kabale: it has 2 colonies, and needs 5.
No verdict for Wakiso: it has 2 colonies, and needs 5.

Nothing was compared. That takes two districts with 5 colonies each.

No marking mistakes were found.
