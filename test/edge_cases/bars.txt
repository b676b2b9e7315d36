9 wings from 5 colonies, with 5 junctions each.

District  Colonies  Wings  Distance between its colonies
Kabale           3      5                         0.0163
Wakiso           2      4                         0.0152

No verdict for Kabale: it has 3 colonies, and needs 5.
No verdict for Wakiso: it has 2 colonies, and needs 5.

Nothing was compared. That takes two districts with 5 colonies each.

No marking mistakes were found.
