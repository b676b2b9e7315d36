10 wings from 5 colonies, with 6 junctions each.

District  Colonies  Wings  Distance between its colonies
Kabale           3      6                         0.0141
Wakiso           2      4                         0.0157

No verdict for Kabale: it has 3 colonies, and needs 5.
No verdict for Wakiso: it has 2 colonies, and needs 5.

Nothing was compared. That takes two districts with 5 colonies each.

Left out of everything above: 2 wings with a likely marking mistake.

Line  Wing  Colony    District  Likely mistake
  12  2     Wakiso-1  Wakiso    a mirror image of most wings
  16  2     Wakiso-2  Wakiso    the same markings as line 14
