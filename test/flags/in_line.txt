40 wings from 8 colonies, with 3 junctions each.

District  Colonies  Wings  Distance between its colonies
Hill             4     20                         0.0222
Lake             4     20                         0.0256

No verdict for Hill: it has 4 colonies, and needs 5.
No verdict for Lake: it has 4 colonies, and needs 5.

Nothing was compared. That takes two districts with 5 colonies each.

No marking mistakes were found.
