70 wings from 36 colonies, with 19 junctions each.

District  Colonies  Wings  Distance between its colonies
Hill             8     15                         0.0172
Lake            28     55                         0.0168

The 2 districts that were compared differ by more than chance (p = 0.0001, 9,999 shuffles).

District  Against  Distance       p  Verdict
Hill      Lake       0.0307  0.0001  differ at junction 2

Left out of everything above: 2 wings with a likely marking mistake.

Line  Wing  Colony  District  Likely mistake
   7  w2    Hill-3  Hill      a mirror image of most wings
  32  w1    Lake-8  Lake      junction 5 is 27 times further off than usual
