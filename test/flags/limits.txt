49 wings from 47 colonies, with 19 junctions each.

District  Colonies  Wings  Distance between its colonies
Far              3      3                         0.0165
Lake            36     36                         0.0192
Swapped          3      3                         0.0223
Three            3      3                         0.0208
Two              2      4                         0.0135

No verdict for Far: it has 3 colonies, and needs 5.
No verdict for Swapped: it has 3 colonies, and needs 5.
No verdict for Three: it has 3 colonies, and needs 5.
No verdict for Two: it has 2 colonies, and needs 5.

Nothing was compared. That takes two districts with 5 colonies each.

Careful: the results above include 10 wings with a likely marking mistake, which can hide
a difference or fake one. Mend the markings, or run again with --skip-flagged.

Line  Wing  Colony     District  Likely mistake
   2  w1    Far-1      Far       junction 5 is 30 times further off than usual
   3  w1    Far-2      Far       junction 5 is 30 times further off than usual
   4  w1    Far-3      Far       junction 5 is 30 times further off than usual
  41  w1    Swapped-1  Swapped   junctions 8 and 9 are swapped
  42  w1    Swapped-2  Swapped   junctions 8 and 9 are swapped
  43  w1    Swapped-3  Swapped   junctions 8 and 9 are swapped
  47  w1    Two-1      Two       junction 13 is 11 times further off than usual
  48  w2    Two-1      Two       junction 13 is 10 times further off than usual
  49  w1    Two-2      Two       junction 13 is 10 times further off than usual
  50  w2    Two-2      Two       junction 13 is 11 times further off than usual
