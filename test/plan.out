7,000 mm of books on 10,800 mm of usable shelving.

Run         Begins on   After  Ends on     Books      Room  Years
Computing   A1           0 mm  A4       1,780 mm  1,434 mm    7.9
Philosophy  A4         284 mm  B1         870 mm    239 mm    7.9
Art         B1         567 mm  B3       1,500 mm    477 mm    7.9
Literature  C1           0 mm  C2       1,050 mm    450 mm   10.0
History     C2         420 mm  C5       1,800 mm  1,200 mm   10.0

Stretch  Moves     Start at  Finish at     Books  Cartloads
1        backward  C2        C5         1,080 mm  1
2        forward   C2        A1         3,938 mm  2 to 3
