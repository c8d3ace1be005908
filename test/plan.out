7,000 mm of books on 10,500 mm of usable shelving.

Run         Begins on   After  Ends on     Books      Room  Years
Computing   A1           0 mm  A4       1,780 mm  1,317 mm    7.3
Philosophy  A4         271 mm  B1         870 mm    219 mm    7.3
Art         B1         548 mm  B3       1,500 mm    439 mm    7.3
Literature  C1           0 mm  C2       1,050 mm    416 mm    9.2
History     C2         423 mm  C5       1,800 mm  1,109 mm    9.2

Stretch  Moves     Start at  Finish at     Books  Cartloads
1        backward  C2        C5         1,077 mm  1
2        forward   C2        A1         3,917 mm  2 to 3
