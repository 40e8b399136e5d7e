Headcount from 2025-01-01 to 2026-12-31, under the chart of the time

                                                               Transfer  Reorg              Transfer  Reorg           Transfer
Unit                                  Opening  Hires  Rehires        in     in  Departures       out    out  Closing    within  Conversions
Whole organization                          4      8        1         0      0           4         0      0        9         2            1
  Engineering                               3      4        0         1      0           1         0      2        5         1            1
    Apps                                    0      1        0         1      1           0         0      0        3         0            1
    Product (until 2025-06-30)              1      2        0         0      0           1         0      2        0         0            0
    Quality (until 2026-02-28)              1      0        0         1      0           0         0      2        0         0            0
    Web                                     0      1        0         0      1           0         1      0        1         0            0
  Operations                                1      4        1         0      2           3         1      0        4         0            0
    Customer Care (was Help Desk)           0      3        1         0      2           3         1      0        2         0            0
    Field Service (until 2025-12-31)        1      1        0         0      0           0         0      2        0         0            0
    Quality                                 0      0        0         0      2           0         0      0        2         0            0
