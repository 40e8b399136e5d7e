Headcount from 2025-01-01 to 2026-12-31, under the chart of 2026-12-31

                                                         Transfer  Reorg              Transfer  Reorg           Transfer
Unit                            Opening  Hires  Rehires        in     in  Departures       out    out  Closing    within  Conversions
Whole organization                    4      8        1         0      0           4         0      0        9         2            1
  Engineering                         2      4        0         0      0           1         0      0        5         1            1
    Apps                              0      1        0         1      1           0         0      0        3         0            1
    Product (split 2025-07-01)        1      2        0         0      0           1         0      2        0         0            0
    Web                               0      1        0         0      1           0         1      0        1         0            0
  Operations                          2      4        1         0      0           3         0      0        4         1            0
    Customer Care                     1      4        1         0      0           3         1      0        2         0            0
    Quality                           1      0        0         1      0           0         0      0        2         0            0
