Headcount from 2025-01-01 to 2026-12-31, under the chart of 2026-12-31

                                                                Transfer  Reorg              Transfer  Reorg           Transfer
Unit                                   Opening  Hires  Rehires        in     in  Departures       out    out  Closing    within  Conversions
Whole organization                           4      8        1         0      0           4         0      0        9         2            1
  Engineering [ENG]                          2      4        0         0      0           1         0      0        5         1            1
    Apps [APP]                               0      1        0         1      1           0         0      0        3         0            1
    Product [PROD] (split 2025-07-01)        1      2        0         0      0           1         0      2        0         0            0
    Web [WEB]                                0      1        0         0      1           0         1      0        1         0            0
  Operations [OPS]                           2      4        1         0      0           3         0      0        4         1            0
    Customer Care [HELP]                     1      4        1         0      0           3         1      0        2         0            0
    Quality [QA]                             1      0        0         1      0           0         0      0        2         0            0
Together [WEB, HELP]                         1      5        1         0      1           3         2      0        3         0            0

Retention of those who started from 2025-01-01 to 2026-12-31, as of 2026-12-31

                                                   Left in  Still here  Still here   Still here  Still here
Unit                                   Started  first year  at 30 days  at 90 days  at 6 months   at 1 year
Whole organization                           9           4    7/8  88%    6/8  75%     5/7  71%    4/7  57%
  Engineering [ENG]                          4           1    4/4 100%    3/4  75%     2/3  67%    2/3  67%
    Apps [APP]                               1           0    1/1 100%    1/1 100%            -           -
    Product [PROD] (split 2025-07-01)        2           1    2/2 100%    1/2  50%     1/2  50%    1/2  50%
    Web [WEB]                                1           0    1/1 100%    1/1 100%     1/1 100%    1/1 100%
  Operations [OPS]                           5           3    3/4  75%    3/4  75%     3/4  75%    2/4  50%
    Customer Care [HELP]                     5           3    3/4  75%    3/4  75%     3/4  75%    2/4  50%
Together [WEB, HELP]                         6           3    4/5  80%    4/5  80%     4/5  80%    3/5  60%

Starters count for the unit that hired them, and only at milestones they've had time to reach.
