Headcount from 2025-01-01 to 2026-12-31, under the chart of the time

                                                                       Transfer  Reorg              Transfer  Reorg           Transfer
Unit                                          Opening  Hires  Rehires        in     in  Departures       out    out  Closing    within  Conversions
Whole organization                                  4      8        1         0      0           4         0      0        9         2            1
  Engineering [ENG]                                 3      4        0         1      0           1         0      2        5         1            1
    Apps [APP]                                      0      1        0         1      1           0         0      0        3         0            1
    Product [PROD] (until 2025-06-30)               1      2        0         0      0           1         0      2        0         0            0
    Quality [QA] (until 2026-02-28)                 1      0        0         1      0           0         0      2        0         0            0
    Web [WEB]                                       0      1        0         0      1           0         1      0        1         0            0
  Operations [OPS]                                  1      4        1         0      2           3         1      0        4         0            0
    Customer Care [HELP] (was Help Desk)            0      3        1         0      2           3         1      0        2         0            0
    Field Service [FIELD] (until 2025-12-31)        1      1        0         0      0           0         0      2        0         0            0
    Quality [QA]                                    0      0        0         0      2           0         0      0        2         0            0

Retention of those who started from 2025-01-01 to 2026-12-31, as of 2026-12-31

                                                          Left in  Still here  Still here   Still here  Still here
Unit                                          Started  first year  at 30 days  at 90 days  at 6 months   at 1 year
Whole organization                                  9           4    7/8  88%    6/8  75%     5/7  71%    4/7  57%
  Engineering [ENG]                                 4           1    4/4 100%    3/4  75%     2/3  67%    2/3  67%
    Apps [APP]                                      1           0    1/1 100%    1/1 100%            -           -
    Product [PROD] (until 2025-06-30)               2           1    2/2 100%    1/2  50%     1/2  50%    1/2  50%
    Web [WEB]                                       1           0    1/1 100%    1/1 100%     1/1 100%    1/1 100%
  Operations [OPS]                                  5           3    3/4  75%    3/4  75%     3/4  75%    2/4  50%
    Customer Care [HELP] (was Help Desk)            4           2    2/3  67%    2/3  67%     2/3  67%    2/3  67%
    Field Service [FIELD] (until 2025-12-31)        1           1    1/1 100%    1/1 100%     1/1 100%    0/1   0%

Starters count for the unit that hired them, and only at milestones they've had time to reach.
