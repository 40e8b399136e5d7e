Headcount from 2025-01-01 to 2026-12-31, under the chart of 2026-12-31

                                                                Transfer  Reorg              Transfer  Reorg           Transfer
Unit                                   Opening  Hires  Rehires        in     in  Departures       out    out  Closing    within  Conversions
Whole organization                           4      8        1         0      0           4         0      0        9         2            1
  Engineering [ENG]                          2      4        0         0      0           1         0      0        5         1            1
    Apps [APP]                               0      1        0         1      1           0         0      0        3         0            1
    Product [PROD] (split 2025-07-01)        1      2        0         0      0           1         0      2        0         0            0
    Web [WEB]                                0      1        0         0      1           0         1      0        1         0            0
  Operations [OPS]                           2      4        1         0      0           3         0      0        4         1            0
    Customer Care [HELP]                     1      4        1         0      0           3         1      0        2         0            0
    Quality [QA]                             1      0        0         1      0           0         0      0        2         0            0

Retention of those who started from 2025-01-01 to 2026-12-31, as of 2026-12-31

                                                   Left in  Still here  Still here   Still here  Still here
Unit                                   Started  first year  at 30 days  at 90 days  at 6 months   at 1 year
Whole organization                           9           4    7/8  88%    6/8  75%     5/7  71%    4/6  67%
  Engineering [ENG]                          4           1    4/4 100%    3/4  75%     2/3  67%    2/3  67%
    Apps [APP]                               1           0    1/1 100%    1/1 100%            -           -
    Product [PROD] (split 2025-07-01)        2           1    2/2 100%    1/2  50%     1/2  50%    1/2  50%
    Web [WEB]                                1           0    1/1 100%    1/1 100%     1/1 100%    1/1 100%
  Operations [OPS]                           5           3    3/4  75%    3/4  75%     3/4  75%    2/3  67%
    Customer Care [HELP]                     5           3    3/4  75%    3/4  75%     3/4  75%    2/3  67%

Starters count for the unit that hired them, and only at milestones they've had time to reach.
Planned ends and layoffs are left out of the milestones that they cut short.

Why people left from 2025-01-01 to 2026-12-31

Unit                                   Departures  Resigned  Dismissed  Unknown  Planned  Layoff
Whole organization                              4         1          1        1        0       1
  Engineering [ENG]                             1         1          0        0        0       0
    Product [PROD] (split 2025-07-01)           1         1          0        0        0       0
  Operations [OPS]                              3         0          1        1        0       1
    Customer Care [HELP]                        3         0          1        1        0       1

Why those who started from 2025-01-01 to 2026-12-31 left in their first year

Unit                                   Left  Resigned  Dismissed  Unknown  Planned  Layoff  Top reason
Whole organization                        4         1          1        1        0       1  Better pay (1)
  Engineering [ENG]                       1         1          0        0        0       0  Better pay (1)
    Product [PROD] (split 2025-07-01)     1         1          0        0        0       0  Better pay (1)
  Operations [OPS]                        3         0          1        1        0       1  Failed probation (1)
    Customer Care [HELP]                  3         0          1        1        0       1  Failed probation (1)
