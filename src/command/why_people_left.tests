// The report under --reasons: its two more tables, and the milestones that were cut short.
import server/scenarios
import /src/main { Files, prints }
import /src/samples { jobs_header_with_reason, sample_reasons, three_teams, two_teams }

test "two more tables say why people left" with scenarios {
  rows = """
    ada,WEB,staff,2021-01-04,2025-05-30,Manager
    ben,WEB,intern,2025-06-02,2025-08-22,Term ended
    cleo,WEB,intern,2025-06-02,2025-08-22,term ended
    dev,WEB,staff,2025-02-03,,
    eli,HELP,staff,2025-03-03,2025-03-21,Failed probation
    fay,HELP,staff,2025-03-03,2025-10-31,BETTER PAY
    gus,HELP,staff,2025-04-07,,
    gus,WEB,staff,2025-06-02,2025-08-29,Better pay
    hana,FIELD,staff,2025-01-06,2025-09-30,Role cut
    ivo,FIELD,staff,2025-01-06,2025-02-28,
    """
  expected = """
    Headcount from 2025-01-01 to 2026-12-31, under the chart of 2026-12-31

                                                        Transfer  Reorg              Transfer  Reorg           Transfer
    Unit                       Opening  Hires  Rehires        in     in  Departures       out    out  Closing    within  Conversions
    Whole organization               1      8        0         0      0           8         0      0        1         1            0
      Engineering [ENG]              1      3        0         1      0           4         0      0        1         0            0
        Web [WEB]                    1      3        0         1      0           4         0      0        1         0            0
      Operations [OPS]               0      5        0         0      0           4         1      0        0         0            0
        Field Service [FIELD]        0      2        0         0      0           2         0      0        0         0            0
        Help Desk [HELP]             0      3        0         0      0           2         1      0        0         0            0

    Retention of those who started from 2025-01-01 to 2026-12-31, as of 2026-12-31

                                           Left in  Still here  Still here   Still here  Still here
    Unit                       Started  first year  at 30 days  at 90 days  at 6 months   at 1 year
    Whole organization               8           7    7/8  88%    4/6  67%     3/6  50%    1/5  20%
      Engineering [ENG]              3           2    3/3 100%    1/1 100%     1/1 100%    1/1 100%
        Web [WEB]                    3           2    3/3 100%    1/1 100%     1/1 100%    1/1 100%
      Operations [OPS]               5           5    4/5  80%    3/5  60%     2/5  40%    0/4   0%
        Field Service [FIELD]        2           2    2/2 100%    1/2  50%     1/2  50%    0/1   0%
        Help Desk [HELP]             3           3    2/3  67%    2/3  67%     1/3  33%    0/3   0%

    Starters count for the unit that hired them, and only at milestones they've had time to reach.
    Planned ends and layoffs are left out of the milestones that they cut short.

    Why people left from 2025-01-01 to 2026-12-31

    Unit                       Departures  Resigned  Dismissed  Unknown  Planned  Layoff
    Whole organization                  8         3          1        1        2       1
      Engineering [ENG]                 4         2          0        0        2       0
        Web [WEB]                       4         2          0        0        2       0
      Operations [OPS]                  4         1          1        1        0       1
        Field Service [FIELD]           2         0          0        1        0       1
        Help Desk [HELP]                2         1          1        0        0       0

    Why those who started from 2025-01-01 to 2026-12-31 left in their first year

    Unit                       Left  Resigned  Dismissed  Unknown  Planned  Layoff  Top reason
    Whole organization            7         2          1        1        2       1  Better pay (2)
      Engineering [ENG]           2         0          0        0        2       0  -
        Web [WEB]                 2         0          0        0        2       0  -
      Operations [OPS]            5         2          1        1        0       1  Better pay (2)
        Field Service [FIELD]     2         0          0        1        0       1  -
        Help Desk [HELP]          3         2          1        0        0       0  Better pay (2)
    """
  files = Files {
    chart: three_teams,
    jobs: jobs_header_with_reason + rows,
    reasons: sample_reasons,
  }

  expect files.run() == prints(expected)
}

test "a milestone that only planned ends and layoffs would fill is empty" with scenarios {
  rows = """
    ada,WEB,intern,2025-01-01,2025-03-31,Term ended
    ben,WEB,intern,2025-01-01,2025-04-01,Term ended
    cleo,HELP,contract,2025-01-01,2025-12-31,Term ended
    dev,FIELD,staff,2025-01-01,2025-01-10,Role cut
    dev,FIELD,staff,2026-12-07,2026-12-18,Manager
    eli,ENG,contract,2026-01-05,2027-01-04,Term ended
    """
  expected = """
    Headcount from 2025-01-01 to 2026-12-31, under the chart of 2026-12-31

                                                        Transfer  Reorg              Transfer  Reorg           Transfer
    Unit                       Opening  Hires  Rehires        in     in  Departures       out    out  Closing    within  Conversions
    Whole organization               0      5        1         0      0           5         0      0        1         0            0
      Engineering [ENG]              0      3        0         0      0           2         0      0        1         0            0
        Web [WEB]                    0      2        0         0      0           2         0      0        0         0            0
      Operations [OPS]               0      2        1         0      0           3         0      0        0         0            0
        Field Service [FIELD]        0      1        1         0      0           2         0      0        0         0            0
        Help Desk [HELP]             0      1        0         0      0           1         0      0        0         0            0

    Retention of those who started from 2025-01-01 to 2026-12-31, as of 2026-12-31

                                           Left in  Still here  Still here   Still here  Still here
    Unit                       Started  first year  at 30 days  at 90 days  at 6 months   at 1 year
    Whole organization               6           5    4/4 100%    3/3 100%     2/2 100%           -
      Engineering [ENG]              3           2    3/3 100%    2/2 100%     1/1 100%           -
        Web [WEB]                    2           2    2/2 100%    1/1 100%            -           -
      Operations [OPS]               3           3    1/1 100%    1/1 100%     1/1 100%           -
        Field Service [FIELD]        2           2           -           -            -           -
        Help Desk [HELP]             1           1    1/1 100%    1/1 100%     1/1 100%           -

    Starters count for the unit that hired them, and only at milestones they've had time to reach.
    Planned ends and layoffs are left out of the milestones that they cut short.

    Why people left from 2025-01-01 to 2026-12-31

    Unit                       Departures  Resigned  Dismissed  Unknown  Planned  Layoff
    Whole organization                  5         1          0        0        3       1
      Engineering [ENG]                 2         0          0        0        2       0
        Web [WEB]                       2         0          0        0        2       0
      Operations [OPS]                  3         1          0        0        1       1
        Field Service [FIELD]           2         1          0        0        0       1
        Help Desk [HELP]                1         0          0        0        1       0

    Why those who started from 2025-01-01 to 2026-12-31 left in their first year

    Unit                       Left  Resigned  Dismissed  Unknown  Planned  Layoff  Top reason
    Whole organization            5         1          0        0        3       1  Manager (1)
      Engineering [ENG]           2         0          0        0        2       0  -
        Web [WEB]                 2         0          0        0        2       0  -
      Operations [OPS]            3         1          0        0        1       1  Manager (1)
        Field Service [FIELD]     2         1          0        0        0       1  Manager (1)
        Help Desk [HELP]          1         0          0        0        1       0  -
    """
  files = Files {
    chart: three_teams,
    jobs: jobs_header_with_reason + rows,
    reasons: sample_reasons,
  }

  expect files.run() == prints(expected)
}

test "a departure is explained where it happened, and an early one where they were hired"
    with scenarios {
  rows = """
    ada,HELP,staff,2025-01-06,2025-02-28,Manager
    ben,HELP,staff,2025-01-06,2025-08-29,Better pay
    cleo,FIELD,staff,2025-01-06,2025-09-30,Failed probation
    dev,FIELD,staff,2025-06-02,2026-02-27,Better pay
    eli,FIELD,staff,2025-08-04,2025-08-15,Failed probation
    fay,WEB,staff,2025-02-03,2026-02-03,Manager
    gus,WEB,staff,2025-02-03,2026-02-02,Better pay
    """
  expected = """
    Headcount from 2025-01-01 to 2025-12-31, under the chart of the time

                                                                           Transfer  Reorg              Transfer  Reorg           Transfer
    Unit                                          Opening  Hires  Rehires        in     in  Departures       out    out  Closing    within  Conversions
    Whole organization                                  0      7        0         0      0           4         0      0        3         0            0
      Engineering [ENG]                                 0      3        0         0      2           2         0      0        3         0            0
        Field Service [FIELD]                           0      1        0         0      2           2         0      0        1         0            0
        Web [WEB]                                       0      2        0         0      0           0         0      0        2         0            0
      Operations [OPS]                                  0      4        0         0      0           2         0      2        0         0            0
        Field Service [FIELD] (until 2025-06-30)        0      2        0         0      0           0         0      2        0         0            0
        Help Desk [HELP]                                0      2        0         0      0           2         0      0        0         0            0

    Retention of those who started from 2025-01-01 to 2025-12-31, as of 2026-12-31

                                                              Left in  Still here  Still here   Still here  Still here
    Unit                                          Started  first year  at 30 days  at 90 days  at 6 months   at 1 year
    Whole organization                                  7           6    6/7  86%    5/7  71%     5/7  71%    1/7  14%
      Engineering [ENG]                                 3           2    2/3  67%    2/3  67%     2/3  67%    1/3  33%
        Field Service [FIELD]                           1           1    0/1   0%    0/1   0%     0/1   0%    0/1   0%
        Web [WEB]                                       2           1    2/2 100%    2/2 100%     2/2 100%    1/2  50%
      Operations [OPS]                                  4           4    4/4 100%    3/4  75%     3/4  75%    0/4   0%
        Field Service [FIELD] (until 2025-06-30)        2           2    2/2 100%    2/2 100%     2/2 100%    0/2   0%
        Help Desk [HELP]                                2           2    2/2 100%    1/2  50%     1/2  50%    0/2   0%

    Starters count for the unit that hired them, and only at milestones they've had time to reach.
    Planned ends and layoffs are left out of the milestones that they cut short.

    Why people left from 2025-01-01 to 2025-12-31

    Unit                       Departures  Resigned  Dismissed  Unknown  Planned  Layoff
    Whole organization                  4         2          2        0        0       0
      Engineering [ENG]                 2         0          2        0        0       0
        Field Service [FIELD]           2         0          2        0        0       0
      Operations [OPS]                  2         2          0        0        0       0
        Help Desk [HELP]                2         2          0        0        0       0

    Why those who started from 2025-01-01 to 2025-12-31 left in their first year

    Unit                                          Left  Resigned  Dismissed  Unknown  Planned  Layoff  Top reason
    Whole organization                               6         4          2        0        0       0  Better pay (3)
      Engineering [ENG]                              2         1          1        0        0       0  Better pay (1)
        Field Service [FIELD]                        1         0          1        0        0       0  Failed probation (1)
        Web [WEB]                                    1         1          0        0        0       0  Better pay (1)
      Operations [OPS]                               4         3          1        0        0       0  Better pay (2)
        Field Service [FIELD] (until 2025-06-30)     2         1          1        0        0       0  Better pay (1)
        Help Desk [HELP]                             2         2          0        0        0       0  Manager (1)
    """
  files = Files {
    chart: "{three_teams}\n2025-07-01,move,FIELD,,ENG,",
    jobs: jobs_header_with_reason + rows,
    reasons: sample_reasons,
  }

  expect files.run("--from 2025-01-01 --to 2025-12-31 --chart then") == prints(expected)
}

test "a tie for top reason goes to the one listed first, whoever left first" with scenarios {
  rows = "ada,WEB,staff,2025-01-06,2025-02-28,conduct\nben,WEB,staff,2025-01-06,2025-03-31,pay"
  (listed, top) =
    each(("Pay,resigned\nConduct,dismissed", "Pay"), ("Conduct,dismissed\nPay,resigned", "Conduct"))
  files = Files {
    chart: three_teams,
    jobs: jobs_header_with_reason + rows,
    reasons: "reason,kind\n{listed}",
  }

  expect files.run().stdout.ends_with("  {top} (1)\n")
}

test "if nobody has left, only the whole organization is explained" with scenarios {
  expected = """
    Why people left from 2025-01-01 to 2026-12-31

    Unit                Departures  Resigned  Dismissed  Unknown  Planned  Layoff
    Whole organization           0         0          0        0        0       0

    Why those who started from 2025-01-01 to 2026-12-31 left in their first year

    Unit                Left  Resigned  Dismissed  Unknown  Planned  Layoff  Top reason
    Whole organization     0         0          0        0        0       0  -
    """
  rows = "ada,WEB,staff,2025-01-06,,"
  files = Files { chart: three_teams, jobs: jobs_header_with_reason + rows, reasons: "reason,kind" }
  expect files.run().stdout.ends_with("\n\n{expected}\n")
}

test "one resignation among interns can be 0%, and a wide gap hides a dismissal" with scenarios {
  jobs_file = """
    employee,unit,type,start,end,reason
    ada,WEB,intern,2025-06-02,2025-08-22,Term ended
    ben,WEB,intern,2025-06-02,2025-08-22,Term ended
    cleo,WEB,intern,2025-06-02,2025-08-15,Better pay
    dev,HELP,staff,2025-01-06,2025-01-24,Failed probation
    dev,OPS,staff,2025-02-17,,
    """
  list = "reason,kind\nBetter pay,resigned\nFailed probation,dismissed\nTerm ended,planned\n"
  expected = """
    Headcount from 2025-01-01 to 2026-12-31, under the chart of 2026-12-31

                                                   Transfer  Reorg              Transfer  Reorg           Transfer
    Unit                  Opening  Hires  Rehires        in     in  Departures       out    out  Closing    within  Conversions
    Whole organization          0      4        0         0      0           3         0      0        1         1            0
      Engineering [ENG]         0      3        0         0      0           3         0      0        0         0            0
        Web [WEB]               0      3        0         0      0           3         0      0        0         0            0
      Operations [OPS]          0      1        0         0      0           0         0      0        1         1            0
        Help Desk [HELP]        0      1        0         0      0           0         1      0        0         0            0

    Retention of those who started from 2025-01-01 to 2026-12-31, as of 2026-12-31

                                      Left in  Still here  Still here   Still here  Still here
    Unit                  Started  first year  at 30 days  at 90 days  at 6 months   at 1 year
    Whole organization          4           3    4/4 100%    1/2  50%     1/2  50%    1/2  50%
      Engineering [ENG]         3           3    3/3 100%    0/1   0%     0/1   0%    0/1   0%
        Web [WEB]               3           3    3/3 100%    0/1   0%     0/1   0%    0/1   0%
      Operations [OPS]          1           0    1/1 100%    1/1 100%     1/1 100%    1/1 100%
        Help Desk [HELP]        1           0    1/1 100%    1/1 100%     1/1 100%    1/1 100%

    Starters count for the unit that hired them, and only at milestones they've had time to reach.
    Planned ends and layoffs are left out of the milestones that they cut short.

    Why people left from 2025-01-01 to 2026-12-31

    Unit                 Departures  Resigned  Dismissed  Unknown  Planned  Layoff
    Whole organization            3         1          0        0        2       0
      Engineering [ENG]           3         1          0        0        2       0
        Web [WEB]                 3         1          0        0        2       0

    Why those who started from 2025-01-01 to 2026-12-31 left in their first year

    Unit                 Left  Resigned  Dismissed  Unknown  Planned  Layoff  Top reason
    Whole organization      3         1          0        0        2       0  Better pay (1)
      Engineering [ENG]     3         1          0        0        2       0  Better pay (1)
        Web [WEB]           3         1          0        0        2       0  Better pay (1)
    """
  files = Files { chart: two_teams, jobs: jobs_file, reasons: list }
  expect files.run("--max-gap 30") == prints(expected)
}
