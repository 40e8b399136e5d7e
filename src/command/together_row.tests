// The row that --together adds, and which codes it accepts.
import server/scenarios
import /src/main { Files, prints, refusal, together_cells }
import /src/samples { jobs_header_with_reason, sample_reasons, three_teams, two_teams }

// A company for --together, in which LAB closes, QA moves and DESK merges.
const trial_chart = """
  date,change,unit,name,parent,into
  2020-01-01,open,ENG,Engineering,,
  2020-01-01,open,OPS,Operations,,
  2020-01-01,open,WEB,Web,ENG,
  2020-01-01,open,APP,Apps,ENG,
  2020-01-01,open,QA,Quality,ENG,
  2020-01-01,open,LAB,Lab,ENG,
  2020-01-01,open,HELP,Care,OPS,
  2020-01-01,open,DESK,Desk,OPS,
  2023-01-01,close,LAB,,,
  2025-07-01,move,QA,,OPS,
  2025-10-01,merge,DESK,,,HELP
  """

const trial_jobs = """
  employee,unit,type,start,end,reason
  e1,WEB,staff,2022-03-01,,
  e2,WEB,staff,2025-02-03,2025-04-11,Better pay
  e3,WEB,staff,2025-03-03,2025-11-14,Hours
  e4,WEB,intern,2025-06-02,,
  e4,WEB,staff,2025-09-01,,
  e4,APP,staff,2026-02-02,,
  e5,HELP,staff,2025-01-06,2025-01-24,Manager
  e6,HELP,staff,2025-05-05,2025-09-30,Hours
  e7,DESK,staff,2025-04-07,,
  e8,QA,staff,2021-05-03,,
  e8,HELP,staff,2026-03-02,,
  e9,HELP,intern,2025-06-02,2025-08-22,Term ended
  e10,HELP,staff,2026-11-16,,
  e11,APP,staff,2025-08-04,,
  e12,QA,staff,2025-02-17,2025-12-19,
  """

const trial_reasons = """
  reason,kind
  Manager,resigned
  Better pay,resigned
  Hours,resigned
  Term ended,planned
  """

const trial = Files { chart: trial_chart, jobs: trial_jobs }
const trial_with_reasons = Files { ..trial, reasons: trial_reasons }

test "every table ends with the listed units together" with scenarios {
  expected = """
    Headcount from 2025-01-01 to 2026-12-31, under the chart of 2026-12-31

                                                   Transfer  Reorg              Transfer  Reorg           Transfer
    Unit                  Opening  Hires  Rehires        in     in  Departures       out    out  Closing    within  Conversions
    Whole organization          2     10        0         0      0           6         0      0        6         2            1
      Engineering [ENG]         1      4        0         0      0           2         0      0        3         1            1
        Apps [APP]              0      1        0         1      0           0         0      0        2         0            0
        Web [WEB]               1      3        0         0      0           2         1      0        1         0            1
      Operations [OPS]          1      6        0         0      0           4         0      0        3         1            0
        Care [HELP]             0      5        0         1      0           3         0      0        3         0            0
        Quality [QA]            1      1        0         0      0           1         1      0        0         0            0
    Together [HELP, WEB]        1      8        0         1      0           5         1      0        4         0            1

    Retention of those who started from 2025-01-01 to 2026-12-31, as of 2026-12-31

                                      Left in  Still here  Still here   Still here  Still here
    Unit                  Started  first year  at 30 days  at 90 days  at 6 months   at 1 year
    Whole organization         10           6   9/10  90%    6/8  75%     5/8  63%    3/8  38%
      Engineering [ENG]         4           2    4/4 100%    3/4  75%     3/4  75%    2/4  50%
        Apps [APP]              1           0    1/1 100%    1/1 100%     1/1 100%    1/1 100%
        Web [WEB]               3           2    3/3 100%    2/3  67%     2/3  67%    1/3  33%
      Operations [OPS]          6           4    5/6  83%    3/4  75%     2/4  50%    1/4  25%
        Care [HELP]             5           3    4/5  80%    2/3  67%     1/3  33%    1/3  33%
        Quality [QA]            1           1    1/1 100%    1/1 100%     1/1 100%    0/1   0%
    Together [HELP, WEB]        8           5    7/8  88%    4/6  67%     3/6  50%    2/6  33%

    Starters count for the unit that hired them, and only at milestones they've had time to reach.
    Planned ends and layoffs are left out of the milestones that they cut short.

    Why people left from 2025-01-01 to 2026-12-31

    Unit                  Departures  Resigned  Dismissed  Unknown  Planned  Layoff
    Whole organization             6         4          0        1        1       0
      Engineering [ENG]            2         2          0        0        0       0
        Web [WEB]                  2         2          0        0        0       0
      Operations [OPS]             4         2          0        1        1       0
        Care [HELP]                3         2          0        0        1       0
        Quality [QA]               1         0          0        1        0       0
    Together [HELP, WEB]           5         4          0        0        1       0

    Why those who started from 2025-01-01 to 2026-12-31 left in their first year

    Unit                  Left  Resigned  Dismissed  Unknown  Planned  Layoff  Top reason
    Whole organization       6         4          0        1        1       0  Hours (2)
      Engineering [ENG]      2         2          0        0        0       0  Better pay (1)
        Web [WEB]            2         2          0        0        0       0  Better pay (1)
      Operations [OPS]       4         2          0        1        1       0  Manager (1)
        Care [HELP]          3         2          0        0        1       0  Manager (1)
        Quality [QA]         1         0          0        1        0       0  -
    Together [HELP, WEB]     5         4          0        0        1       0  Hours (2)
    """
  expect trial_with_reasons.run("--together 'HELP, WEB'") == prints(expected)
}

test "without reasons, two tables have the row" with scenarios {
  expect together_cells(trial.run("--together WEB,HELP"))
    == ["1 8 0 1 0 5 1 0 4 0 1", "8 5 7/8 88% 4/7 57% 3/7 43% 2/7 29%"]
}

test "under the chart of the time, the row has what was below its units then" with scenarios {
  expect together_cells(trial.run("--chart then --together ENG,HELP"))
    == ["2 9 0 1 1 5 0 2 6 1 1", "9 6 8/9 89% 5/8 63% 4/8 50% 2/8 25%"]
  expect together_cells(trial.run("--chart then --together WEB,DESK"))
    == ["1 4 0 0 0 2 1 1 1 0 1", "4 2 4/4 100% 3/4 75% 3/4 75% 2/4 50%"]
}

test "the row is printed even if it's all zeros" with scenarios {
  expect together_cells(trial_with_reasons.run("--together LAB"))
    == ["0 0 0 0 0 0 0 0 0 0 0", "0 0 - - - -", "0 0 0 0 0 0", "0 0 0 0 0 0 -"]
}

test "a move between two listed units, or two places of one, stays inside the row" with scenarios {
  expect together_cells(trial.run("--together WEB,APP"))[0] == "1 4 0 0 0 2 0 0 3 1 1"
  expect together_cells(trial.run("--chart then --together DESK,HELP"))[0]
    == "0 5 0 1 0 3 0 0 3 0 0"
  expect together_cells(trial.run("--chart then --together QA"))[0] == "1 1 0 0 0 1 1 0 0 0 0"
}

test "a transfer between two listed units stays inside the row, even as the old team moves out"
    with scenarios {
  rows = "ann,WEB,staff,2024-01-01,,\nann,HELP,staff,2025-06-01,,"
  files = Files {
    chart: "{three_teams}\n2025-06-01,move,WEB,,OPS,",
    jobs: jobs_header_with_reason + rows,
    reasons: sample_reasons,
  }

  expect together_cells(files.run("--chart then --together ENG,HELP"))[0] == "1 0 0 0 0 0 0 0 1 1 0"
}

test "a listed unit that's inside another counts once" with scenarios {
  options = "--chart {each("today", "then")} --together"
  expect together_cells(trial_with_reasons.run("{options} WEB,ENG"))
    == together_cells(trial_with_reasons.run("{options} ENG"))
}

test "a unit can be listed once it has opened, even if that's after the period" with scenarios {
  options = "--chart {each("today", "then")} --to 2025-12-31 --together NEW"
  opens_today = Files { ..trial, chart: "{trial_chart}\n2026-12-31,open,NEW,New,," }
  expect together_cells(opens_today.run(options)) == ["0 0 0 0 0 0 0 0 0 0 0", "0 0 - - - -"]
  opens_tomorrow = Files { ..trial, chart: "{trial_chart}\n2027-01-01,open,NEW,New,," }
  expect opens_tomorrow.run(options)
    == refusal(2, ["--together: no unit has had the code NEW by today"])
}

test "today's chart accepts a split unit until its successors have all merged" with scenarios {
  split_into = "{trial_chart}\n2020-01-01,open,OLD,Old,,\n2021-01-01,split,OLD,,,"
  still_apart = Files { ..trial, chart: "{split_into}WEB;HELP" }
  expect still_apart.run("--together OLD").exit_code == 0
  merged = Files { ..trial, chart: "{split_into}DESK;HELP" }
  expect merged.run("--together OLD")
    == refusal(2, ["--together: OLD is counted as part of HELP, except under --chart then"])
}

test "a wrong --together stops it from starting" with scenarios {
  (options, message) = each(
    ("''", "--together: a code is empty"),
    ("WEB,", "--together: a code is empty"),
    ("'WEB, ,HELP'", "--together: a code is empty"),
    ("'WEB,HELP, WEB'", "--together: WEB is listed twice"),
    ("web", "--together: no unit has had the code web by today"),
    ("WEB,SALES --chart then", "--together: no unit has had the code SALES by today"),
    ("WEB,DESK", "--together: DESK is counted as part of HELP, except under --chart then"),
    ("WEB,HELP --changes", "--together can't be used with --changes"),
  )
  expect trial.run("--together {options}") == refusal(2, [message])
}

test "a split unit is in neither its successors' row nor a division that one has left"
    with scenarios {
  chart_rows = """
    2020-01-01,open,PROD,Product,ENG,
    2025-07-01,open,APP,Apps,ENG,
    2025-07-01,split,PROD,,,WEB;APP
    2026-12-01,move,WEB,,OPS,
    """
  jobs_file = """
    employee,unit,type,start,end
    ada,PROD,staff,2025-01-06,2025-02-28
    ben,PROD,staff,2025-01-06,
    ben,APP,staff,2025-07-01,
    cleo,WEB,staff,2025-09-01,
    """
  expected = """
    Headcount from 2025-01-01 to 2026-12-31, under the chart of 2026-12-31

                                                                  Transfer  Reorg              Transfer  Reorg           Transfer
    Unit                                 Opening  Hires  Rehires        in     in  Departures       out    out  Closing    within  Conversions
    Whole organization                         0      3        0         0      0           1         0      0        2         0            0
      Engineering [ENG]                        0      0        0         0      1           0         0      0        1         0            0
        Apps [APP]                             0      0        0         0      1           0         0      0        1         0            0
      Operations [OPS]                         0      1        0         0      0           0         0      0        1         0            0
        Web [WEB]                              0      1        0         0      0           0         0      0        1         0            0
      Product [PROD] (split 2025-07-01)        0      2        0         0      0           1         0      1        0         0            0
    Together [WEB, APP]                        0      1        0         0      1           0         0      0        2         0            0

    Retention of those who started from 2025-01-01 to 2026-12-31, as of 2026-12-31

                                                     Left in  Still here  Still here   Still here  Still here
    Unit                                 Started  first year  at 30 days  at 90 days  at 6 months   at 1 year
    Whole organization                         3           1    3/3 100%    2/3  67%     2/3  67%    2/3  67%
      Operations [OPS]                         1           0    1/1 100%    1/1 100%     1/1 100%    1/1 100%
        Web [WEB]                              1           0    1/1 100%    1/1 100%     1/1 100%    1/1 100%
      Product [PROD] (split 2025-07-01)        2           1    2/2 100%    1/2  50%     1/2  50%    1/2  50%
    Together [WEB, APP]                        1           0    1/1 100%    1/1 100%     1/1 100%    1/1 100%

    Starters count for the unit that hired them, and only at milestones they've had time to reach.
    """
  files = Files { chart: "{two_teams}\n{chart_rows}", jobs: jobs_file }
  expect files.run("--together WEB,APP") == prints(expected)
}
