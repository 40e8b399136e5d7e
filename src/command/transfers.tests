// Transfers on the day that a unit moves or ends.
import server/scenarios
import /src/main { Files, prints, together_cells }
import /src/samples { chart_header, jobs_header, two_divisions }

test "a transfer inside a unit that moves is never a transfer out of it or into it" with scenarios {
  chart_rows = """
    2024-01-01,open,ENG,Engineering,,
    2024-01-01,open,OPS,Operations,,
    2024-01-01,open,TECH,Technology,,
    2024-01-01,open,WEB,Web,ENG,
    2025-03-01,move,ENG,,TECH,
    2025-03-01,move,WEB,,OPS,
    2025-03-01,open,APP,Apps,ENG,
    """
  under_chart_then = """
    Headcount from 2025-02-01 to 2025-12-31, under the chart of the time

                                                                     Transfer  Reorg              Transfer  Reorg           Transfer
    Unit                                    Opening  Hires  Rehires        in     in  Departures       out    out  Closing    within  Conversions
    Whole organization                            1      0        0         0      0           0         0      0        1         1            0
      Engineering [ENG] (until 2025-02-28)        1      0        0         0      0           0         0      1        0         0            0
        Web [WEB] (until 2025-02-28)              1      0        0         0      0           0         1      0        0         0            0
      Technology [TECH]                           0      0        0         0      1           0         0      0        1         1            0
        Engineering [ENG]                         0      0        0         0      1           0         0      0        1         1            0
          Apps [APP]                              0      0        0         1      0           0         0      0        1         0            0

    Retention of those who started from 2025-02-01 to 2025-12-31, as of 2025-12-31

                                    Left in  Still here  Still here   Still here  Still here
    Unit                Started  first year  at 30 days  at 90 days  at 6 months   at 1 year
    Whole organization        0           0           -           -            -           -

    Starters count for the unit that hired them, and only at milestones they've had time to reach.
    """
  under_chart_today = """
    Headcount from 2025-02-01 to 2025-12-31, under the chart of 2025-12-31

                                                    Transfer  Reorg              Transfer  Reorg           Transfer
    Unit                   Opening  Hires  Rehires        in     in  Departures       out    out  Closing    within  Conversions
    Whole organization           1      0        0         0      0           0         0      0        1         1            0
      Operations [OPS]           1      0        0         0      0           0         1      0        0         0            0
        Web [WEB]                1      0        0         0      0           0         1      0        0         0            0
      Technology [TECH]          0      0        0         1      0           0         0      0        1         0            0
        Engineering [ENG]        0      0        0         1      0           0         0      0        1         0            0
          Apps [APP]             0      0        0         1      0           0         0      0        1         0            0

    Retention of those who started from 2025-02-01 to 2025-12-31, as of 2025-12-31

                                    Left in  Still here  Still here   Still here  Still here
    Unit                Started  first year  at 30 days  at 90 days  at 6 months   at 1 year
    Whole organization        0           0           -           -            -           -

    Starters count for the unit that hired them, and only at milestones they've had time to reach.
    """
  rows = "e1,WEB,staff,2024-01-08,\ne1,APP,staff,2025-03-01,"
  files = Files { chart: chart_header + chart_rows, jobs: jobs_header + rows }
  (period, today) = ("--from 2025-02-01", "2025-12-31")
  expect files.run(period, today) == prints(under_chart_today)
  expect files.run("{period} --changes", today).stdout.lines().filter(line => line.contains("e1"))
    == ["2025-03-01  e1        transfer        from ENG/WEB to TECH/ENG/APP"]
  expect files.run("{period} --chart then", today) == prints(under_chart_then)
  expect together_cells(files.run("{period} --chart then --together TECH", today))[0]
    == "0 0 0 0 1 0 0 0 1 1 0"
  expect together_cells(files.run("{period} --chart then --together TECH,APP", today))[0]
    == "0 0 0 0 1 0 0 0 1 1 0"
  expect together_cells(files.run("{period} --chart then --together ENG", today))[0]
    == "1 0 0 0 0 0 0 0 1 1 0"
}

const two_mergers = "2025-06-02,merge,ENG,,,TECH\n2025-06-02,merge,WEB,,,APP"

test "a transfer between two teams doesn't count against a common parent that ends" with scenarios {
  rows = "ada,WEB,staff,2024-01-08,\nada,QA,staff,2025-06-02,"
  expected = """
    Headcount from 2025-01-01 to 2026-12-31, under the chart of the time

                                                                     Transfer  Reorg              Transfer  Reorg           Transfer
    Unit                                    Opening  Hires  Rehires        in     in  Departures       out    out  Closing    within  Conversions
    Whole organization                            1      0        0         0      0           0         0      0        1         1            0
      Engineering [ENG] (until 2025-06-01)        1      0        0         0      0           0         0      1        0         1            0
        Quality [QA] (until 2025-06-01)           0      0        0         1      0           0         0      1        0         0            0
        Web [WEB] (until 2025-06-01)              1      0        0         0      0           0         1      0        0         0            0
      Technology [TECH]                           0      0        0         0      1           0         0      0        1         0            0
        Quality [QA]                              0      0        0         0      1           0         0      0        1         0            0

    Retention of those who started from 2025-01-01 to 2026-12-31, as of 2026-12-31

                                    Left in  Still here  Still here   Still here  Still here
    Unit                Started  first year  at 30 days  at 90 days  at 6 months   at 1 year
    Whole organization        0           0           -           -            -           -

    Starters count for the unit that hired them, and only at milestones they've had time to reach.
    """
  files = Files { chart: "{two_divisions}\n{two_mergers}", jobs: jobs_header + rows }
  expect files.run("--chart then") == prints(expected)
}

test "a transfer inside a unit that ends is listed ahead of the reorganization" with scenarios {
  jobs_file = """
    employee,unit,type,start,end,note
    ada,WEB,staff,2024-01-08,,"asked to move,
    and was told yes"
    ada,QA,staff,2025-06-02,,\"\"
    ben,ENG,staff,2024-01-08,,","
    ben,QA,staff,2025-06-02,,
    cleo,WEB,staff,2024-01-08,,
    cleo,TECH,staff,2025-06-02,,
    """
  expected = """
    Date        Employee  Change          Detail
    2025-06-02            reorganization  ENG merged into TECH
    2025-06-02            reorganization  WEB merged into APP
    2025-06-02  ada       transfer        from ENG/WEB to ENG/QA
    2025-06-02  ada       reorganization  from ENG/QA to TECH/QA
    2025-06-02  ben       transfer        from ENG to ENG/QA
    2025-06-02  ben       reorganization  from ENG/QA to TECH/QA
    2025-06-02  cleo      transfer        from ENG/WEB to TECH
    """
  files = Files { chart: "{two_divisions}\n{two_mergers}", jobs: jobs_file }
  expect files.run("--changes") == prints(expected)
}
