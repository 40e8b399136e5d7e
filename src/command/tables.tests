// The rows of the headcount and retention tables, and who counts in them.
import server/scenarios
import /src/main { Files, prints }
import /src/samples { chart_header, jobs_header, two_teams }

test "units that share a name keep their own rows, in order of their codes" with scenarios {
  files = Files {
    chart: "{chart_header}2020-01-01,open,B,Sales,,\n2020-01-01,open,A,Sales,,",
    jobs: "{jobs_header}ann,B,staff,2020-01-01,\nbo,A,staff,2020-01-01,",
  }

  printed = files.run("--chart {each("today", "then")}").stdout
  rows = printed.lines().filter(line => line.contains("Sales"))
  expect rows.map(line => line.words().list()[..3].join(" ")) == ["Sales [A] 1", "Sales [B] 1"]
}

test "a conversion with a transfer counts for the new unit, and rows have the period's names"
    with scenarios {
  chart_rows = """
    2025-04-01,rename,HELP,Customer Care,,
    2026-02-01,rename,WEB,Online,,
    """
  jobs_file = """
    employee,unit,type,start,end
    ada,HELP,intern,2025-01-06,
    ada,WEB,staff,2025-06-02,
    """
  expected = """
    Headcount from 2024-01-01 to 2025-12-31, under the chart of the time

                                                                       Transfer  Reorg              Transfer  Reorg           Transfer
    Unit                                      Opening  Hires  Rehires        in     in  Departures       out    out  Closing    within  Conversions
    Whole organization                              0      1        0         0      0           0         0      0        1         1            1
      Engineering [ENG]                             0      0        0         1      0           0         0      0        1         0            1
        Web [WEB]                                   0      0        0         1      0           0         0      0        1         0            1
      Operations [OPS]                              0      1        0         0      0           0         1      0        0         0            0
        Customer Care [HELP] (was Help Desk)        0      1        0         0      0           0         1      0        0         0            0

    Retention of those who started from 2024-01-01 to 2025-12-31, as of 2026-12-31

                                                          Left in  Still here  Still here   Still here  Still here
    Unit                                      Started  first year  at 30 days  at 90 days  at 6 months   at 1 year
    Whole organization                              1           0    1/1 100%    1/1 100%     1/1 100%    1/1 100%
      Operations [OPS]                              1           0    1/1 100%    1/1 100%     1/1 100%    1/1 100%
        Customer Care [HELP] (was Help Desk)        1           0    1/1 100%    1/1 100%     1/1 100%    1/1 100%

    Starters count for the unit that hired them, and only at milestones they've had time to reach.
    """
  files = Files { chart: "{two_teams}\n{chart_rows}", jobs: jobs_file }
  expect files.run("--to 2025-12-31 --chart then") == prints(expected)
}

test "a milestone on a day that its month lacks is that month's last day" with scenarios {
  jobs_file = """
    employee,unit,type,start,end
    ada,WEB,staff,2024-02-29,2025-02-28
    ben,WEB,staff,2024-02-29,2025-02-27
    cleo,HELP,staff,2024-08-31,
    dev,HELP,staff,2024-08-31,2025-02-27
    eli,HELP,staff,2024-09-01,2024-09-30
    """
  expected = """
    Headcount from 2024-01-01 to 2025-02-28, under the chart of 2025-02-28

                                                   Transfer  Reorg              Transfer  Reorg           Transfer
    Unit                  Opening  Hires  Rehires        in     in  Departures       out    out  Closing    within  Conversions
    Whole organization          0      5        0         0      0           3         0      0        2         0            0
      Engineering [ENG]         0      2        0         0      0           1         0      0        1         0            0
        Web [WEB]               0      2        0         0      0           1         0      0        1         0            0
      Operations [OPS]          0      3        0         0      0           2         0      0        1         0            0
        Help Desk [HELP]        0      3        0         0      0           2         0      0        1         0            0

    Retention of those who started from 2024-01-01 to 2025-02-28, as of 2025-02-28

                                      Left in  Still here  Still here   Still here  Still here
    Unit                  Started  first year  at 30 days  at 90 days  at 6 months   at 1 year
    Whole organization          5           3    4/5  80%    4/5  80%     3/4  75%    1/2  50%
      Engineering [ENG]         2           1    2/2 100%    2/2 100%     2/2 100%    1/2  50%
        Web [WEB]               2           1    2/2 100%    2/2 100%     2/2 100%    1/2  50%
      Operations [OPS]          3           2    2/3  67%    2/3  67%     1/2  50%           -
        Help Desk [HELP]        3           2    2/3  67%    2/3  67%     1/2  50%           -

    Starters count for the unit that hired them, and only at milestones they've had time to reach.
    """
  files = Files { chart: two_teams, jobs: jobs_file }
  expect files.run("--from 2024-01-01", today: "2025-02-28") == prints(expected)
}
