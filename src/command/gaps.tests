// Gaps between jobs that --max-gap bridges, and the splits and closures that fall in them.
import server/scenarios
import /src/main { Files, example, prints, refusal }
import /src/samples { jobs_header }

test "--max-gap keeps a weekend between two jobs from being a departure" with scenarios {
  rows = "ann,ENG,staff,2024-01-01,2025-01-31\nann,OPS,staff,2025-02-03,"
  expected = """
    Date        Employee  Change    Detail
    2025-02-03  ann       transfer  from ENG to OPS
    """
  files = Files { chart: example.chart, jobs: jobs_header + rows }
  expect files.run("--changes --from 2025-01-01 --to 2025-03-01 --max-gap 2") == prints(expected)
}

const one_team = """
  date,change,unit,name,parent,into
  2024-01-01,open,ENG,Engineering,,
  2024-01-01,open,OPS,Operations,,
  2024-01-01,open,PROD,Product,ENG,
  """

// The first of March is a Saturday.
const product_splits = """
  2025-03-01,open,WEB,Web,ENG,
  2025-03-01,open,APP,Apps,ENG,
  2025-03-01,split,PROD,,,WEB;APP
  """

const over_weekends = "--from 2025-02-01 --max-gap 2"

test "a split in a bridged gap is a reorganization, and a conversion waits for its job"
    with scenarios {
  rows = """
    e1,PROD,staff,2025-01-06,2025-02-28
    e1,WEB,staff,2025-03-03,
    e2,PROD,intern,2025-01-06,2025-02-28
    e2,APP,staff,2025-03-03,
    """
  expected = """
    Date        Employee  Change          Detail
    2025-03-01            reorganization  WEB opened as Web under ENG
    2025-03-01            reorganization  APP opened as Apps under ENG
    2025-03-01            reorganization  PROD split into WEB, APP
    2025-03-01  e1        reorganization  from ENG/PROD to ENG/WEB
    2025-03-01  e2        reorganization  from ENG/PROD to ENG/APP
    2025-03-03  e2        conversion      from intern to staff
    """
  files = Files { chart: "{one_team}\n{product_splits}", jobs: jobs_header + rows }
  expect files.run("{over_weekends} --changes", today: "2025-12-31") == prints(expected)
}

test "a spin-off takes just those who are between jobs, and whose next job is there"
    with scenarios {
  spin_off = "2025-03-01,open,WEB,Web,ENG,\n2025-03-01,split,PROD,,,PROD;WEB"
  rows = """
    e1,PROD,staff,2025-01-06,2025-02-28
    e1,WEB,staff,2025-03-03,
    e2,PROD,staff,2025-01-06,2025-02-28
    e2,OPS,staff,2025-03-03,
    e3,PROD,staff,2025-01-06,2025-03-01
    e3,WEB,staff,2025-03-03,
    """
  expected = """
    Date        Employee  Change          Detail
    2025-03-01            reorganization  WEB opened as Web under ENG
    2025-03-01            reorganization  PROD spun off WEB
    2025-03-01  e1        reorganization  from ENG/PROD to ENG/WEB
    2025-03-03  e2        transfer        from ENG/PROD to OPS
    2025-03-03  e3        transfer        from ENG/PROD to ENG/WEB
    """
  files = Files { chart: "{one_team}\n{spin_off}", jobs: jobs_header + rows }
  expect files.run("{over_weekends} --changes", today: "2025-12-31") == prints(expected)
}

test "a closure in a bridged gap is a reorganization, wherever the next job is" with scenarios {
  rows = "e1,PROD,staff,2025-01-06,2025-02-28\ne1,OPS,staff,2025-03-03,"
  expected = """
    Date        Employee  Change          Detail
    2025-03-02            reorganization  PROD closed
    2025-03-02  e1        reorganization  from ENG/PROD to OPS
    """
  files = Files { chart: "{one_team}\n2025-03-02,close,PROD,,,", jobs: jobs_header + rows }
  expect files.run("{over_weekends} --changes", today: "2025-12-31") == prints(expected)
}

test "a split in a bridged gap counts before the next job has started" with scenarios {
  rows = "e1,PROD,intern,2025-02-03,2025-02-28\ne1,WEB,staff,2025-03-03,"
  expected = """
    Headcount from 2025-02-01 to 2025-03-01, under the chart of 2025-03-01

                                                                    Transfer  Reorg              Transfer  Reorg           Transfer
    Unit                                   Opening  Hires  Rehires        in     in  Departures       out    out  Closing    within  Conversions
    Whole organization                           0      1        0         0      0           0         0      0        1         0            0
      Engineering [ENG]                          0      1        0         0      0           0         0      0        1         0            0
        Product [PROD] (split 2025-03-01)        0      1        0         0      0           0         0      1        0         0            0
        Web [WEB]                                0      0        0         0      1           0         0      0        1         0            0

    Retention of those who started from 2025-02-01 to 2025-03-01, as of 2025-03-01

                                                       Left in  Still here  Still here   Still here  Still here
    Unit                                   Started  first year  at 30 days  at 90 days  at 6 months   at 1 year
    Whole organization                           1           0           -           -            -           -
      Engineering [ENG]                          1           0           -           -            -           -
        Product [PROD] (split 2025-03-01)        1           0           -           -            -           -

    Starters count for the unit that hired them, and only at milestones they've had time to reach.
    """
  files = Files { chart: "{one_team}\n{product_splits}", jobs: jobs_header + rows }
  expect files.run(over_weekends, today: "2025-03-01") == prints(expected)
}

test "the earlier job is refused if a split or a closure can't lead to the next" with scenarios {
  opens_too_late = "2025-03-01,close,PROD,,,\n2025-03-03,open,WEB,Web,ENG,"
  (chart_rows, next, fate) =
    each((product_splits, "OPS", "split into WEB, APP"), (opens_too_late, "WEB", "closed"))
  rows = "e1,PROD,staff,2025-01-06,2025-02-28\ne1,{next},staff,2025-03-03,"
  files = Files { chart: "{one_team}\n{chart_rows}", jobs: jobs_header + rows }
  expect files.run(over_weekends, today: "2025-12-31")
    == refusal(1, ["jobs.csv:2: PROD {fate} on 2025-03-01, so e1 needs a new job from that day"])
}
