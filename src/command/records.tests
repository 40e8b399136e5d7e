// How the files are read, and how their mistakes are reported.
import server/scenarios
import /src/main { Files, example, prints, refusal }
import /src/samples {
  chart_header, jobs_header, jobs_header_with_reason, three_teams, two_divisions, two_teams,
}

test "mistakes in the records are reported with their file and line" with scenarios {
  rows = "ann,HR,staff,2025-01-01,\nbo,WEB,staff,2025-01-01,\n"
  files = Files { chart: example.chart, jobs: jobs_header + rows }
  expect files.run() == refusal(1, [
    "jobs.csv:2: HR isn't in the chart on 2025-01-01",
    "jobs.csv:3: WEB doesn't open until 2025-07-01",
  ])
  wrong_chart = Files { ..files, chart: "{chart_header}2025-01-01,close,HR,,,\n" }
  expect wrong_chart.run() == refusal(1, ["chart.csv:2: HR isn't in the chart on 2025-01-01"])
}

test "a ditto mark is refused in each of the three files" with scenarios {
  jobs_file = """
    employee,unit,type,start,end,note
    ada,WEB,staff,2025-01-06,,spring intake
    ben,WEB,staff,2025-01-06,,"
    cleo,WEB,staff,2025-01-06,2025-01-24,
    dev,WEB,staff,2025-01-06,,"
    """
  chart_rows = """
    2025-03-01,rename,WEB,",,
    2025-04-01,move,WEB,,TECH,
    2025-05-01,rename,APP,",,
    """
  list = "reason,kind,note\nManager,resigned,\"\nRole cut,layoff,\"\n"
  message = "a lone quote, such as a ditto mark, would join this line to the next"
  in_jobs = Files { chart: two_divisions, jobs: jobs_file }
  expect in_jobs.run() == refusal(1, ["jobs.csv:3: {message}"])

  in_chart = Files {
    chart: "{two_divisions}\n{chart_rows}",
    jobs: "{jobs_header}ada,WEB,staff,2025-01-06,",
  }

  expect in_chart.run() == refusal(1, ["chart.csv:7: {message}"])

  in_reasons = Files { chart: three_teams, jobs: jobs_header_with_reason, reasons: list }
  expect in_reasons.run() == refusal(1, ["reasons.csv:2: {message}"])
}

test "ids are exact, and a short posting after a job with no end finishes in a departure"
    with scenarios {
  jobs_file = """
    Start, END ,Employee,Type,Unit
    2025-03-03,2025-03-14,ada,acting,WEB
    ,,
    2025-01-06,, ada ,staff,HELP
    2025-02-03,,007,staff,WEB
    2025-04-07,,007,STAFF,WEB
    2025-05-05,,7,staff,HELP
    """
  expected = """
    Date        Employee  Change      Detail
    2025-01-06  ada       hire        into OPS/HELP
    2025-02-03  007       hire        into ENG/WEB
    2025-03-03  ada       transfer    from OPS/HELP to ENG/WEB
    2025-03-03  ada       conversion  from staff to acting
    2025-03-15  ada       departure   from ENG/WEB
    2025-05-05  7         hire        into OPS/HELP
    """
  files = Files { chart: two_teams, jobs: "{jobs_file}\n".replace("\n", "\r\n") }
  expect files.run("--changes") == prints(expected)
}

test "a job can't start on the last day of the one before it" with scenarios {
  rows = "ada,WEB,staff,2025-01-06,2025-06-02\nada,HELP,staff,2025-06-02,"
  files = Files { chart: two_teams, jobs: jobs_header + rows }
  expect files.run() == refusal(1, ["jobs.csv:3: ada still has the job on line 2 on 2025-06-02"])
}

test "a unit can't close with a team still under it" with scenarios {
  files = Files {
    chart: "{two_teams}\n2025-06-02,close,OPS,,,",
    jobs: "{jobs_header}ada,WEB,staff,2025-01-06,",
  }

  expect files.run()
    == refusal(1, ["chart.csv:6: HELP is still under OPS, so move or close it by that day"])
}
