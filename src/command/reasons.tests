// Which kind and reason each departure gets, and which reasons are refused.
import server/scenarios
import /src/main { Files, prints, refusal }
import /src/samples { jobs_header_with_reason, sample_reasons, three_teams, two_divisions }

test "a departure is listed with its kind and reason, and a closure explains an empty one"
    with scenarios {
  chart_rows = "2025-04-01,merge,FIELD,,,HELP\n2025-10-01,close,HELP,,,"
  rows = """
    ada,FIELD,staff,2024-01-08,2025-09-30,
    ben,HELP,staff,2024-01-08,2025-09-29,
    cleo,HELP,staff,2024-01-08,2025-09-30,better pay
    dev,FIELD,staff,2024-01-08,2025-03-31,
    eli,WEB,staff,2024-01-08,2025-09-30,
    """
  expected = """
    Date        Employee  Change          Detail
    2025-04-01            reorganization  FIELD merged into HELP
    2025-04-01  ada       reorganization  from OPS/FIELD to OPS/HELP
    2025-04-01  dev       departure       from OPS/FIELD (unknown)
    2025-09-30  ben       departure       from OPS/HELP (unknown)
    2025-10-01            reorganization  HELP closed
    2025-10-01  ada       departure       from OPS/HELP (layoff)
    2025-10-01  cleo      departure       from OPS/HELP (resigned: Better pay)
    2025-10-01  eli       departure       from ENG/WEB (unknown)
    """
  files = Files {
    chart: "{three_teams}\n{chart_rows}",
    jobs: jobs_header_with_reason + rows,
    reasons: sample_reasons,
  }

  expect files.run("--changes") == prints(expected)
}

test "a closure within --max-gap days of a departure makes it a layoff, once it has happened"
    with scenarios {
  jobs_file = """
    employee,unit,type,start,end,reason
    ada,QA,staff,2024-11-04,2025-02-28,
    ben,QA,staff,2024-11-04,2025-02-27,
    cleo,QA,staff,2024-11-04,2025-02-28,Better pay
    dev,WEB,staff,2024-11-04,2025-02-28,
    """
  afterward = """
    Date        Employee  Change          Detail
    2025-02-28  ben       departure       from ENG/QA (unknown)
    2025-03-01  ada       departure       from ENG/QA (layoff)
    2025-03-01  cleo      departure       from ENG/QA (resigned: Better pay)
    2025-03-01  dev       departure       from ENG/WEB (unknown)
    2025-03-03            reorganization  QA closed
    2025-03-03            reorganization  WEB merged into APP
    """
  on_sunday = """
    Date        Employee  Change     Detail
    2025-02-28  ben       departure  from ENG/QA (unknown)
    2025-03-01  ada       departure  from ENG/QA (unknown)
    2025-03-01  cleo      departure  from ENG/QA (resigned: Better pay)
    2025-03-01  dev       departure  from ENG/WEB (unknown)
    """
  files = Files {
    chart: "{two_divisions}\n2025-03-03,close,QA,,,\n2025-03-03,merge,WEB,,,APP",
    jobs: jobs_file,
    reasons: sample_reasons,
  }

  options = "--from 2025-01-01 --max-gap 2 --changes"
  expect files.run(options) == prints(afterward)
  expect files.run(options, today: "2025-03-02") == prints(on_sunday)
}

test "only the reason on a job that someone departs from counts" with scenarios {
  rows = """
    ada,WEB,intern,2025-06-02,2025-08-22,Term ended
    ada,WEB,staff,2025-08-25,2026-01-30,
    ben,HELP,staff,2025-01-06,2025-04-30,Promotion
    ben,WEB,staff,2025-05-01,,Current
    cleo,HELP,staff,2025-02-03,2025-03-14,Role cut
    cleo,HELP,staff,2025-03-18,2025-11-28,manager
    """
  expected = """
    Date        Employee  Change      Detail
    2025-01-06  ben       hire        into OPS/HELP
    2025-02-03  cleo      hire        into OPS/HELP
    2025-03-15  cleo      departure   from OPS/HELP (layoff: Role cut)
    2025-03-18  cleo      rehire      into OPS/HELP
    2025-05-01  ben       transfer    from OPS/HELP to ENG/WEB
    2025-06-02  ada       hire        into ENG/WEB
    2025-08-25  ada       conversion  from intern to staff
    2025-11-29  cleo      departure   from OPS/HELP (resigned: Manager)
    2026-01-31  ada       departure   from ENG/WEB (unknown)
    """
  files = Files {
    chart: three_teams,
    jobs: jobs_header_with_reason + rows,
    reasons: sample_reasons,
  }

  expect files.run("--changes --max-gap 2") == prints(expected)
}

test "mistakes in the reasons are reported with their file and line" with scenarios {
  rows = """
    ada,WEB,staff,2025-01-06,2025-05-30,Manager
    ben,WEB,staff,2021-01-04,2022-05-31,Retired
    """
  files = Files {
    chart: three_teams,
    jobs: jobs_header_with_reason + rows,
    reasons: sample_reasons,
  }

  expect files.run()
    == refusal(1, ["jobs.csv:3: the reason 'Retired' isn't in the list of reasons"])

  no_end = Files { ..files, jobs: "{jobs_header_with_reason}ada,WEB,staff,2025-01-06,,Better pay" }
  expect no_end.run()
    == refusal(1, ["jobs.csv:2: the job has the leaving reason 'Better pay', but no end"])

  repeated = Files {
    chart: three_teams,
    jobs: "{jobs_header_with_reason}ada,WEB,staff,2025-01-06,,",
    reasons: "{sample_reasons}\nMANAGER,dismissed",
  }

  expect repeated.run() == refusal(1, ["reasons.csv:7: the reason 'MANAGER' is already on line 2"])

  no_list = Files { ..repeated, reasons: none }
  expect no_list.run("--reasons x") == refusal(2, ["x: no such file or folder"])
}

test "a listed reason is refused on a job with no end, even if another follows" with scenarios {
  rows = "ada,WEB,staff,2025-01-06,,Better pay\nada,WEB,staff,2026-06-01,,"
  files = Files {
    chart: three_teams,
    jobs: jobs_header_with_reason + rows,
    reasons: sample_reasons,
  }

  expect files.run()
    == refusal(1, ["jobs.csv:2: the job has the leaving reason 'Better pay', but no end"])
}
