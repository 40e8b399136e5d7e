// Runs the real main on a simulated machine, and tries it on the example. The tests in command/ use
// these helpers for the rest of the rules, with a file for each subject.
import tasks
import server/scenarios { CommandResult, run_command, start_command }
import ./samples {
  chart_header, jobs_header, jobs_header_with_reason, sample_reasons, three_teams, two_divisions,
}
import ./simulation { later }

const example_jobs: [u8] = embed "../example/jobs.csv"
const example_chart: [u8] = embed "../example/chart.csv"
const example_reasons: [u8] = embed "../example/reasons.csv"
const report_today: [u8] = embed "../example/today.txt"
const report_then: [u8] = embed "../example/then.txt"
const report_why: [u8] = embed "../example/why.txt"
const report_together: [u8] = embed "../example/together.txt"

// All the files that a run can read.
pub data Files { chart: Text, jobs: Text, reasons: Text? = none }

// Plays a scene on a new machine that has just these files.
fn Files.on_machine(self, scene: fn()) {
  var files: List<(Str, [u8])> = [("chart.csv", @chart.bytes), ("jobs.csv", @jobs.bytes)]
  if @reasons is some(list) { files.push(("reasons.csv", list.bytes)) }
  scenarios.run(main, autostart: false, files: files, scene)
}

// Runs the command once on these files, with --reasons if there's a list of them. The machine's
// clock starts on 2027-03-01, unless it's set ahead.
pub fn Files.run(
  self,
  options: Str = "",
  today: Str = "2026-12-31",
  clock_ahead: Duration = 0s,
) -> CommandResult {
  list = if @reasons is none { "" } else { "--reasons reasons.csv" }
  var printed: CommandResult? = none
  @on_machine(() => {
    scenarios.move_clock(clock_ahead)
    printed = run_command("jobs.csv chart.csv --as-of {today} {list} {options}")
  })

  printed else panic("the scene has been played")
}

// The files in example/, which README.md shows.
pub const example = Files { chart: example_chart.utf8_lossy(), jobs: example_jobs.utf8_lossy() }
const example_with_reasons = Files { ..example, reasons: example_reasons.utf8_lossy() }

pub fn prints(lines: Str) -> CommandResult { CommandResult { stdout: "{lines}\n" } }

pub fn refusal(exit_code: u8, messages: [Str]) -> CommandResult {
  CommandResult { exit_code, stderr: messages.map(message => "retention: {message}\n").join("") }
}

// Returns the cells of each table's Together row, with single spaces between them.
pub fn together_cells(printed: CommandResult) -> List<Text> {
  expect printed.exit_code == 0 and printed.stderr == ""
  rows = printed.stdout.lines().filter(line => line.starts_with("Together ["))
  rows.map(row => (row.cut(']').1 else panic("it has a caption")).words().list().join(" "))
}

test "the example under each chart" with scenarios {
  expect example.run() == CommandResult { stdout: report_today.utf8_lossy() }
  expect example.run("--chart then") == CommandResult { stdout: report_then.utf8_lossy() }
}

test "the example with its reasons" with scenarios {
  expect example_with_reasons.run() == CommandResult { stdout: report_why.utf8_lossy() }
}

test "the example with two units together" with scenarios {
  expect example.run("--together WEB,HELP")
    == CommandResult { stdout: report_together.utf8_lossy() }
}

test "every change in the period is listed with its kind" with scenarios {
  expected = """
    Date        Employee  Change          Detail
    2025-07-01            reorganization  WEB opened as Web under ENG
    2025-07-01            reorganization  APP opened as Apps under ENG
    2025-07-01            reorganization  PROD split into WEB, APP
    2025-07-01  ben       reorganization  from ENG/PROD to ENG/WEB
    2025-07-01  fay       reorganization  from ENG/PROD to ENG/APP
    2025-09-01  fay       conversion      from intern to permanent
    2025-09-15  kai       hire            into ENG/WEB
    2025-10-06  eli       rehire          into OPS/HELP
    2025-11-03  jo        transfer        from OPS/HELP to ENG/QA
    2026-01-01            reorganization  FIELD merged into HELP
    2026-01-01  dev       reorganization  from OPS/FIELD to OPS/HELP
    2026-01-01  ivo       reorganization  from OPS/FIELD to OPS/HELP
    2026-02-28  ivo       departure       from OPS/HELP
    """
  expect example.run("--changes --from 2025-07-01 --to 2026-02-28") == prints(expected)
}

// A company for --together, in which LAB closes, QA moves and DESK merges.
const trial_chart = """
  date,change,unit,name,parent,into
  2020-01-01,open,ENG,Engineering,,
  2020-01-01,open,OPS,Operations,,
  2020-01-01,open,WEB,Web,ENG,
  2020-01-01,open,APP,Apps,ENG,
  2020-01-01,open,QA,Quality,ENG,
  2020-01-01,open,LAB,Lab,ENG,
  2020-01-01,open,HELP,Care,OPS,
  2020-01-01,open,DESK,Desk,OPS,
  2023-01-01,close,LAB,,,
  2025-07-01,move,QA,,OPS,
  2025-10-01,merge,DESK,,,HELP
  """

const trial_jobs = """
  employee,unit,type,start,end,reason
  e1,WEB,staff,2022-03-01,,
  e2,WEB,staff,2025-02-03,2025-04-11,Better pay
  e3,WEB,staff,2025-03-03,2025-11-14,Hours
  e4,WEB,intern,2025-06-02,,
  e4,WEB,staff,2025-09-01,,
  e4,APP,staff,2026-02-02,,
  e5,HELP,staff,2025-01-06,2025-01-24,Manager
  e6,HELP,staff,2025-05-05,2025-09-30,Hours
  e7,DESK,staff,2025-04-07,,
  e8,QA,staff,2021-05-03,,
  e8,HELP,staff,2026-03-02,,
  e9,HELP,intern,2025-06-02,2025-08-22,Term ended
  e10,HELP,staff,2026-11-16,,
  e11,APP,staff,2025-08-04,,
  e12,QA,staff,2025-02-17,2025-12-19,
  """

const trial_reasons = """
  reason,kind
  Manager,resigned
  Better pay,resigned
  Hours,resigned
  Term ended,planned
  """

const trial = Files { chart: trial_chart, jobs: trial_jobs }
const trial_with_reasons = Files { ..trial, reasons: trial_reasons }

test "every table ends with the listed units together" with scenarios {
  expected = """
    Headcount from 2025-01-01 to 2026-12-31, under the chart of 2026-12-31

                                                   Transfer  Reorg              Transfer  Reorg           Transfer
    Unit                  Opening  Hires  Rehires        in     in  Departures       out    out  Closing    within  Conversions
    Whole organization          2     10        0         0      0           6         0      0        6         2            1
      Engineering [ENG]         1      4        0         0      0           2         0      0        3         1            1
        Apps [APP]              0      1        0         1      0           0         0      0        2         0            0
        Web [WEB]               1      3        0         0      0           2         1      0        1         0            1
      Operations [OPS]          1      6        0         0      0           4         0      0        3         1            0
        Care [HELP]             0      5        0         1      0           3         0      0        3         0            0
        Quality [QA]            1      1        0         0      0           1         1      0        0         0            0
    Together [HELP, WEB]        1      8        0         1      0           5         1      0        4         0            1

    Retention of those who started from 2025-01-01 to 2026-12-31, as of 2026-12-31

                                      Left in  Still here  Still here   Still here  Still here
    Unit                  Started  first year  at 30 days  at 90 days  at 6 months   at 1 year
    Whole organization         10           6   9/10  90%    6/8  75%     5/8  63%    3/8  38%
      Engineering [ENG]         4           2    4/4 100%    3/4  75%     3/4  75%    2/4  50%
        Apps [APP]              1           0    1/1 100%    1/1 100%     1/1 100%    1/1 100%
        Web [WEB]               3           2    3/3 100%    2/3  67%     2/3  67%    1/3  33%
      Operations [OPS]          6           4    5/6  83%    3/4  75%     2/4  50%    1/4  25%
        Care [HELP]             5           3    4/5  80%    2/3  67%     1/3  33%    1/3  33%
        Quality [QA]            1           1    1/1 100%    1/1 100%     1/1 100%    0/1   0%
    Together [HELP, WEB]        8           5    7/8  88%    4/6  67%     3/6  50%    2/6  33%

    Starters count for the unit that hired them, and only at milestones they've had time to reach.
    Planned ends and layoffs are left out of the milestones that they cut short.

    Why people left from 2025-01-01 to 2026-12-31

    Unit                  Departures  Resigned  Dismissed  Unknown  Planned  Layoff
    Whole organization             6         4          0        1        1       0
      Engineering [ENG]            2         2          0        0        0       0
        Web [WEB]                  2         2          0        0        0       0
      Operations [OPS]             4         2          0        1        1       0
        Care [HELP]                3         2          0        0        1       0
        Quality [QA]               1         0          0        1        0       0
    Together [HELP, WEB]           5         4          0        0        1       0

    Why those who started from 2025-01-01 to 2026-12-31 left in their first year

    Unit                  Left  Resigned  Dismissed  Unknown  Planned  Layoff  Top reason
    Whole organization       6         4          0        1        1       0  Hours (2)
      Engineering [ENG]      2         2          0        0        0       0  Better pay (1)
        Web [WEB]            2         2          0        0        0       0  Better pay (1)
      Operations [OPS]       4         2          0        1        1       0  Manager (1)
        Care [HELP]          3         2          0        0        1       0  Manager (1)
        Quality [QA]         1         0          0        1        0       0  -
    Together [HELP, WEB]     5         4          0        0        1       0  Hours (2)
    """
  expect trial_with_reasons.run("--together 'HELP, WEB'") == prints(expected)
}

test "without reasons, two tables have the row" with scenarios {
  expect together_cells(trial.run("--together WEB,HELP"))
    == ["1 8 0 1 0 5 1 0 4 0 1", "8 5 7/8 88% 4/7 57% 3/7 43% 2/7 29%"]
}

test "under the chart of the time, the row has what was below its units then" with scenarios {
  expect together_cells(trial.run("--chart then --together ENG,HELP"))
    == ["2 9 0 1 1 5 0 2 6 1 1", "9 6 8/9 89% 5/8 63% 4/8 50% 2/8 25%"]
  expect together_cells(trial.run("--chart then --together WEB,DESK"))
    == ["1 4 0 0 0 2 1 1 1 0 1", "4 2 4/4 100% 3/4 75% 3/4 75% 2/4 50%"]
}

test "the row is printed even if it's all zeros" with scenarios {
  expect together_cells(trial_with_reasons.run("--together LAB"))
    == ["0 0 0 0 0 0 0 0 0 0 0", "0 0 - - - -", "0 0 0 0 0 0", "0 0 0 0 0 0 -"]
}

test "a move between two listed units, or two places of one, stays inside the row" with scenarios {
  expect together_cells(trial.run("--together WEB,APP"))[0] == "1 4 0 0 0 2 0 0 3 1 1"
  expect together_cells(trial.run("--chart then --together DESK,HELP"))[0]
    == "0 5 0 1 0 3 0 0 3 0 0"
  expect together_cells(trial.run("--chart then --together QA"))[0] == "1 1 0 0 0 1 1 0 0 0 0"
}

test "a transfer between two listed units stays inside the row, even as the old team moves out"
    with scenarios {
  rows = "ann,WEB,staff,2024-01-01,,\nann,HELP,staff,2025-06-01,,"
  files = Files {
    chart: "{three_teams}\n2025-06-01,move,WEB,,OPS,",
    jobs: jobs_header_with_reason + rows,
    reasons: sample_reasons,
  }

  expect together_cells(files.run("--chart then --together ENG,HELP"))[0] == "1 0 0 0 0 0 0 0 1 1 0"
}

test "a listed unit that's inside another counts once" with scenarios {
  options = "--chart {each("today", "then")} --together"
  expect together_cells(trial_with_reasons.run("{options} WEB,ENG"))
    == together_cells(trial_with_reasons.run("{options} ENG"))
}

test "a unit can be listed once it has opened, even if that's after the period" with scenarios {
  options = "--chart {each("today", "then")} --to 2025-12-31 --together NEW"
  opens_today = Files { ..trial, chart: "{trial_chart}\n2026-12-31,open,NEW,New,," }
  expect together_cells(opens_today.run(options)) == ["0 0 0 0 0 0 0 0 0 0 0", "0 0 - - - -"]
  opens_tomorrow = Files { ..trial, chart: "{trial_chart}\n2027-01-01,open,NEW,New,," }
  expect opens_tomorrow.run(options)
    == refusal(2, ["--together: no unit has had the code NEW by today"])
}

test "today's chart accepts a split unit until its successors have all merged" with scenarios {
  split_into = "{trial_chart}\n2020-01-01,open,OLD,Old,,\n2021-01-01,split,OLD,,,"
  still_apart = Files { ..trial, chart: "{split_into}WEB;HELP" }
  expect still_apart.run("--together OLD").exit_code == 0
  merged = Files { ..trial, chart: "{split_into}DESK;HELP" }
  expect merged.run("--together OLD")
    == refusal(2, ["--together: OLD is counted as part of HELP, except under --chart then"])
}

test "a wrong --together stops it from starting" with scenarios {
  (options, message) = each(
    ("''", "--together: a code is empty"),
    ("WEB,", "--together: a code is empty"),
    ("'WEB, ,HELP'", "--together: a code is empty"),
    ("'WEB,HELP, WEB'", "--together: WEB is listed twice"),
    ("web", "--together: no unit has had the code web by today"),
    ("WEB,SALES --chart then", "--together: no unit has had the code SALES by today"),
    ("WEB,DESK", "--together: DESK is counted as part of HELP, except under --chart then"),
    ("WEB,HELP --changes", "--together can't be used with --changes"),
  )
  expect trial.run("--together {options}") == refusal(2, [message])
}

test "units that share a name keep their own rows, in order of their codes" with scenarios {
  files = Files {
    chart: "{chart_header}2020-01-01,open,B,Sales,,\n2020-01-01,open,A,Sales,,",
    jobs: "{jobs_header}ann,B,staff,2020-01-01,\nbo,A,staff,2020-01-01,",
  }

  printed = files.run("--chart {each("today", "then")}").stdout
  rows = printed.lines().filter(line => line.contains("Sales"))
  expect rows.map(line => line.words().list()[..3].join(" ")) == ["Sales [A] 1", "Sales [B] 1"]
}

test "without --as-of, today comes from the clock" with scenarios {
  example.on_machine(() => {
    today = time.date(Clock.now())
    expect run_command("jobs.csv chart.csv --to 9999-01-01")
      == refusal(2, ["--to is after today, {today}"])
  })
}

const warning =
  "retention: warning: --as-of is in the future, so this assumes that nobody else leaves\n"

test "an --as-of in the future keeps its output, and adds a warning" with scenarios {
  expected = """
    Date        Employee  Change  Detail
    2025-01-06  ada       hire    into ENG/WEB
    """
  files = Files { chart: two_divisions, jobs: "{jobs_header}ada,WEB,staff,2025-01-06," }
  expect files.run("--from 2025-01-01 --changes", today: "2999-12-31")
    == CommandResult { ..prints(expected), stderr: warning }
}

test "a run warns just if it succeeds with an --as-of after the computer's date" with scenarios {
  // The last zone can't be read, so UTC stands in for it.
  (setting, offset) = each(("UTC", 0h), ("EAST-14", 14h), ("WEST12", -12h), ("No/Where", 0h))
  options = each("", "--changes", "--chart then --reasons reasons.csv --together WEB")
  example_with_reasons.on_machine(() => {
    for _ in 0..6 {
      expect tasks.sleep(4h) == :woke
      for lead in [-1, 0, 1, 400] {
        as_of = later(time.date(Clock.now() + offset), lead)
        command = "TZ={setting} jobs.csv chart.csv --to 2026-12-31 --as-of {as_of} {options}"
        printed = run_command(command)
        expect printed.exit_code == 0 and printed.stderr == if lead > 0 { warning } else { "" }
      }
    }
  })
}

test "a run that fails, or has no --as-of, gives no warning" with scenarios {
  future = "jobs.csv chart.csv --as-of 2999-12-31"
  example.on_machine(() => {
    expect run_command("TZ={each("EAST-14", "WEST12")} jobs.csv chart.csv").stderr == ""
    lost = run_command("TZ=No/Where jobs.csv chart.csv")
    expect lost.exit_code == 2 and lost.stderr.ends_with(", so give today's date with --as-of\n")
    expect run_command("{future} --together X")
      == refusal(2, ["--together: no unit has had the code X by today"])

    process = start_command(future)
    process.close_output()
    expect process.wait_for_exit(1m) == 141 and process.stderr() == ""
  })

  mistaken = Files { chart: example.chart, jobs: "{jobs_header}ann,HR,staff,2025-01-01," }
  expect mistaken.run(today: "2999-12-31")
    == refusal(1, ["jobs.csv:2: HR isn't in the chart on 2025-01-01"])
}

test "mistakes in the records are reported with their file and line" with scenarios {
  rows = "ann,HR,staff,2025-01-01,\nbo,WEB,staff,2025-01-01,\n"
  files = Files { chart: example.chart, jobs: jobs_header + rows }
  expect files.run() == refusal(1, [
    "jobs.csv:2: HR isn't in the chart on 2025-01-01",
    "jobs.csv:3: WEB doesn't open until 2025-07-01",
  ])
  wrong_chart = Files { ..files, chart: "{chart_header}2025-01-01,close,HR,,,\n" }
  expect wrong_chart.run() == refusal(1, ["chart.csv:2: HR isn't in the chart on 2025-01-01"])
}

test "a ditto mark is refused in each of the three files" with scenarios {
  jobs_file = """
    employee,unit,type,start,end,note
    ada,WEB,staff,2025-01-06,,spring intake
    ben,WEB,staff,2025-01-06,,"
    cleo,WEB,staff,2025-01-06,2025-01-24,
    dev,WEB,staff,2025-01-06,,"
    """
  chart_rows = """
    2025-03-01,rename,WEB,",,
    2025-04-01,move,WEB,,TECH,
    2025-05-01,rename,APP,",,
    """
  list = "reason,kind,note\nManager,resigned,\"\nRole cut,layoff,\"\n"
  message = "a lone quote, such as a ditto mark, would join this line to the next"
  in_jobs = Files { chart: two_divisions, jobs: jobs_file }
  expect in_jobs.run() == refusal(1, ["jobs.csv:3: {message}"])

  in_chart = Files {
    chart: "{two_divisions}\n{chart_rows}",
    jobs: "{jobs_header}ada,WEB,staff,2025-01-06,",
  }

  expect in_chart.run() == refusal(1, ["chart.csv:7: {message}"])

  in_reasons = Files { chart: three_teams, jobs: jobs_header_with_reason, reasons: list }
  expect in_reasons.run() == refusal(1, ["reasons.csv:2: {message}"])
}

test "a missing file or a backward period stops it from starting" with scenarios {
  expect example.run("--from 2027-01-01")
    == refusal(2, ["--from is after the period's last day, 2026-12-31"])
  example.on_machine(() => {
    expect run_command("x chart.csv") == refusal(2, ["x: no such file or folder"])
    expect run_command("--help").stdout.contains("usage")
  })
}

test "a reader that goes away ends the tool with 141" with scenarios {
  example.on_machine(() => {
    process = start_command("jobs.csv chart.csv --as-of 2026-12-31")
    process.close_output()
    expect process.wait_for_exit(1m) == 141
  })
}
