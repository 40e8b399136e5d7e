// Runs the real main on a simulated machine, and tries it on the example. The tests in command/ use
// these helpers for the rest of the rules, with a file for each subject.
import tasks
import server/scenarios { CommandResult, run_command, start_command }
import ./samples { chart_header, jobs_header, jobs_header_with_reason, three_teams, two_divisions }
import ./simulation { later }

const example_jobs: [u8] = embed "../example/jobs.csv"
const example_chart: [u8] = embed "../example/chart.csv"
const example_reasons: [u8] = embed "../example/reasons.csv"
const report_today: [u8] = embed "../example/today.txt"
const report_then: [u8] = embed "../example/then.txt"
const report_why: [u8] = embed "../example/why.txt"
const report_together: [u8] = embed "../example/together.txt"

// All the files that a run can read.
pub data Files { chart: Text, jobs: Text, reasons: Text? = none }

// Plays a scene on a new machine that has just these files.
fn Files.on_machine(self, scene: fn()) {
  var files: List<(Str, [u8])> = [("chart.csv", @chart.bytes), ("jobs.csv", @jobs.bytes)]
  if @reasons is some(list) { files.push(("reasons.csv", list.bytes)) }
  scenarios.run(main, autostart: false, files: files, scene)
}

// Runs the command once on these files, with --reasons if there's a list of them. The machine's
// clock starts on 2027-03-01, unless it's set ahead.
pub fn Files.run(
  self,
  options: Str = "",
  today: Str = "2026-12-31",
  clock_ahead: Duration = 0s,
) -> CommandResult {
  list = if @reasons is none { "" } else { "--reasons reasons.csv" }
  var printed: CommandResult? = none
  @on_machine(() => {
    scenarios.move_clock(clock_ahead)
    printed = run_command("jobs.csv chart.csv --as-of {today} {list} {options}")
  })

  printed else panic("the scene has been played")
}

// The files in example/, which README.md shows.
pub const example = Files { chart: example_chart.utf8_lossy(), jobs: example_jobs.utf8_lossy() }
const example_with_reasons = Files { ..example, reasons: example_reasons.utf8_lossy() }

pub fn prints(lines: Str) -> CommandResult { CommandResult { stdout: "{lines}\n" } }

pub fn refusal(exit_code: u8, messages: [Str]) -> CommandResult {
  CommandResult { exit_code, stderr: messages.map(message => "retention: {message}\n").join("") }
}

// Returns the cells of each table's Together row, with single spaces between them.
pub fn together_cells(printed: CommandResult) -> List<Text> {
  expect printed.exit_code == 0 and printed.stderr == ""
  rows = printed.stdout.lines().filter(line => line.starts_with("Together ["))
  rows.map(row => (row.cut(']').1 else panic("it has a caption")).words().list().join(" "))
}

test "the example under each chart" with scenarios {
  expect example.run() == CommandResult { stdout: report_today.utf8_lossy() }
  expect example.run("--chart then") == CommandResult { stdout: report_then.utf8_lossy() }
}

test "the example with its reasons" with scenarios {
  expect example_with_reasons.run() == CommandResult { stdout: report_why.utf8_lossy() }
}

test "the example with two units together" with scenarios {
  expect example.run("--together WEB,HELP")
    == CommandResult { stdout: report_together.utf8_lossy() }
}

test "every change in the period is listed with its kind" with scenarios {
  expected = """
    Date        Employee  Change          Detail
    2025-07-01            reorganization  WEB opened as Web under ENG
    2025-07-01            reorganization  APP opened as Apps under ENG
    2025-07-01            reorganization  PROD split into WEB, APP
    2025-07-01  ben       reorganization  from ENG/PROD to ENG/WEB
    2025-07-01  fay       reorganization  from ENG/PROD to ENG/APP
    2025-09-01  fay       conversion      from intern to permanent
    2025-09-15  kai       hire            into ENG/WEB
    2025-10-06  eli       rehire          into OPS/HELP
    2025-11-03  jo        transfer        from OPS/HELP to ENG/QA
    2026-01-01            reorganization  FIELD merged into HELP
    2026-01-01  dev       reorganization  from OPS/FIELD to OPS/HELP
    2026-01-01  ivo       reorganization  from OPS/FIELD to OPS/HELP
    2026-02-28  ivo       departure       from OPS/HELP
    """
  expect example.run("--changes --from 2025-07-01 --to 2026-02-28") == prints(expected)
}

test "units that share a name keep their own rows, in order of their codes" with scenarios {
  files = Files {
    chart: "{chart_header}2020-01-01,open,B,Sales,,\n2020-01-01,open,A,Sales,,",
    jobs: "{jobs_header}ann,B,staff,2020-01-01,\nbo,A,staff,2020-01-01,",
  }

  printed = files.run("--chart {each("today", "then")}").stdout
  rows = printed.lines().filter(line => line.contains("Sales"))
  expect rows.map(line => line.words().list()[..3].join(" ")) == ["Sales [A] 1", "Sales [B] 1"]
}

test "without --as-of, today comes from the clock" with scenarios {
  example.on_machine(() => {
    today = time.date(Clock.now())
    expect run_command("jobs.csv chart.csv --to 9999-01-01")
      == refusal(2, ["--to is after today, {today}"])
  })
}

const warning =
  "retention: warning: --as-of is in the future, so this assumes that nobody else leaves\n"

test "an --as-of in the future keeps its output, and adds a warning" with scenarios {
  expected = """
    Date        Employee  Change  Detail
    2025-01-06  ada       hire    into ENG/WEB
    """
  files = Files { chart: two_divisions, jobs: "{jobs_header}ada,WEB,staff,2025-01-06," }
  expect files.run("--from 2025-01-01 --changes", today: "2999-12-31")
    == CommandResult { ..prints(expected), stderr: warning }
}

test "a run warns just if it succeeds with an --as-of after the computer's date" with scenarios {
  // The last zone can't be read, so UTC stands in for it.
  (setting, offset) = each(("UTC", 0h), ("EAST-14", 14h), ("WEST12", -12h), ("No/Where", 0h))
  options = each("", "--changes", "--chart then --reasons reasons.csv --together WEB")
  example_with_reasons.on_machine(() => {
    for _ in 0..6 {
      expect tasks.sleep(4h) == :woke
      for lead in [-1, 0, 1, 400] {
        as_of = later(time.date(Clock.now() + offset), lead)
        command = "TZ={setting} jobs.csv chart.csv --to 2026-12-31 --as-of {as_of} {options}"
        printed = run_command(command)
        expect printed.exit_code == 0 and printed.stderr == if lead > 0 { warning } else { "" }
      }
    }
  })
}

test "a run that fails, or has no --as-of, gives no warning" with scenarios {
  future = "jobs.csv chart.csv --as-of 2999-12-31"
  example.on_machine(() => {
    expect run_command("TZ={each("EAST-14", "WEST12")} jobs.csv chart.csv").stderr == ""
    lost = run_command("TZ=No/Where jobs.csv chart.csv")
    expect lost.exit_code == 2 and lost.stderr.ends_with(", so give today's date with --as-of\n")
    expect run_command("{future} --together X")
      == refusal(2, ["--together: no unit has had the code X by today"])

    process = start_command(future)
    process.close_output()
    expect process.wait_for_exit(1m) == 141 and process.stderr() == ""
  })

  mistaken = Files { chart: example.chart, jobs: "{jobs_header}ann,HR,staff,2025-01-01," }
  expect mistaken.run(today: "2999-12-31")
    == refusal(1, ["jobs.csv:2: HR isn't in the chart on 2025-01-01"])
}

test "mistakes in the records are reported with their file and line" with scenarios {
  rows = "ann,HR,staff,2025-01-01,\nbo,WEB,staff,2025-01-01,\n"
  files = Files { chart: example.chart, jobs: jobs_header + rows }
  expect files.run() == refusal(1, [
    "jobs.csv:2: HR isn't in the chart on 2025-01-01",
    "jobs.csv:3: WEB doesn't open until 2025-07-01",
  ])
  wrong_chart = Files { ..files, chart: "{chart_header}2025-01-01,close,HR,,,\n" }
  expect wrong_chart.run() == refusal(1, ["chart.csv:2: HR isn't in the chart on 2025-01-01"])
}

test "a ditto mark is refused in each of the three files" with scenarios {
  jobs_file = """
    employee,unit,type,start,end,note
    ada,WEB,staff,2025-01-06,,spring intake
    ben,WEB,staff,2025-01-06,,"
    cleo,WEB,staff,2025-01-06,2025-01-24,
    dev,WEB,staff,2025-01-06,,"
    """
  chart_rows = """
    2025-03-01,rename,WEB,",,
    2025-04-01,move,WEB,,TECH,
    2025-05-01,rename,APP,",,
    """
  list = "reason,kind,note\nManager,resigned,\"\nRole cut,layoff,\"\n"
  message = "a lone quote, such as a ditto mark, would join this line to the next"
  in_jobs = Files { chart: two_divisions, jobs: jobs_file }
  expect in_jobs.run() == refusal(1, ["jobs.csv:3: {message}"])

  in_chart = Files {
    chart: "{two_divisions}\n{chart_rows}",
    jobs: "{jobs_header}ada,WEB,staff,2025-01-06,",
  }

  expect in_chart.run() == refusal(1, ["chart.csv:7: {message}"])

  in_reasons = Files { chart: three_teams, jobs: jobs_header_with_reason, reasons: list }
  expect in_reasons.run() == refusal(1, ["reasons.csv:2: {message}"])
}

test "a missing file or a backward period stops it from starting" with scenarios {
  expect example.run("--from 2027-01-01")
    == refusal(2, ["--from is after the period's last day, 2026-12-31"])
  example.on_machine(() => {
    expect run_command("x chart.csv") == refusal(2, ["x: no such file or folder"])
    expect run_command("--help").stdout.contains("usage")
  })
}

test "a reader that goes away ends the tool with 141" with scenarios {
  example.on_machine(() => {
    process = start_command("jobs.csv chart.csv --as-of 2026-12-31")
    process.close_output()
    expect process.wait_for_exit(1m) == 141
  })
}
