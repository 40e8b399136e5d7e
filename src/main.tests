// Runs the real main on a simulated machine, and tries it on the example. The tests in command/ use
// these helpers for the rest of the rules, with a file for each subject.
import server/scenarios { CommandResult, run_command, start_command }

const example_jobs: [u8] = embed "../example/jobs.csv"
const example_chart: [u8] = embed "../example/chart.csv"
const example_reasons: [u8] = embed "../example/reasons.csv"
const report_today: [u8] = embed "../example/today.txt"
const report_then: [u8] = embed "../example/then.txt"
const report_why: [u8] = embed "../example/why.txt"
const report_together: [u8] = embed "../example/together.txt"

// All the files that a run can read.
pub data Files { chart: Text, jobs: Text, reasons: Text? = none }

// Plays a scene on a new machine that has just these files.
pub fn Files.on_machine(self, scene: fn()) {
  var files: List<(Str, [u8])> = [("chart.csv", @chart.bytes), ("jobs.csv", @jobs.bytes)]
  if @reasons is some(list) { files.push(("reasons.csv", list.bytes)) }
  scenarios.run(main, autostart: false, files: files, scene)
}

// Runs the command once on these files, with --reasons if there's a list of them. The machine's
// clock starts on 2027-03-01, unless it's set ahead.
pub fn Files.run(
  self,
  options: Str = "",
  today: Str = "2026-12-31",
  clock_ahead: Duration = 0s,
) -> CommandResult {
  list = if @reasons is none { "" } else { "--reasons reasons.csv" }
  var printed: CommandResult? = none
  @on_machine(() => {
    scenarios.move_clock(clock_ahead)
    printed = run_command("jobs.csv chart.csv --as-of {today} {list} {options}")
  })

  printed else panic("the scene has been played")
}

// The files in example/, which README.md shows.
pub const example = Files { chart: example_chart.utf8_lossy(), jobs: example_jobs.utf8_lossy() }
pub const example_with_reasons = Files { ..example, reasons: example_reasons.utf8_lossy() }

pub fn prints(lines: Str) -> CommandResult { CommandResult { stdout: "{lines}\n" } }

pub fn refusal(exit_code: u8, messages: [Str]) -> CommandResult {
  CommandResult { exit_code, stderr: messages.map(message => "retention: {message}\n").join("") }
}

// Returns the cells of each table's Together row, with single spaces between them.
pub fn together_cells(printed: CommandResult) -> List<Text> {
  expect printed.exit_code == 0 and printed.stderr == ""
  rows = printed.stdout.lines().filter(line => line.starts_with("Together ["))
  rows.map(row => (row.cut(']').1 else panic("it has a caption")).words().list().join(" "))
}

test "the example under each chart" with scenarios {
  expect example.run() == CommandResult { stdout: report_today.utf8_lossy() }
  expect example.run("--chart then") == CommandResult { stdout: report_then.utf8_lossy() }
}

test "the example with its reasons" with scenarios {
  expect example_with_reasons.run() == CommandResult { stdout: report_why.utf8_lossy() }
}

test "the example with two units together" with scenarios {
  expect example.run("--together WEB,HELP")
    == CommandResult { stdout: report_together.utf8_lossy() }
}

test "every change in the period is listed with its kind" with scenarios {
  expected = """
    Date        Employee  Change          Detail
    2025-07-01            reorganization  WEB opened as Web under ENG
    2025-07-01            reorganization  APP opened as Apps under ENG
    2025-07-01            reorganization  PROD split into WEB, APP
    2025-07-01  ben       reorganization  from ENG/PROD to ENG/WEB
    2025-07-01  fay       reorganization  from ENG/PROD to ENG/APP
    2025-09-01  fay       conversion      from intern to permanent
    2025-09-15  kai       hire            into ENG/WEB
    2025-10-06  eli       rehire          into OPS/HELP
    2025-11-03  jo        transfer        from OPS/HELP to ENG/QA
    2026-01-01            reorganization  FIELD merged into HELP
    2026-01-01  dev       reorganization  from OPS/FIELD to OPS/HELP
    2026-01-01  ivo       reorganization  from OPS/FIELD to OPS/HELP
    2026-02-28  ivo       departure       from OPS/HELP
    """
  expect example.run("--changes --from 2025-07-01 --to 2026-02-28") == prints(expected)
}

test "a missing file or a backward period stops it from starting" with scenarios {
  expect example.run("--from 2027-01-01")
    == refusal(2, ["--from is after the period's last day, 2026-12-31"])
  example.on_machine(() => {
    expect run_command("x chart.csv") == refusal(2, ["x: no such file or folder"])
    expect run_command("--help").stdout.contains("usage")
  })
}

test "a reader that goes away ends the tool with 141" with scenarios {
  example.on_machine(() => {
    process = start_command("jobs.csv chart.csv --as-of 2026-12-31")
    process.close_output()
    expect process.wait_for_exit(1m) == 141
  })
}
