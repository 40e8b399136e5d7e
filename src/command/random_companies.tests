// Runs the command on random companies, and compares its answers with the slow model's, the
// referee's and each other.
import random
import server/scenarios { CommandResult }
import /src/main { Files, together_cells }
import /src/model { Question }
import /src/referee { Referee, date_of }
import /src/simulation { Company, later, simulate_company }
import /src/slips { Slip, with_clutter, with_malformed_rows, with_rows_shuffled, with_slip }

// Runs the command with the company's own --max-gap. The clock is past every date that's drawn, so
// that no --as-of is warned about.
fn run_for(company: Company, files: Files, options: Str, today: Str) -> CommandResult {
  files.run("--max-gap {company.max_gap} {options}", today, clock_ahead: 10 * 365 * 24h)
}

fn files_of(company: Company) -> Files {
  Files { chart: company.chart_file(), jobs: company.jobs_file() }
}

fn files_with_reasons(company: Company, edit rng: random.Rng) -> Files {
  Files {
    chart: company.chart_file(),
    jobs: company.jobs_file_with_reasons(edit rng),
    reasons: simulation.reasons_file(),
  }
}

// The days from a company's first to the period's, from that to its last, and from that to today.
data Timing { lead: Days, length: Days, wait: Days }
type Days = Int where 0 <= it <= 500

// Returns the same question under today's chart, and under the chart of the time.
fn under_each_chart(company: Company, timing: Timing, has_reasons: Bool = false) -> List<Question> {
  from = later(company.states[0].date, timing.lead)
  to = later(from, timing.length)
  today = later(to, timing.wait)
  [true, false].map(is_todays_chart => Question { from, to, today, is_todays_chart, has_reasons })
}

// Puts one of the model's questions to the command.
fn ask(company: Company, files: Files, question: Question) -> CommandResult {
  require question.has_reasons == (files.reasons is not none)

  which = if question.is_todays_chart { "today" } else { "then" }
  var options = "--from {question.from} --to {question.to} --chart {which}"
  if question.together != [] { options.add(" --together {question.together.join(",")}") }
  run_for(company, files, options, "{question.today}")
}

fn all_changes(company: Company, files: Files) -> CommandResult {
  run_for(company, files, "--changes --from 2024-01-01", today: "2035-01-01")
}

fn shuffled(files: Files, order: u32) -> Files {
  Files {
    ..files,
    chart: with_rows_shuffled(files.chart, order),
    jobs: with_rows_shuffled(files.jobs, order),
  }
}

test "a random company's records are accepted, and its changes are classified" (seed: u32)
    with scenarios {
  company = simulate_company(seed)
  listed = all_changes(company, shuffled(files_of(company), order: 0))
  expect listed.stderr == ""
  for kind in ["hire", "rehire", "transfer", "conversion", "departure"] {
    dates =
      listed.stdout.lines().filter(line => line.words().has(kind)).map(line => copy line[..10])
    expect dates == company.events.filter(event => event.kind == kind).map(event => "{event.date}")
  }
}

test "the whole report matches a slow model" (seed: u32, timing: Timing) with scenarios {
  company = simulate_company(seed)
  files = shuffled(files_of(company), order: 0)
  for question in under_each_chart(company, timing) {
    printed = ask(company, files, question)
    expect printed.stderr == ""
    expect model.printed_tables(printed.stdout) == model.expected_tables(company, question)
  }
}

test "the report with reasons matches the slow model too" (seed: u32, timing: Timing)
    with scenarios {
  company = simulate_company(seed)
  var rng = random.new(seed), totals = List<List<Text>>()
  files = Files {
    chart: company.chart_file(),
    jobs: with_clutter(company.jobs_file_with_reasons(edit rng), edit rng),
    reasons: with_clutter(simulation.reasons_file(), edit rng),
  }

  for question in under_each_chart(company, timing, has_reasons: true) {
    printed = ask(company, files, question)
    expect printed.stderr == ""
    tables = model.printed_tables(printed.stdout)
    expect tables == model.expected_tables(company, question)

    // The column alone changes nothing, and the option leaves the headcount table as it was.
    without_reasons = Question { ..question, has_reasons: false }
    plain = ask(company, files_of(company), without_reasons)
    expect ask(company, Files { ..files, reasons: none }, without_reasons) == plain
    expect printed.stdout.cut_text("Retention of").0 == plain.stdout.cut_text("Retention of").0

    all_four = [tables.headcount, tables.retention, tables.why_left, tables.why_left_early]
    totals.push(all_four.map(rows => rows.values()[0]))
  }

  expect totals[0] == totals[1]
}

test "with no reasons on record, the layoffs are just the slow model's" (seed: u32) with scenarios {
  company = simulate_company(seed)
  files = Files {
    chart: company.chart_file(),
    jobs: "{company.jobs_file()}\n".replace("\n", ",\n").replace("end,", "end,reason"),
    reasons: simulation.reasons_file(),
  }

  // On the day of a departure, a closure that would explain it may be still to come.
  for today in company.exits.map(exit => exit.date) {
    printed = run_for(company, files, "--changes --from 2024-01-01", "{today}")
    lines = printed.stdout.lines().map(line => line.words().list())
    departures = lines.filter(words => words.has("departure"))
    expect departures.map(words => "{words[0]} {words[1]} {words[words.size - 1]}")
      == model.unexplained_exits(company, today)
  }
}

// Returns the words of every line but the Together rows, whose caption may widen the first column.
fn other_lines(printed: CommandResult) -> List<Text> {
  lines = printed.stdout.lines().filter(line => not line.starts_with("Together ["))
  lines.map(line => line.words().list().join(" "))
}

test "any units together match the slow model, in any order, and change no other row" (
  seed: u32,
  timing: Timing,
) with scenarios {
  company = simulate_company(seed)
  var rng = random.new(seed)
  files = files_with_reasons(company, edit rng)
  for plain in under_each_chart(company, timing, has_reasons: true) {
    var codes = model.listable_codes(company, plain)
    rng.shuffle(edit codes)
    question = Question { ..plain, together: codes[..1 + rng.below(1 + rng.below(codes.size))] }

    printed = ask(company, files, question)
    expect model.printed_tables(printed.stdout) == model.expected_tables(company, question)
    expect other_lines(printed) == other_lines(ask(company, files, plain))
    backward = ask(company, files, Question { ..plain, together: question.together.reversed() })
    expect together_cells(backward) == together_cells(printed)

    all_codes = company.states[company.states.size - 1].teams.keys()
    if rng.choice(all_codes.filter(code => not codes.has(code))) is some(wrong) {
      refused = ask(company, files, Question { ..plain, together: [codes[0], wrong] })
      expect refused.exit_code == 2 and refused.stdout == "" and refused.stderr.words().has(wrong)
    }
  }
}

test "a unit with one row has the same figures when it's listed alone" (seed: u32, timing: Timing)
    with scenarios {
  company = simulate_company(seed)
  var rng = random.new(seed)
  files = files_with_reasons(company, edit rng)
  for drawn in under_each_chart(company, timing, has_reasons: true) {
    question = Question { ..drawn, today: date_of("2027-01-01") }
    plain = model.printed_tables(ask(company, files, question).stdout)
    rows = plain.headcount.keys()
    alone = rows[1..].filter(row => rows.count(other => other.last() == row.last()) == 1)
    row = rng.choice(alone) else continue

    // A table leaves out a unit that has nobody to count.
    own: List<Text> = [
      plain.headcount[row],
      plain.retention.get(row) else "0 0 - - - -",
      plain.why_left.get(row) else "0 0 0 0 0 0",
      plain.why_left_early.get(row) else "0 0 0 0 0 0 -",
    ]
    cells =
      together_cells(ask(company, files, Question { ..question, together: row.last_items(1) }))
    for at, line in own { expect " {line}".ends_with(" {cells[at]}") }
  }
}

test "the order of the rows in the files changes nothing in the report" (seed: u32) with scenarios {
  company = simulate_company(seed)
  files = files_of(company)
  for which in ["today", "then"] {
    options = "--from 2024-01-01 --chart {which}"
    expect run_for(company, shuffled(files, order: 1), options, today: "2026-01-01")
      == run_for(company, shuffled(files, order: 2), options, today: "2026-01-01")
  }
}

test "other columns, their order and blank lines change nothing" (seed: u32) with scenarios {
  company = simulate_company(seed)
  var rng = random.new(seed)
  cluttered = Files {
    jobs: with_clutter(company.jobs_file(), edit rng),
    chart: with_clutter(company.chart_file(), edit rng),
  }

  tidy = all_changes(company, files_of(company))
  expect tidy.exit_code == 0
  expect all_changes(company, cluttered) == tidy
}

// Expects a refusal of this file, with no report, and returns the lines that it names.
fn refused_lines(printed: CommandResult, file: Str) -> List<Int> {
  expect printed.exit_code == 1 and printed.stdout == "" and printed.stderr != ""
  printed.stderr.lines().map(message => {
    rest = message.strip_prefix("retention: {file}:") else panic("another file is blamed")
    rest.cut(':').0.to_int() else panic("a message has no line")
  })
}

test "a slip in a random company's records is refused just if it's a contradiction" (seed: u32)
    with scenarios {
  company = simulate_company(seed)
  var rng = random.new(seed)
  today = company.states[15 + rng.below(15)].date
  for file in ["jobs.csv", "chart.csv"] {
    for slip in Slip.all {
      var files = files_of(company)
      edit text = if file == "jobs.csv" { files.jobs } else { files.chart }
      text = with_slip(text, slip, edit rng)
      printed = run_for(company, files, "", "{today}")
      expected = Referee(files.chart, files.jobs, company.max_gap, today)
      if expected.fault() is some(fault) {
        expect refused_lines(printed, fault.file).all(line => fault.lines.has(line))
      } else {
        expect printed.exit_code == 0 and printed.stderr == ""
        total = model.printed_tables(printed.stdout).headcount.values()[0].words().list()
        closing = total[total.size - 3]
        expect closing == "{expected.whereabouts(today).size}"
      }
    }
  }
}

test "every job that has a listed reason and no end is named, and no other" (seed: u32)
    with scenarios {
  company = simulate_company(seed)
  var rng = random.new(seed), wrong = List<Int>()
  var files = files_with_reasons(company, edit rng)
  var rows: List<Text> = files.jobs.lines().map(row => copy row)
  for at, edit row in rows {
    job = copy row.cut_last(',').0
    if not job.ends_with(",") or rng.below(2) == 0 { continue }
    row = "{job},{simulation.reasons[rng.below(simulation.reasons.size)].0.upper_ascii()}"
    wrong.push(at + 1)
  }

  // This one is still to come, and makes sure that there's something to refuse.
  rows.push("gus,U0,staff,2030-01-01,,Manager")
  wrong.push(rows.size)

  files.jobs = rows.join("\n")
  expect refused_lines(run_for(company, files, "", today: "2025-01-01"), "jobs.csv") == wrong
}

test "every malformed row is named, even one that's still to come" (seed: u32) with scenarios {
  company = simulate_company(seed)
  var rng = random.new(seed)
  for file in ["jobs.csv", "chart.csv"] {
    var files = files_of(company)
    edit text = if file == "jobs.csv" { files.jobs } else { files.chart }
    (spoiled, lines) = with_malformed_rows(text, edit rng)
    text = spoiled
    expect refused_lines(run_for(company, files, "", today: "2025-01-01"), file) == lines
  }
}
