// The command line, the input files and the exit codes. No other module uses a port.
import cli
import io
import system
import time
import zone
import ./changes
import ./chart
import ./classify
import ./days { Day, Period }
import ./departures
import ./edits
import ./figures { Figures }
import ./input { Problem, Rejected }
import ./jobs
import ./leaving { Reasons }
import ./report
import ./together { WrongCode }
import ./views

// Reports headcount, transfers and early departures through a changing organization chart.
data Options {
  jobs_file: cli.File,  // CSV with the columns employee, unit, type, start, end
  chart_file: cli.File,  // CSV with the columns date, change, unit, name, parent, into
  chart: WhichChart = :today,  // the chart to report under
  from: time.Date?,  // the period's first day (default: January 1 of the year before --to)
  to: time.Date?,  // the period's last day (default: today)
  as_of: time.Date?,  // take this date to be today
  max_gap: Size = 0,  // count up to this many days between two jobs as employed
  // say why people left: CSV with the columns reason, kind (JOBS needs reason too)
  reasons: cli.File?,
  together: Text?,  // end each table with the total of these units, as in WEB,HELP
  changes: Bool,    // list every change in the period, in place of the report
}

Options is cli.Cli {
  jobs_file as "JOBS",
  chart_file as "CHART",
  chart as "--chart",
  from as "--from DATE",
  to as "--to DATE",
  as_of as "--as-of DATE",
  max_gap as "--max-gap DAYS",
  reasons as "--reasons FILE",
  together as "--together CODES"
}

type WhichChart = today | then

type Failure = invalid_records(file: Text, List<Problem>) | cannot_start(Text) | output_lost(Text)

fn main() -> u8 {
  options = cli.read<Options>("retention") catch e { return cli.report(e) }
  run(options) catch failure {
    return match failure {
      :invalid_records(file, problems) => {
        for problem in problems { _ = complain(1, "{file}:{problem.line}: {problem.message}") }
        1
      }
      :cannot_start(message) => complain(2, message)
      :output_lost(message) => complain(3, "the output is incomplete: {message}")
    }
  }

  if options.as_of is some(date) and is_in_future(date) {
    io.print_error(
      "retention: warning: --as-of is in the future, so this assumes that nobody else leaves"
    )
  }

  0
}

// Control characters are escaped, since a message may quote a cell.
fn complain(exit_code: u8, message: Str) -> u8 {
  io.report(exit_code, "retention: {system.unquoted_line(message)}")
}

fn run(options: Options) {
  // In every module, `today` is this date, which needn't be the computer's.
  today = if options.as_of is some(date) { date.day_number() } else { computer_date() }
  period = choose_period(options, today)
  codes = choose_codes(options)
  jobs_text = read_input(options.jobs_file)
  chart_text = read_input(options.chart_file)
  reasons = options.reasons.map(file => read_reasons(file))

  all_edits = blaming(options.chart_file, () => edits.read_edits(chart_text))
  org = blaming(options.chart_file, () => chart.build(all_edits, today))
  spells = blaming(
    options.jobs_file,
    () => jobs.read_spells(jobs_text, options.max_gap, has_reasons: reasons is not none),
  )
  staff = blaming(options.jobs_file, () => match reasons {
    some(list) => departures.explained_employments(spells, org, today, list, options.max_gap)
    none => classify.employments(spells, org, today)
  })

  output = if options.changes {
    changes.as_text(org, all_edits, staff, period, reasons)
  } else {
    view = match options.chart {
      :today => views.todays_chart(org, today)
      :then => views.chart_of_the_time(org, period)
    }

    together_row = codes.map(listed => {
      together.count(listed, org, staff, view, period, today, reasons) catch e {
        fail wrong_option(e)
      }
    })

    counted = Figures(staff, view, period, today, reasons)
    report.as_text(view, counted, together_row, period, today)
  }

  io.with_stdout(print => print(output)) catch e { fail Failure.output_lost("{e}") }
}

fn computer_date() -> Day {
  here = zone.local(system.time_zone()) catch e {
    fail Failure.cannot_start("{e}, so give today's date with --as-of")
  }

  here.to_local(Clock.now()).date.day_number()
}

// Giving --as-of is the way around a time zone that can't be read, so that mustn't stop this run.
fn is_in_future(date: time.Date) -> Bool {
  now = computer_date() catch _ { time.date(Clock.now()).day_number() }
  date.day_number() > now
}

fn choose_period(options: Options, today: Day) -> Period {
  to = options.to.map(date => date.day_number()) else today
  from = options.from.map(date => date.day_number()) else days.start_of_previous_year(to)
  if to > today {
    fail Failure.cannot_start("--to is after today, {days.show(today)}")
  }

  if from > to {
    fail Failure.cannot_start("--from is after the period's last day, {days.show(to)}")
  }

  Period { from, to }
}

fn choose_codes(options: Options) -> List<Text>? {
  text = try options.together
  if options.changes {
    fail Failure.cannot_start("--together can't be used with --changes")
  }

  together.read_codes(text) catch e { fail wrong_option(e) }
}

fn wrong_option(mistake: WrongCode) -> Failure { :cannot_start("--together: {mistake.message}") }

fn read_input(file: cli.File) -> Text {
  io.read_text(file.path()) catch e { fail Failure.cannot_start("{e.unquoted()}") }
}

fn read_reasons(file: cli.File) -> Reasons {
  text = read_input(file)
  blaming(file, () => leaving.read_reasons(text))
}

// Runs a step whose problems are mistakes in this file.
fn blaming<T: Owned>(file: cli.File, step: fn() -> T fails Rejected) -> T {
  step() catch e { fail Failure.invalid_records(file.text(), e.problems) }
}
