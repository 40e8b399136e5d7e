// Judges whether two well-formed files contradict each other, slowly and straight from the words of
// README.md and NOTES.md. It uses none of the program's code.
import time { Date }
import ./simulation { later }

data ChartRow { line: Int, date: Date, change: Text, unit: Text, parent: Text, into: List<Text> }

data JobRow { line: Int, employee: Text, unit: Text, start: Date, end: Date? }

// A refusal may only name these lines of this file.
pub data Fault { file: Text, lines: List<Int> }

// Maps each open unit to its parent, or to "" at the top level.
type Parents = Map<Text, Text>

pub type Referee { chart: List<ChartRow>, jobs: List<JobRow>, max_gap: Int, today: Date }

pub fn Referee.new(chart_file: Str, jobs_file: Str, max_gap: Int, today: Date) -> Referee {
  var chart = List<ChartRow>(), jobs = List<JobRow>()
  for at, text in chart_file.lines()[1..] {
    [date, change, unit, _, parent, codes] = text.split(',').list() else panic("it's well formed")
    into: List<Text> = codes.split(';').filter(code => code != "").map(code => copy code)
    chart.push(ChartRow { line: at + 2, date: date_of(date), change, unit, parent, into })
  }

  for at, text in jobs_file.lines()[1..] {
    [employee, unit, _, start, end] = text.split(',').list() else panic("it's well formed")
    jobs.push(JobRow { line: at + 2, employee, unit, start: date_of(start), end: Date.parse(end) })
  }

  Referee { chart, jobs, max_gap, today }
}

pub fn date_of(text: Str) -> Date { Date.parse(text) else panic("it's well formed") }

// Returns none if the records have to be accepted.
pub fn Referee.fault(self) -> Fault? {
  // This one is a mistake even if it's still to come.
  absurd = @chart.filter(row => row.into == [row.unit])
  if not absurd.is_empty() {
    return Fault { file: "chart.csv", lines: absurd.map(row => row.line) }
  }

  var parents = Parents()
  for date in Set.of(@chart.map(row => row.date)).keys().sorted() {
    if date > @today { break }
    same_day = @chart.filter(row => row.date == date)
    after = parents_after(parents, same_day)
    var wrong = same_day.filter(row => not @is_allowed(row, parents, after))
    if wrong.is_empty() { wrong = same_day.filter(row => makes_loop(row, after)) }
    if not wrong.is_empty() {
      return Fault { file: "chart.csv", lines: wrong.map(row => row.line) }
    }

    parents = after
  }

  var wrong = @jobs.filter(job => job.end is some(end) and end < job.start)
  if wrong.is_empty() { wrong = @jobs.filter(job => @starts_during_another(job)) }
  if wrong.is_empty() {
    wrong = @jobs.filter(job => job.start <= @today and @lacks_unit(job))
  }

  if wrong.is_empty() {
    none
  } else {
    Fault { file: "jobs.csv", lines: wrong.map(job => job.line) }
  }
}

fn ChartRow.ends_unit(self) -> Bool {
  @change == "merge" or @change == "close" or @change == "split" and not @into.has(@unit)
}

fn ChartRow.stands_alone(self) -> Bool { @change == "open" or @ends_unit() }

fn parents_after(before: Parents, same_day: [ChartRow]) -> Parents {
  var after = copy before
  for row in same_day {
    if row.change == "open" or row.change == "move" and before.has(row.unit) {
      after[row.unit] = row.parent
    }
  }

  after.retain((code, _) => not same_day.any(row => row.unit == code and row.ends_unit()))
  for code in after.keys() {
    merger = same_day.first_where(row => row.change == "merge" and row.unit == after[code])
    if merger is some(row) { after[code] = row.into[0] }
  }

  after
}

fn Referee.is_allowed(self, row: ChartRow, before: Parents, after: Parents) -> Bool {
  others = @chart.filter(other => other.unit == row.unit and other.line != row.line)
  has_subject = if row.change == "open" {
    others.all(other => other.date > row.date)
  } else {
    before.has(row.unit)
  }

  has_rival = others.any(other => {
    other.date == row.date
      and (other.change == row.change or other.stands_alone() or row.stands_alone())
  })

  has_subject
    and not has_rival
    and (row.into + [row.parent]).all(code => code == "" or after.has(code))
    and not (row.ends_unit() and after.values().has(row.unit))
}

// Says whether the unit that the row changes, or the one that it merges into, is below itself.
fn makes_loop(row: ChartRow, after: Parents) -> Bool {
  var code = if row.change == "merge" { copy row.into[0] } else { copy row.unit }
  start = copy code
  for _ in 0..after.size {
    code = after.get(code) else return false
    if code == start { return true }
  }

  false
}

fn Referee.starts_during_another(self, job: JobRow) -> Bool {
  @jobs.any(other => {
    other.employee == job.employee
      and other.line != job.line
      and other.start <= job.start <= (other.end else other.start)
  })
}

fn Referee.is_open(self, code: Str, date: Date) -> Bool {
  so_far = @chart.filter(row => row.unit == code and row.date <= date)
  so_far.any(row => row.change == "open") and not so_far.any(row => row.ends_unit())
}

// Returns the job that the person goes on to without departing.
fn Referee.next_job(self, job: JobRow) -> JobRow? {
  following = @jobs.filter(other => other.employee == job.employee and other.start > job.start)
  next = try following.min_by(other => other.start)
  if job.end is some(end) and next.start > later(end, 1 + @max_gap) { none } else { next }
}

// Returns the last day up to today that's spent in this job, or in a bridged gap after it.
fn Referee.last_day(self, job: JobRow) -> Date {
  last = if @next_job(job) is some(next) { later(next.start, -1) } else { job.end else @today }
  min(last, @today)
}

fn ChartRow.sends_people_to(self, code: Text) -> Bool { @change == "close" or @into.has(code) }

// Follows the holder of a job through the chart. Returns none if they're left in a unit that ends.
fn Referee.unit_on(self, job: JobRow, date: Date) -> Text? {
  var code = copy job.unit, since = job.start
  for row in @chart.sorted_by(each => each.date) {
    if row.unit != code or not since < row.date <= date { continue }
    if row.change == "merge" {
      (code, since) = (row.into[0], row.date)
    } else if job.end is some(end)
        and end < row.date
        and @next_job(job) is some(next)
        and row.sends_people_to(next.unit)
        and @is_open(next.unit, row.date) {
      (code, since) = (next.unit, row.date)
    } else if row.ends_unit() {
      return none
    }
  }

  code
}

fn Referee.lacks_unit(self, job: JobRow) -> Bool {
  not @is_open(job.unit, job.start) or @unit_on(job, @last_day(job)) is none
}

// Lists everyone who starts a job on a day in another unit, which the chart doesn't send them to.
pub fn Referee.transferred_on(self, date: Date) -> List<Text> {
  @jobs
    .filter(job => {
      @next_job(job) is some(next)
        and next.start == date
        and @unit_on(job, later(date, -1)) is some(code)
        and code != next.unit
        and not @chart.any(
          row => row.date == date and row.unit == code and row.sends_people_to(next.unit)
        )
    })
    .map(job => job.employee)
    .sorted()
}

// Lists everyone who is employed on a day, as in "ann ENG/WEB". The records have to be valid.
pub fn Referee.whereabouts(self, date: Date) -> List<Text> {
  var parents = Parents()
  for same_day in @chart.sorted_by(row => row.date).chunks_by(row => row.date) {
    if same_day[0].date <= date { parents = parents_after(parents, same_day) }
  }

  @jobs
    .filter(job => job.start <= date <= @last_day(job))
    .map(job => {
      "{job.employee} {path(parents, @unit_on(job, date) else panic("the records are valid"))}"
    })
    .sorted()
}

fn path(parents: Parents, code: Str) -> Text {
  if parents[code] == "" { code } else { "{path(parents, parents[code])}/{code}" }
}
