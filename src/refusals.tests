// Tries small sets of records, valid or not, and compares the outcome with the referee's.
import random
import ./chart
import ./classify
import ./edits
import ./input { Rejected }
import ./jobs
import ./referee { Referee, date_of }
import ./samples { chart_header, jobs_header }

// A holds B, which holds C, and D stands apart. N is a code that's still free.
const first_chart = """
  2025-06-01,open,A,Team,,
  2025-06-01,open,B,Team,A,
  2025-06-01,open,C,Team,B,
  2025-06-01,open,D,Team,,
  """
const codes: List<Text> = ["A", "B", "C", "D", "N"]

// Lists well-formed edits of every kind, without their dates.
fn edits_to(unit: Str) -> List<Text> {
  var rows: List<Text> = ["rename,{unit},Other,,", "close,{unit},,,"]
  for parent in codes + [""] {
    rows.push("move,{unit},,{parent},")
    if unit == "N" or parent == "" { rows.push("open,{unit},Team,{parent},") }
  }

  others = codes.filter(code => code != unit)
  for at, other in others {
    rows.push("merge,{unit},,,{other}")
    rows.push("split,{unit},,,{unit};{other}")
    rows.push("split,{unit},,,{other};{others[(at + 1) % others.size]}")
  }

  rows
}

// The records have to be refused at a line that's at fault, or else put everyone in the right place
// on every day, for the right cause. Returns whether they were accepted.
fn judge(chart_rows: Str, job_rows: Str, max_gap: Size = 0, today: Str = "2025-06-06") -> Bool {
  chart_file = "{chart_header}{first_chart}\n{chart_rows}"
  jobs_file = "{jobs_header}{job_rows}"
  expected = Referee(chart_file, jobs_file, max_gap, date_of(today))

  org = chart.build(edits.read_edits(chart_file), date_of(today).day_number()) catch e {
    expect_fault(expected, "chart.csv", e)
    return false
  }

  staff = classify.employments(
    jobs.read_spells(jobs_file, max_gap),
    org,
    date_of(today).day_number(),
  ) catch e {
    expect_fault(expected, "jobs.csv", e)
    return false
  }

  expect expected.fault() is none
  for date in date_of("2025-06-01").through(date_of(today)) {
    day = date.day_number()
    present = staff.filter(person => person.is_employed_on(day))
    expect present.map(person => "{person.employee} {org.path(person.place_on(day))}")
      == expected.whereabouts(date)

    transferred = expected.transferred_on(date)
    for person in present {
      causes = person.moves.filter(move => move.day == day).map(move => move.cause)
      if transferred.has(person.employee) {
        expect causes.count(cause => cause == :transfer) == 1
      } else if person.place_on(day) != person.place_on(day - 1) {
        expect causes == [:reorganization]
      } else {
        expect causes == []
      }
    }
  }

  true
}

fn expect_fault(expected: Referee, file: Str, refusal: Rejected) {
  fault = expected.fault() else panic("valid records were refused: {refusal.problems}")
  expect fault.file == file
  expect refusal.problems.size > 0 and refusal.problems.all(each => fault.lines.has(each.line))
}

test "any two edits to the chart, on one day or on two" {
  unit = codes[each(0..5)]
  second_date = each("2025-06-03", "2025-06-04")
  job_rows = "ann,C,staff,2025-06-01,\nbo,D,staff,2025-06-02,2025-06-03"
  var verdicts = Set<Bool>()
  for first in edits_to(unit) {
    for second in codes.flat_map(code => edits_to(code)) {
      _ = verdicts.add(judge("2025-06-03,{first}\n{second_date},{second}", job_rows))
    }
  }

  expect verdicts.size == 2
}

test "many edits on one day, each added to those that were accepted" (seed: u32) {
  choices = codes.flat_map(code => edits_to(code))
  var rng = random.new(seed), rows = List<Text>()
  for _ in 0..30 {
    var attempt = rows + ["2025-06-03,{choices[rng.below(choices.size)]}"]
    rng.shuffle(edit attempt)
    if not judge(attempt.join("\n"), "") { continue }
    for code in codes {
      _ = judge(attempt.join("\n"), "ann,{code},staff,2025-06-01,")
    }

    rows = attempt
  }
}

// Lists Ann's possible jobs in one unit, on the days around an edit of June 3.
fn jobs_in(unit: Str) -> List<Text> {
  var rows = List<Text>()
  for start in 1..=5 {
    rows.push("ann,{unit},staff,2025-06-0{start},")
    for end in start..=4 {
      rows.push("ann,{unit},staff,2025-06-0{start},2025-06-0{end}")
    }
  }

  rows
}

test "any two jobs of one person, around an edit to the chart" {
  change = each(
    "merge,C,,,D",
    "split,C,,,B;D",
    "split,C,,,C;D",
    "close,C,,,",
    "move,B,,D,",
    "open,N,Team,C,",
  )
  max_gap: Size = each(0, 1)
  today = each("2025-06-02", "2025-06-03", "2025-06-06")
  var verdicts = Set<Bool>()
  for first in jobs_in("C") {
    for second in jobs_in("C") + jobs_in("D") + jobs_in("N") {
      _ = verdicts.add(judge("2025-06-03,{change}", "{first}\n{second}", max_gap, today))
    }
  }

  expect verdicts.size == 2
}

// Ann's job in C ends on June 2, and her next starts on June 5.
fn judge_gap(chart_rows: Str, next_unit: Str, today: Str) -> Bool {
  job_rows = "ann,C,staff,2025-06-01,2025-06-02\nann,{next_unit},staff,2025-06-05,"
  judge(chart_rows, job_rows, 2, today)
}

test "any two edits in or beside a bridged gap, and any next job" {
  (first_day, second_day) = each((2, 3), (3, 3), (3, 4), (4, 5))
  today = each("2025-06-03", "2025-06-04", "2025-06-06")
  choices = edits_to("C") + edits_to("D") + ["open,N,Team,A,", "move,B,,D,"]
  var verdicts = Set<Bool>()
  for first in choices {
    for second in choices {
      rows = "2025-06-0{first_day},{first}\n2025-06-0{second_day},{second}"
      for unit in ["B", "C", "D", "N"] { _ = verdicts.add(judge_gap(rows, unit, today)) }
    }
  }

  // Nothing is refused for edits that are still to come.
  expect verdicts.has(true) and verdicts.has(false) == ("2025-06-0{first_day}" <= today)
}

test "many edits in or beside a bridged gap, and any next job" (seed: u32) {
  choices = codes.flat_map(code => edits_to(code))
  var rng = random.new(seed), rows = List<Text>()
  for _ in 0..30 {
    attempt = rows + ["2025-06-0{2 + rng.below(4)},{choices[rng.below(choices.size)]}"]
    if not judge(attempt.join("\n"), "") { continue }
    for code in codes {
      _ = judge_gap(attempt.join("\n"), code, "2025-06-0{2 + rng.below(5)}")
    }

    rows = attempt
  }
}
