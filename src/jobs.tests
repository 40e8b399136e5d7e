import ./samples { jobs_header, problems }

// Describes each spell as its employee, its kind and the lines of its jobs.
fn spells_of(rows: Str, max_gap: Size = 0) -> List<Text> {
  read_spells("{jobs_header}{rows}", max_gap).map(spell => {
    kind = if spell.is_rehire { "rehire" } else { "hire" }
    "{spell.first().employee} {kind} {spell.jobs.map(job => job.line)}"
  })
}

fn problems_of(text: Str) -> List<Text> {
  problems(() => { _ = read_spells(text) })
}

test "jobs with no day between them are one spell" {
  expect spells_of("ann,A,staff,2025-01-01,2025-01-31\nann,B,staff,2025-02-01,")
    == ["ann hire [2, 3]"]
}

test "a job with no end lasts until the next one" {
  expect spells_of("ann,A,staff,2025-01-01,\nann,B,staff,2025-06-01,") == ["ann hire [2, 3]"]
}

test "a day away makes the next job a rehire" {
  expect spells_of("ann,A,staff,2025-01-01,2025-01-31\nann,A,staff,2025-02-02,")
    == ["ann hire [2]", "ann rehire [3]"]
}

test "a gap that's short enough can be bridged" {
  weekend = "ann,A,staff,2025-01-01,2025-01-31\nann,B,staff,2025-02-03,"
  expect spells_of(weekend, max_gap: 2) == ["ann hire [2, 3]"]
  expect spells_of(weekend, max_gap: 1) == ["ann hire [2]", "ann rehire [3]"]
}

test "a gap is never bridged between two people, and an overlap never is" {
  longest: Size = 1 << 56
  expect spells_of("ann,A,staff,0000-01-01,0000-01-01\nann,A,staff,9999-12-31,", longest)
    == ["ann hire [2, 3]"]
  expect spells_of("ann,A,staff,2025-01-01,2025-01-31\nbo,A,staff,2025-02-01,", longest)
    == ["ann hire [2]", "bo hire [3]"]
  expect spells_of(
    "ann,A,staff,2025-01-01,9999-12-31\nann,B,staff,2025-02-01,",
    longest,
  ) fails input.Rejected { .. }
}

test "records may come in any order" {
  expect spells_of("bo,A,staff,2025-03-01,\nann,A,staff,2025-02-01,\nbo,B,staff,2025-01-01,")
    == ["ann hire [3]", "bo hire [4, 2]"]
}

test "a spreadsheet's habits are accepted" {
  text = "\u{feff}Name, End ,START,Type,Unit,Employee\r\n,,,,,\r\n\"Li, Ann\",,2025-01-01,staff, A ,7\r\n"
  [spell] = read_spells(text) else panic("there's one job")
  expect spell.first().unit == "A" and spell.first().employee == "7" and spell.end() is none
}

test "columns that aren't used may share a name" {
  text = "Note,employee,unit,type,start,end,{each("Note", "note")}\nx,ann,A,staff,2025-01-01,,y"
  expect problems_of(text) == []
}

test "a blank line is skipped, however many cells it has" {
  blank = each(" ", ",", ",,,,", ",,,,,,")
  expect problems_of("{blank}\n{jobs_header}ann,A,staff,2025-01-01,\n{blank}\n") == []
}

test "nobody has two jobs at once" {
  expect problems_of("{jobs_header}ann,A,staff,2025-01-01,2025-02-01\nann,B,staff,2025-02-01,")
    == ["3: ann still has the job on line 2 on 2025-02-01"]
  expect problems_of("{jobs_header}ann,A,staff,2025-01-01,\nann,A,staff,2025-01-01,")
    == ["3: ann still has the job on line 2 on 2025-01-01"]
}

test "every invalid row is reported" {
  rows = """
    ,A,staff,2025-01-01,
    bo,A,,2025-01-01,
    cy,A,staff,2025-02-30,
    di,A,staff,2025-02-01,2025-01-31
    ed,A,staff
    """
  expect problems_of("{jobs_header}{rows}") == [
    "2: the employee is missing",
    "3: the type is missing",
    "4: the start '2025-02-30' isn't a date such as 2026-03-01",
    "5: the job ends before it starts",
    "6: a row has a different number of cells than the header",
  ]
}

test "the header has to name every column" {
  expect problems_of("employee,unit,start\n") == ["1: the header has no column for type, end"]
  expect problems_of("") == ["1: the header has no column for employee, unit, type, start, end"]
}

test "the reason column is only needed, or looked at, if reasons are asked for" {
  twice = "employee,unit,type,start,end,reason,reason\n"
  expect problems_of(twice) == []
  expect problems(() => { _ = read_spells(twice, has_reasons: true) })
    == ["1: the header has more than one reason column"]
  expect problems(() => { _ = read_spells(jobs_header, has_reasons: true) })
    == ["1: the header has no column for reason"]
}

test "a column that's used can't be there twice" {
  expect problems_of("employee,unit,type,start,end,{each("start", " Start")}\n")
    == ["1: the header has more than one start column"]
}

test "a row of the wrong length doesn't hide later mistakes, but a stray quote does" {
  rows = """
    ann,A,staff
    Li, Bo,A,staff,2025-01-01,
    cy,A,,2025-01-01,
    di,A,st"aff,2025-01-01,
    ed,A,,2025-01-01,
    """
  found = problems_of("{jobs_header}{rows}")
  expect found.map(problem => copy problem.cut(':').0) == ["2", "3", "4", "5"]
}
