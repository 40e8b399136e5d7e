import ./samples { chart_with, problems, staff_of, staff_with_reasons }

fn kinds_of(chart_rows: Str, job_rows: Str, max_gap: Size = 0) -> List<leaving.Kind> {
  staff_with_reasons(chart_with(chart_rows), job_rows, max_gap).map(person => person.why_left.kind)
}

test "with no gap allowed, an empty reason is a layoff only on the day that the person's own unit closes" {
  job = "ann,WEB,staff,2025-01-01,2025-05-31,"
  expect kinds_of("2025-06-01,close,WEB,,,", job) == [:layoff]
  expect kinds_of("2025-06-01,close,WEB,,,", "{job}Term ended") == [:planned]
  expect kinds_of("2025-05-31,merge,WEB,,,APP\n2025-06-01,close,APP,,,", job) == [:layoff]
  expect kinds_of("2025-06-02,close,WEB,,,", job) == [:unknown]
  other = each("close,APP,,,", "merge,WEB,,,APP", "split,WEB,,,APP;HELP")
  expect kinds_of("2025-06-01,{other}", job) == [:unknown]
}

test "a later closure makes a layoff within the gap, unless the person's unit ends another way" {
  job = "ann,WEB,staff,2025-01-01,2025-05-31,"
  date = each(1..=4)
  max_gap: Size = each(0, 1, 2, 1 << 56)
  closure = "2025-06-0{date},close,WEB,,,"
  expect kinds_of(closure, job, max_gap) == [if date - 1 <= max_gap { :layoff } else { :unknown }]
  expect kinds_of(closure, "{job}Manager", max_gap) == [:resigned]
  for other in ["merge,WEB,,,APP", "split,WEB,,,APP;HELP", "split,WEB,,,WEB;APP"] {
    expect kinds_of("2025-06-0{date},{other}\n2025-06-0{date + 1},close,APP,,,", job, max_gap)
      == [:unknown]
  }
}

test "without a list of reasons, a closure makes no layoff" {
  staff = staff_of(chart_with("2025-06-01,close,WEB,,,"), "ann,WEB,staff,2025-01-01,2025-05-31")
  expect staff[0].why_left.kind == :unknown
}

test "a wrong reason is refused whatever its date, and hides no conflict with the chart" {
  rows = """
    ann,WEB,staff,2021-01-01,2021-01-31,Retired
    ann,WEB,staff,2025-01-01,9999-12-31,Current
    bo,NEW,staff,2027-01-01,2027-01-31,Retired
    bo,NEW,staff,2028-01-01,,MANAGER
    cy,HR,staff,2025-01-01,2025-01-31,Retired
    """
  expect problems(() => { _ = kinds_of("", rows) }) == [
    "2: the reason 'Retired' isn't in the list of reasons",
    "3: the reason 'Current' isn't in the list of reasons",
    "4: the reason 'Retired' isn't in the list of reasons",
    "5: the job has the leaving reason 'Manager', but no end",
    "6: the reason 'Retired' isn't in the list of reasons",
    "6: HR isn't in the chart on 2025-01-01",
  ]
}

test "the reason on a job that leads to another is ignored, even if that one is still to come" {
  end = each("", "2026-12-30", "2027-01-01")
  reason = if end == "" { "Promotion" } else { each("Role cut", "Promotion") }
  rows = "ann,WEB,staff,2025-01-01,{end},{reason}\nann,APP,staff,2027-01-02,,"
  [ann] = staff_with_reasons(chart_with(""), rows, max_gap: 2) else panic("she never leaves")
  expect ann.departure is none and ann.why_left == Leaving {}
}

test "a listed reason is refused on each job with no end, even one that's still to come" {
  rows = """
    ann,WEB,staff,2025-01-01,,Role cut
    ann,APP,staff,2027-01-02,,manager
    ann,WEB,staff,2028-01-01,2028-01-31,Retired
    """
  expect problems(() => { _ = kinds_of("", rows) }) == [
    "2: the job has the leaving reason 'Role cut', but no end",
    "3: the job has the leaving reason 'Manager', but no end",
    "4: the reason 'Retired' isn't in the list of reasons",
  ]
}
