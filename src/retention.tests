import ./chart { Chart }
import ./samples { chart_with, day, staff_of, staff_with_reasons, year_2025 }

fn retention_of(job_rows: Str, today: Str = "2026-12-31", code: Str = "WEB") -> Text {
  org = chart_with("", today)
  describe(staff_of(org, job_rows, today), org, today, code)
}

fn retention_with_reasons(job_rows: Str) -> Text {
  org = chart_with("")
  describe(staff_with_reasons(org, job_rows), org, "2026-12-31", "WEB")
}

// Describes the starters of 2025 in one row, at each milestone.
fn describe(staff: [Employment], org: Chart, today: Str, code: Str) -> Text {
  view = views.todays_chart(org, day(today))
  row = view.labels.find_where(label => label.code == code) else panic("it's in the sample")
  shares = Milestone.all.map(milestone => {
    outcome = at_milestone(staff, view, year_2025(), milestone, day(today))
    "{outcome.retained.at(row)}/{outcome.eligible.at(row)}"
  })

  "{shares.join(" ")}, {early_departures(staff, view, year_2025()).at(row)} early"
}

test "a milestone is reached by being employed on its day" {
  expect retention_of("ann,WEB,staff,2025-01-01,2025-01-30") == "0/1 0/1 0/1 0/1, 1 early"
  expect retention_of("ann,WEB,staff,2025-01-01,2025-01-31") == "1/1 0/1 0/1 0/1, 1 early"
  expect retention_of("ann,WEB,staff,2025-01-01,2025-03-31") == "1/1 0/1 0/1 0/1, 1 early"
  expect retention_of("ann,WEB,staff,2025-01-01,2025-04-01") == "1/1 1/1 0/1 0/1, 1 early"
  expect retention_of("ann,WEB,staff,2025-01-01,2025-06-30") == "1/1 1/1 0/1 0/1, 1 early"
  expect retention_of("ann,WEB,staff,2025-01-01,2025-07-01") == "1/1 1/1 1/1 0/1, 1 early"
  expect retention_of("ann,WEB,staff,2025-01-01,2025-12-31") == "1/1 1/1 1/1 0/1, 1 early"
  expect retention_of("ann,WEB,staff,2025-01-01,2026-01-01") == "1/1 1/1 1/1 1/1, 0 early"
}

test "recent hires are left out of a milestone, whether or not they have left" {
  rows = "ann,WEB,staff,2025-12-01,\nbo,WEB,staff,2025-12-01,2025-12-05"
  expect retention_of(rows, today: "2025-12-30") == "0/0 0/0 0/0 0/0, 1 early"
  expect retention_of(rows, today: "2025-12-31") == "1/2 0/0 0/0 0/0, 1 early"
}

test "a transfer or a conversion is no loss, and a later departure is the hiring unit's" {
  rows = "ann,WEB,intern,2025-01-01,\nann,HELP,staff,2025-01-15,2025-08-01"
  expect retention_of(rows) == "1/1 1/1 1/1 0/1, 1 early"
  expect retention_of(rows, code: "ENG") == "1/1 1/1 1/1 0/1, 1 early"
  expect retention_of(rows, code: "HELP") == "0/0 0/0 0/0 0/0, 0 early"
}

test "a rehire starts again, and doesn't make up for the first departure" {
  expect retention_of("ann,WEB,staff,2025-01-01,2025-01-10\nann,WEB,staff,2025-01-20,")
    == "1/2 1/2 1/2 1/2, 1 early"
}

test "a planned end or a layoff counts at the milestones it reached, and at no others" {
  reason = each("Term ended", "Role cut")
  (end, expected) = each(
    ("2025-01-30", "0/0 0/0 0/0 0/0, 1 early"),
    ("2025-01-31", "1/1 0/0 0/0 0/0, 1 early"),
    ("2025-12-31", "1/1 1/1 1/1 0/0, 1 early"),
    ("2026-01-01", "1/1 1/1 1/1 1/1, 0 early"),
  )
  expect retention_with_reasons("ann,WEB,staff,2025-01-01,{end},{reason}") == expected
}

test "any other departure is a loss" {
  reason = each("Manager", "Failed probation", "")
  expect retention_with_reasons("ann,WEB,staff,2025-01-01,2025-01-31,{reason}")
    == "1/1 0/1 0/1 0/1, 1 early"
}

test "only those who started in the period count" {
  expect retention_of("ann,WEB,staff,2024-12-31,2025-01-10\nbo,WEB,staff,2026-01-01,2026-01-02")
    == "0/0 0/0 0/0 0/0, 0 early"
}

expect Milestone.year_1.day(day("2024-02-29")) == day("2025-02-28")
expect Milestone.months_6.day(day("2025-08-31")) == day("2026-02-28")
expect Milestone.all.all(milestone => milestone.day(day("9999-12-31")) is none)

expect percent(2, 3) == 67 and percent(1, 8) == 13
expect percent(999, 1000) == 99 and percent(1, 1000) == 1
expect percent(3, 3) == 100 and percent(0, 3) == 0
