import ./samples { chart_with, staff_of, year_2025 }

// Describes 2025 for each row that had anyone, leaving out the figures that are zero.
fn rows_of(chart_rows: Str, job_rows: Str) -> List<Text> {
  org = chart_with(chart_rows)
  view = views.chart_of_the_time(org, year_2025())
  headcount = count(staff_of(org, job_rows), view, year_2025())
  columns = [
    ("opening", headcount.opening),
    ("hires", headcount.hires),
    ("rehires", headcount.rehires),
    ("transfers in", headcount.transfers_in),
    ("reorganized in", headcount.reorganized_in),
    ("departures", headcount.departures),
    ("transfers out", headcount.transfers_out),
    ("reorganized out", headcount.reorganized_out),
    ("closing", headcount.closing),
    ("within", headcount.transfers_within),
    ("conversions", headcount.conversions),
  ]
  var lines = List<Text>()
  for row, label in view.labels {
    figures = columns.filter(((_, tally)) => tally.at(row) != 0)
    expect headcount.has_anyone(row) == not figures.is_empty()
    if figures.is_empty() { continue }
    code = if row == tree.root { "all" } else { label.code }
    lines.push("{code}: {figures.map(((title, tally)) => "{title} {tally.at(row)}").join(", ")}")
  }

  lines.sorted()
}

test "a transfer is neither an arrival nor a departure for the common parent" {
  expect rows_of("", "ann,WEB,staff,2024-01-01,\nann,APP,staff,2025-06-01,") == [
    "APP: transfers in 1, closing 1",
    "ENG: opening 1, closing 1, within 1",
    "WEB: opening 1, transfers out 1",
    "all: opening 1, closing 1, within 1",
  ]
}

test "a team that changes parent is neither hired nor lost" {
  expect rows_of("2025-06-01,move,WEB,,OPS,", "ann,WEB,staff,2024-01-01,") == [
    "ENG: opening 1, reorganized out 1",
    "OPS: reorganized in 1, closing 1",
    "WEB: opening 1, reorganized out 1",
    "WEB: reorganized in 1, closing 1",
    "all: opening 1, closing 1",
  ]
}

test "someone who stays behind as their team moves away never leaves its parent" {
  rows = "ann,WEB,staff,2024-01-01,\nann,APP,staff,2025-06-01,"
  expect rows_of("2025-06-01,move,WEB,,OPS,", rows) == [
    "APP: transfers in 1, closing 1",
    "ENG: opening 1, closing 1, within 1",
    "WEB: opening 1, transfers out 1",
    "all: opening 1, closing 1, within 1",
  ]
}

test "a transfer inside a unit that moves is a reorganization for its old and new parents" {
  edits = """
    2020-01-01,open,UI,Interface,WEB,
    2025-06-01,move,WEB,,OPS,
    2025-06-01,move,UI,,APP,
    2025-06-01,move,HELP,,WEB,
    """
  expect rows_of(edits, "ann,UI,staff,2024-01-01,\nann,HELP,staff,2025-06-01,") == [
    "ENG: opening 1, reorganized out 1",
    "HELP: transfers in 1, closing 1",
    "OPS: reorganized in 1, closing 1, within 1",
    "UI: opening 1, transfers out 1",
    "WEB: opening 1, reorganized out 1",
    "WEB: reorganized in 1, closing 1, within 1",
    "all: opening 1, closing 1, within 1",
  ]
}

test "a transfer between two units that swap ranks leaves neither of them" {
  edits = "2025-06-01,move,WEB,,,\n2025-06-01,move,ENG,,WEB,"
  expect rows_of(edits, "ann,WEB,staff,2024-01-01,\nann,ENG,staff,2025-06-01,") == [
    "ENG: opening 1, reorganized out 1",
    "ENG: reorganized in 1, closing 1, within 1",
    "WEB: opening 1, reorganized out 1",
    "WEB: reorganized in 1, closing 1, within 1",
    "all: opening 1, closing 1, within 1",
  ]
}

test "hires, rehires, departures and conversions count at every level" {
  rows = """
    ann,WEB,intern,2025-02-01,
    ann,WEB,staff,2025-03-01,2025-03-31
    ann,APP,staff,2025-06-01,
    """
  expect rows_of("", rows) == [
    "APP: rehires 1, closing 1",
    "ENG: hires 1, rehires 1, departures 1, closing 1, conversions 1",
    "WEB: hires 1, departures 1, conversions 1",
    "all: hires 1, rehires 1, departures 1, closing 1, conversions 1",
  ]
}

fn total_for_job(start: Str, end: Str) -> Text? {
  rows_of("", "ann,ENG,staff,{start},{end}").last()
}

test "a person counts from their first day through their last" {
  expect total_for_job("2024-01-01", "2024-12-30") is none
  expect total_for_job("2024-01-01", "2024-12-31") == "all: opening 1, departures 1"
  expect total_for_job("2024-12-31", "2025-12-31") == "all: opening 1, closing 1"
  expect total_for_job("2025-01-01", "2025-12-30") == "all: hires 1, departures 1"
  expect total_for_job("2025-12-31", "2025-12-31") == "all: hires 1, closing 1"
  expect total_for_job("2026-01-01", "") is none
}
