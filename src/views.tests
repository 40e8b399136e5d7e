import ./samples { chart_with, day, year_2025 }

// Lists the rows below the root, with a dash for each level.
pub fn outline_of(view: View) -> List<Text> {
  view.tree.in_reading_order(row => view.labels[row].name)[1..].map(((row, depth)) => {
    label = view.labels[row]
    "{"-".repeat(depth - 1)}{([label.name] + label.notes).join(", ")}"
  })
}

test "the chart of the time shows a team under each parent that it had" {
  org = chart_with("2025-06-01,move,WEB,,OPS,\n2025-07-01,rename,WEB,Online,,")
  expect outline_of(chart_of_the_time(org, year_2025())) == [
    "Engineering",
    "-Apps",
    "-Web, until 2025-05-31",
    "Operations",
    "-Help Desk",
    "-Online, was Web",
  ]
}

test "the chart of the time keeps units that ended, and knows no later names" {
  org = chart_with("2025-06-01,merge,WEB,,,APP\n2026-01-01,rename,APP,Digital,,")
  expect outline_of(chart_of_the_time(org, year_2025()))
    == ["Engineering", "-Apps", "-Web, until 2025-05-31", "Operations", "-Help Desk"]
}

test "a team that ends on the day its parent moves back isn't shown as having returned" {
  rows = "2025-03-01,move,ENG,,OPS,\n2025-09-01,move,ENG,,,\n2025-09-01,merge,WEB,,,OPS"
  outline = outline_of(chart_of_the_time(chart_with(rows), year_2025()))
  expect outline.filter(line => line.contains("Web"))
    == ["-Web, until 2025-02-28", "--Web, until 2025-08-31"]
}

fn today_after(rows: Str) -> List<Text> {
  outline_of(todays_chart(chart_with(rows), day("2026-12-31")))
}

// Returns the name of today's row for whoever was in WEB in 2024.
fn heir_of_web(rows: Str) -> Text {
  org = chart_with(rows)
  view = todays_chart(org, day("2026-12-31"))
  web = org.units[org.find("WEB") else panic("it's in the sample")]
  view.labels[view.row_of(web.place_on(day("2024-01-01")))].name
}

test "today's chart has today's names and parents" {
  rows = "2025-06-01,move,WEB,,OPS,\n2026-07-01,rename,WEB,Online,,"
  expect today_after(rows) == ["Engineering", "-Apps", "Operations", "-Help Desk", "-Online"]
  expect heir_of_web(rows) == "Online"
}

test "a merged unit's past follows every later merger" {
  rows = "2025-06-01,merge,WEB,,,APP\n2025-07-01,merge,APP,,,HELP"
  expect today_after(rows) == ["Engineering", "Operations", "-Help Desk"]
  expect heir_of_web(rows) == "Help Desk"
}

test "a split unit's past goes below the unit that holds its successors today" {
  split = "2025-06-01,split,WEB,,,APP;HELP"
  expect today_after(split)
    == ["Engineering", "-Apps", "Operations", "-Help Desk", "Web, split 2025-06-01"]
  expect today_after("{split}\n2025-07-01,move,APP,,OPS,")
    == ["Engineering", "Operations", "-Apps", "-Help Desk", "-Web, split 2025-06-01"]
}

test "a split is undone if its successors merge" {
  expect heir_of_web("2025-06-01,split,WEB,,,APP;HELP\n2025-07-01,merge,APP,,,HELP") == "Help Desk"
}

test "a unit that spins another off keeps its past" {
  expect heir_of_web("2025-06-01,split,WEB,,,WEB;HELP") == "Web"
}

test "a closed unit stays below its last parent" {
  expect today_after("2025-06-01,close,HELP,,,\n2025-06-01,close,OPS,,,") == [
    "Engineering",
    "-Apps",
    "-Web",
    "Operations, closed 2025-06-01",
    "-Help Desk, closed 2025-06-01",
  ]
  expect today_after("2025-06-01,close,HELP,,,\n2025-07-01,merge,OPS,,,ENG")
    == ["Engineering", "-Apps", "-Help Desk, closed 2025-06-01", "-Web"]
}

test "a merged unit has a row only under the chart of the time" {
  org = chart_with("2025-06-01,merge,WEB,,,APP")
  web = org.find("WEB") else panic("it's in the sample")
  expect chart_of_the_time(org, year_2025()).has_row_for(web)
  expect not todays_chart(org, day("2026-12-31")).has_row_for(web)
}
