import ./samples { chart_with, day, problems }

// Lists the units that are open on this date.
fn Chart.paths_on(self, date: Str) -> Text {
  open = @units.filter(unit => unit.is_open_on(day(date)))
  open.map(unit => @path(unit.place_on(day(date)))).sorted().join(" ")
}

fn problems_of(rows: Str) -> List<Text> {
  problems(() => { _ = chart_with(rows) })
}

test "a unit that moves takes its teams along, from that day" {
  chart = chart_with("2025-06-01,move,ENG,,OPS,")
  expect chart.paths_on("2025-05-31") == "ENG ENG/APP ENG/WEB OPS OPS/HELP"
  expect chart.paths_on("2025-06-01") == "OPS OPS/ENG OPS/ENG/APP OPS/ENG/WEB OPS/HELP"
}

test "a unit that moves back returns to its old place" {
  chart = chart_with("2025-06-01,move,WEB,,OPS,\n2025-07-01,move,WEB,,ENG,")
  web = chart.units[chart.find("WEB") else panic("it's in the sample")]
  expect web.place_on(day("2025-07-01")) == web.place_on(day("2025-05-31"))
}

test "a rename changes only the name" {
  chart = chart_with("2025-06-01,rename,WEB,Online,,")
  web = chart.units[chart.find("WEB") else panic("it's in the sample")]
  expect web.name_on(day("2025-05-31")) == "Web" and web.name_on(day("2025-06-01")) == "Online"
  expect web.places.size == 1
}

test "a merger takes the subunits that aren't moved elsewhere" {
  chart = chart_with("2025-06-01,merge,ENG,,,OPS\n2025-06-01,move,APP,,,")
  expect chart.paths_on("2025-06-01") == "APP OPS OPS/HELP OPS/WEB"
}

test "the order of one day's edits doesn't matter" {
  rows: List<Text> = [
    "2025-06-01,split,APP,,,IOS;WEB",
    "2025-06-01,open,IOS,iPhone,ENG,",
    "2025-06-01,move,ENG,,WEB,",
    "2025-06-01,move,WEB,,,",
  ]
  first = each(0..4)
  rotated = rows[first..] + rows[..first]
  chart = chart_with(each(rotated, rotated.reversed()).join("\n"))
  expect chart.paths_on("2025-06-01") == "OPS OPS/HELP WEB WEB/ENG WEB/ENG/IOS"
}

test "edits that are still to come are left out" {
  chart = chart_with("2025-06-01,close,WEB,,,", today: "2025-05-31")
  expect chart.units.all(unit => unit.ending is none)
}

test "an edit may only name units that are open" {
  expect problems_of("2025-06-01,close,HR,,,") == ["7: HR isn't in the chart on 2025-06-01"]
  expect problems_of("2025-06-01,move,WEB,,HR,") == ["7: HR isn't in the chart on 2025-06-01"]
  expect problems_of("2025-06-01,close,WEB,,,\n2025-07-01,rename,WEB,Online,,")
    == ["8: WEB closed on 2025-06-01"]
  expect problems_of("2025-06-01,merge,WEB,,,APP\n2025-06-01,merge,APP,,,HELP")
    == ["7: APP merged into HELP on 2025-06-01"]
}

test "a code stands for one unit, ever" {
  expect problems_of("2025-06-01,close,WEB,,,\n2025-07-01,open,WEB,Web,,")
    == ["8: the code WEB has been used before"]
}

test "one day's edits can't contradict each other" {
  expect problems_of("2025-06-01,move,WEB,,OPS,\n2025-06-01,move,WEB,,,")
    == ["8: line 7 also changes WEB that day"]
  expect problems_of("2025-06-01,close,WEB,,,\n2025-06-01,merge,WEB,,,APP")
    == ["8: line 7 also changes WEB that day"]
  expect problems_of("2025-06-01,move,WEB,,OPS,\n2025-06-01,rename,WEB,Online,,") == []
}

test "no unit is left without a parent, or below itself" {
  expect problems_of("2025-06-01,close,OPS,,,")
    == ["7: HELP is still under OPS, so move or close it by that day"]
  expect problems_of("2025-06-01,close,OPS,,,\n2025-06-01,close,HELP,,,") == []
  expect problems_of("2025-06-01,move,HELP,,WEB,\n2025-06-01,move,ENG,,WEB,")
    == ["8: ENG would be below itself"]
  expect problems_of("2025-06-01,merge,OPS,,,HELP") == ["7: HELP would be below itself"]
  expect problems_of("2025-06-01,merge,OPS,,,HELP\n2025-06-01,move,HELP,,,") == []
}
