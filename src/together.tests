import ./samples { chart_with, year_2025 }
import ./views { outline_of }

fn outline_with(rows: Str, codes: [Str]) -> List<Text> {
  org = chart_with(rows)
  listed = codes.map(code => org.find(code) else panic("it's in the sample"))
  outline_of(put_together(views.chart_of_the_time(org, year_2025()), listed).view)
}

test "a listed unit joins the row from wherever it sat" {
  expect outline_with("2025-06-01,move,WEB,,OPS,", ["WEB", "HELP"]) == [
    "Engineering",
    "-Apps",
    "Operations",
    "Together",
    "-Help Desk",
    "-Web, until 2025-05-31",
    "-Web",
  ]
}

test "a listed unit keeps the units below it, even those that are listed too" {
  expect outline_with("", ["WEB", "ENG"])
    == ["Operations", "-Help Desk", "Together", "-Engineering", "--Apps", "--Web"]
}
