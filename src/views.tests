import ./samples { chart_with, year_2025 }

// Lists the rows below the root, with a dash for each level.
fn View.outline(self) -> List<Text> {
  @tree.in_reading_order(row => @labels[row].name)[1..].map(((row, depth)) => {
    label = @labels[row]
    "{"-".repeat(depth - 1)}{([label.name] + label.notes).join(", ")}"
  })
}

test "the chart of the time shows a team under each parent that it had" {
  org = chart_with("2025-06-01,move,WEB,,OPS,\n2025-07-01,rename,WEB,Online,,")
  expect chart_of_the_time(org, year_2025()).outline() == [
    "Engineering",
    "-Apps",
    "-Web, until 2025-05-31",
    "Operations",
    "-Help Desk",
    "-Online, was Web",
  ]
}

test "the chart of the time keeps units that ended, and knows no later names" {
  org = chart_with("2025-06-01,merge,WEB,,,APP\n2026-01-01,rename,APP,Digital,,")
  expect chart_of_the_time(org, year_2025()).outline()
    == ["Engineering", "-Apps", "-Web, until 2025-05-31", "Operations", "-Help Desk"]
}
