// Decides which rows a report has, and which row each place in the chart is counted in.
import ./chart { Chart, PlaceId }
import ./days { Period }
import ./tree { Tree }

pub data Label { code: Text, name: Text, notes: List<Text> = [] }

pub type View {
  pub readonly title: Text,
  pub readonly tree: Tree,
  pub readonly labels: List<Label>,
  rows: List<Int>,
}

pub fn View.row_of(self, place: PlaceId) -> Int { @rows[Int(place)] }

fn whole_organization() -> Label { Label { code: "", name: "Whole organization" } }

// Each place has its own row. So a team that moved is shown under each of its parents, for the time
// that it spent there, and every parent's figures follow from the rows below it.
pub fn chart_of_the_time(org: Chart, period: Period) -> View {
  var rows_tree = Tree.new(), rows = List<Int>()
  for place in org.places {
    parent = if place.parent is some(above) { rows[Int(above)] } else { tree.root }
    rows.push(rows_tree.add_row(parent))
  }

  // A place that comes after the period has nobody in it, so its label is never shown.
  var labels = List.filled(rows_tree.size(), whole_organization())
  for unit in org.units {
    for at, entry in unit.places {
      if entry.day > period.to { break }
      vacated = unit.places.get(at + 1)?.day else unit.ending?.day
      labels[rows[Int(entry.value)]] = label_of_the_time(unit, vacated, period)
    }
  }

  View { title: "the chart of the time", tree: rows_tree, labels, rows }
}

// Names a unit as it was last known in a place, which it left on `vacated`.
fn label_of_the_time(unit: chart.Unit, vacated: days.Day?, period: Period) -> Label {
  last_day = if vacated is some(day) { min(day - 1, period.to) } else { period.to }
  name = unit.name_on(last_day)
  first_name = unit.name_on((period.from - 1).clamp(unit.opened, last_day))

  var notes = List<Text>()
  if first_name != name { notes.push("was {first_name}") }
  if last_day < period.to { notes.push("until {days.show(last_day)}") }
  Label { code: unit.code, name, notes }
}
