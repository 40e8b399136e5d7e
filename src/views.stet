// Decides which rows a report has, and which row each place in the chart is counted in.
import ./chart { Chart, PlaceId, Unit, UnitId }
import ./days { Day, Period }
import ./tree { Tree, holding_is_transitive, outside, root }

// The code is empty unless the row is a unit's.
pub data Label { code: Text = "", name: Text, notes: List<Text> = [] }

// What a row stands for. The whole organization and the Together row are counted just like a unit.
pub type Subject = everyone | together | unit(UnitId)

pub type View {
  pub readonly title: Text,
  pub readonly tree: Tree,
  pub readonly labels: List<Label>,
  pub readonly subjects: List<Subject>,  // What each row stands for.
  pub readonly rows: List<Int>,          // The row for each place.
  has_one_row_per_subject: Bool,
}
  where subjects.size == tree.size()
    and subjects.first() == :everyone
    and every row in rows { root <= row < tree.size() }
  claim if @has_one_row_per_subject {
    every j in 0..@subjects.size {
      every i in 0..j { @subjects[i] != @subjects[j] }
    }
  }

pub fn View.new(
  title: Str,
  take rows_tree: Tree,
  take labels: List<Label>,
  take subjects: List<Subject>,
  take rows: List<Int>,
) -> View {
  has_one_row_per_subject = Set.of(subjects).size == subjects.size
  View { title, tree: rows_tree, labels, subjects, rows, has_one_row_per_subject }
}

spec fn View.row_for(self, place: PlaceId) -> Int { @rows.get(Int(place)) else root }

// Says whether someone in this place is counted in this row.
pub spec fn View.holds(self, row: Int, place: PlaceId) -> Bool {
  claim if row == root { result }

  @tree.holds(row, @row_for(place))
}

// Says whether someone in this place is counted in this row, or in another row of the same unit.
pub spec fn View.unit_holds(self, row: Int, place: PlaceId) -> Bool {
  0 <= row < @subjects.size and @is_in(@row_for(place), @subjects[row])
}

spec fn View.is_in(self, inner: Int, subject: Subject) -> Bool {
  any row in 0..@subjects.size { @subjects[row] == subject and @tree.holds(row, inner) }
}

pub fn View.row_of(self, place: PlaceId) -> Int {
  claim every row: Int { @tree.holds(row, result) == @holds(row, place) }

  @rows[Int(place)]
}

// Says whether this is the row that holds `here` for a unit that holds `there` too, or is above
// one.
pub spec fn View.is_shared(self, row: Int, here: PlaceId, there: PlaceId) -> Bool {
  any inner in 0..@subjects.size {
    @tree.holds(row, inner) and @holds(inner, here) and @unit_holds(inner, there)
  }
}

// Returns the lowest row that holds `here`, and whose unit holds `there` too. If that unit has
// moved, it may hold `there` in another row.
pub fn View.lowest_shared_row(self, here: PlaceId, there: PlaceId) -> Int {
  claim every row: Int { @tree.holds(row, result) == @is_shared(row, here, there) }
  claim every row: Int {
    if @tree.holds(row, result) { @holds(row, here) }
  }

  // This is the same row that the search finds, and it's much quicker in a deep chart.
  if @has_one_row_per_subject {
    common = @tree.common_row(@row_of(here), @row_of(there))
    proof holding_is_transitive(@tree, common)
    return common
  }

  others = @subjects_holding(there)
  var lowest = @row_of(here)
  while not others.has(@subjects[lowest]) {
    invariant every row: Int {
      if @tree.holds(row, lowest) { @holds(row, here) }
    }

    invariant every row: Int {
      if @holds(row, here) and @unit_holds(row, there) { @tree.holds(row, lowest) }
    }

    lowest = @tree.parents[lowest]
  }

  proof holding_is_transitive(@tree, lowest)
  lowest
}

fn View.subjects_holding(self, place: PlaceId) -> List<Subject> {
  claim every row, subject in @subjects { result.has(subject) == @unit_holds(row, place) }

  var found = List<Subject>(), above = @row_of(place)
  while above != outside {
    invariant every subject: Subject {
      (found.has(subject) or @is_in(above, subject)) == @is_in(@row_for(place), subject)
    }

    found.push(@subjects[above])
    above = @tree.parents[above]
  }

  found
}

// It's false for a unit that's counted as part of another.
pub fn View.has_row_for(self, unit: UnitId) -> Bool { @subjects.has(:unit(unit)) }

// Says whether someone in this place is counted in any of the unit's rows.
pub spec fn View.counts_in(self, unit: UnitId, place: PlaceId) -> Bool {
  @is_in(@row_for(place), :unit(unit))
}

fn whole_organization() -> Label { Label { name: "Whole organization" } }

// Each place has its own row. So a team that moved is shown under each of its parents, for the time
// that it spent there, and every parent's figures follow from the rows below it.
pub fn chart_of_the_time(org: Chart, period: Period) -> View {
  var rows_tree = Tree.new(), subjects: List<Subject> = [:everyone], rows = List<Int>()
  for place in org.places {
    parent = if place.parent is some(above) { rows[Int(above)] } else { root }
    rows.push(rows_tree.add_row(parent))
    subjects.push(:unit(place.unit))
  }

  // A place that comes after the period has nobody in it, so its label is never shown.
  var labels = List.filled(rows_tree.size(), whole_organization())
  for unit in org.units {
    for at, entry in unit.places {
      if entry.day > period.to { break }
      vacated = unit.places.get(at + 1)?.day else unit.ending?.day

      // A unit that's carried back to an earlier place on the day that it ends spends no time
      // there.
      if vacated == entry.day and unit.places[..at].any(each => each.value == entry.value) { break }
      labels[rows[Int(entry.value)]] = label_of_the_time(unit, vacated, period)
    }
  }

  View("the chart of the time", rows_tree, labels, subjects, rows)
}

// Names a unit as it was last known in a place, which it left on `vacated`.
fn label_of_the_time(unit: Unit, vacated: Day?, period: Period) -> Label {
  last_day = if vacated is some(day) { min(day - 1, period.to) } else { period.to }
  name = unit.name_on(last_day)
  first_name = unit.name_on((period.from - 1).clamp(unit.opened, last_day))

  var notes = List<Text>()
  if first_name != name { notes.push("was {first_name}") }
  if last_day < period.to { notes.push("until {days.show(last_day)}") }
  Label { code: unit.code, name, notes }
}

// Each unit that's open today has a row, and the past is counted in those rows too.
//
// The past of a unit that was split can't be shared out among its successors, since those who had
// already left belong to none of them. It keeps its own row, and so does a unit that was closed.
pub fn todays_chart(org: Chart, today: Day) -> View {
  var rows_tree = Tree.new(), labels: List<Label> = [whole_organization()]
  var subjects: List<Subject> = [:everyone], unit_rows = Map<UnitId, Int>()
  for id in parents_and_successors_first(org, today) {
    unit = org.units[id]
    successors = unit.successors().map(successor => unit_rows[successor])
    if successors.first() is some(heir) and successors.all(row => row == heir) {
      unit_rows[id] = heir
      continue
    }

    var parent = successors.first()
      else if unit.parent is some(above) { unit_rows[above] } else { root }
    for row in successors { parent = rows_tree.common_row(parent, row) }
    unit_rows[id] = rows_tree.add_row(parent)
    labels.push(todays_label(unit, today))
    subjects.push(:unit(id))
  }

  rows = org.places.map(place => unit_rows[place.unit])
  View("the chart of {days.show(today)}", rows_tree, labels, subjects, rows)
}

// A successor outlives the unit that it succeeds, and a parent lasts at least as long as its child.
// Among units that last equally long, the parent's place comes first.
fn parents_and_successors_first(org: Chart, today: Day) -> List<UnitId> {
  var ids = List<UnitId>()
  for id: UnitId, _ in org.units { ids.push(id) }
  ids.sorted_by(id => {
    unit = org.units[id]
    gone: Int = if unit.ending is some(ending) { ending.day } else { today + 1 }
    (-gone, Int(unit.place_on(today)))
  })
}

fn todays_label(unit: Unit, today: Day) -> Label {
  var label = Label { code: unit.code, name: unit.name_on(today) }
  if unit.ending is some(ending) {
    fate = if ending.value is :closed { "closed" } else { "split" }
    label.notes.push("{fate} {days.show(ending.day)}")
  }

  label
}
