// Reads the chart file, in which each row is one dated edit to the organization chart.
import unicode
import ./days { Day }
import ./input { Row }

// Units are named by their codes, and one with no parent is at the top level.
pub type Action =
  | open(name: Text, parent: Text?)
  | rename(name: Text)
  | move(parent: Text?)
  | merge(into: Text)
  | split(into: List<Text>)
  | spin_off(into: List<Text>)  // A split that lists the unit itself, which stays open.
  | close

pub data Edit { line: Int, day: Day, unit: Text, action: Action }

// The words of the `change` column, and the other columns that each one uses.
table Verb | takes_name: Bool | takes_parent: Bool | takes_into: Bool {
  open     | true             | true               | false
  rename   | true             | false              | false
  move     | false            | true               | false
  merge    | false            | false              | true
  split    | false            | false              | true
  close    | false            | false              | false
}

// Returns the edits in order of date.
pub fn read_edits(text: Str) -> List<Edit> {
  columns = ["date", "change", "unit", "name", "parent", "into"]
  input.read_rows(text, columns, parse_edit).sorted_by(each => each.day)
}

fn parse_edit(row: Row) -> Edit {
  day = row.day("date")
  word = row.required("change")
  verb = Verb.from_name(word.lower_ascii())
    else fail row.problem("the change '{word}' isn't open, rename, move, merge, split or close")
  unit = row.required("unit")

  // Ignoring such a cell would hide a change that its author believes was made.
  uses = [("name", verb.takes_name), ("parent", verb.takes_parent), ("into", verb.takes_into)]
  for (column, is_used) in uses {
    if not is_used and not row.cell(column).is_empty() {
      fail row.problem("the {column} column has to be empty for '{verb.name}'")
    }
  }

  parent: Text? = if row.cell("parent").is_empty() { none } else { row.cell("parent") }
  action: Action = match verb {
    :open => :open(row.required("name"), parent)
    :rename => :rename(row.required("name"))
    :move => :move(parent)
    :merge => parse_merge(row, unit)
    :split => parse_split(row, unit)
    :close => :close
  }

  Edit { line: row.line(), day, unit, action }
}

fn parse_merge(row: Row, unit: Str) -> Action {
  into = row.cell("into")
  if into.is_empty() or into == unit { fail row.problem("a merge needs another unit to go into") }
  :merge(into)
}

fn parse_split(row: Row, unit: Str) -> Action {
  into: List<Text> = row.cell("into").split(';').map(code => copy unicode.trim(code))
  if into.size < 2 or into.has("") or Set.of(into).size < into.size {
    fail row.problem("a split needs two or more different units to go into, as in A;B")
  }

  if into.has(unit) { :spin_off(into.filter(code => code != unit)) } else { :split(into) }
}

// Says what happened to the unit, as in "merged into OPS".
pub fn Action.describe(self) -> Text {
  match self {
    :open(name, some(parent)) => "opened as {name} under {parent}"
    :open(name, none) => "opened as {name}"
    :rename(name) => "renamed {name}"
    :move(some(parent)) => "moved under {parent}"
    :move(none) => "moved to the top level"
    :merge(into) => "merged into {into}"
    :split(into) => "split into {into.join(", ")}"
    :spin_off(into) => "spun off {into.join(", ")}"
    :close => "closed"
  }
}
