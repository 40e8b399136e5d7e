// The Together row, which totals the units that --together lists. They're put below one more unit,
// in a view of their own, and that unit is then counted like any other.
import unicode
import ./chart { Chart, PlaceId, UnitId }
import ./days { Day, Period }
import ./employment { Employment }
import ./figures { Figures }
import ./leaving { Reasons }
import ./tree { Tree, root }
import ./views { Label, View }

pub data WrongCode { message: Text }

pub fn read_codes(text: Str) -> List<Text> {
  var codes = Set<Text>()
  for part in text.split(',') {
    code = unicode.trim(part)
    if code.is_empty() { fail WrongCode { message: "a code is empty" } }
    if not codes.add(code) { fail WrongCode { message: "{code} is listed twice" } }
  }

  codes.keys()
}

// Of these figures, only those at `row` are meant to be shown.
pub data TogetherRow { caption: Text, figures: Figures, row: Int }

// Counts the units with these codes, and all that's below them in the view, as one.
pub fn count(
  codes: [Text],
  org: Chart,
  staff: [Employment],
  view: View,
  period: Period,
  today: Day,
  reasons: Reasons?,
) -> TogetherRow {
  together = TogetherView(codes, org, view)
  direct = staff.map(person => without_detours(person, together))
  TogetherRow {
    caption: "Together [{codes.join(", ")}]",
    figures: Figures(direct, together.view, period, today, reasons),
    row: together_row,
  }
}

// A view in which `together_row` holds the listed units. In any other, that's an ordinary row.
type TogetherView { view: View }

// It comes straight after the root, since a row has to be ahead of those below it.
const together_row = 1

spec fn TogetherView.holds(self, place: PlaceId) -> Bool { @view.holds(together_row, place) }

fn TogetherView.includes(self, place: PlaceId) -> Bool {
  claim result == @holds(place)

  @view.tree.common_row(together_row, @view.row_of(place)) == together_row
}

fn TogetherView.new(codes: [Text], org: Chart, view: View) -> TogetherView {
  // The row holds just the places that a listed unit does, whatever the order of the codes.
  claim if succeeds {
    every place: PlaceId {
      result.holds(place)
        == any code in codes { org.find(code) is some(id) and view.counts_in(id, place) }
    }
  }

  claim succeeds == every code in codes { org.find(code) is some(id) and view.has_row_for(id) }

  listed = codes.map(code => find_unit(code, org, view))
  put_together(view, listed)
}

fn find_unit(code: Str, org: Chart, view: View) -> UnitId {
  claim if succeeds { org.find(code) == result }
  claim succeeds == (org.find(code) is some(id) and view.has_row_for(id))

  id = org.find(code) else fail WrongCode { message: "no unit has had the code {code} by today" }
  if not view.has_row_for(id) {
    heir = view.labels[view.row_of(org.units[id].places[0].value)].code
    fail WrongCode { message: "{code} is counted as part of {heir}, except under --chart then" }
  }

  id
}

// The listed units keep the rows below them, listed or not, since those decide whether a transfer
// counts as a reorganization.
fn put_together(view: View, listed: [UnitId]) -> TogetherView {
  claim every place: PlaceId {
    result.holds(place) == any id in listed { view.counts_in(id, place) }
  }

  var rows_tree = Tree.new(), is_inside: List<Bool> = [false]
  _ = rows_tree.add_row(root)
  for row in 1..view.tree.size() {
    invariant rows_tree.size() == row + 1 and is_inside.size == row
    invariant every done in 0..row {
      is_inside[done] == is_in_any(view, listed, done)
        and is_inside[done] == rows_tree.holds(together_row, renumbered(done))
    }

    parent = view.tree.parents[row]
    is_listed = view.subjects[row] is :unit(id) and listed.has(id)
    is_topmost = is_listed and not is_inside[parent]
    _ = rows_tree.add_row(if is_topmost { together_row } else { renumbered(parent) })
    is_inside.push(is_listed or is_inside[parent])
  }

  var labels = view.labels, subjects = view.subjects
  labels.insert(together_row, Label { name: "Together" })
  subjects.insert(together_row, :together)
  rows = view.rows.map(row => renumbered(row))
  TogetherView { view: View(view.title, rows_tree, labels, subjects, rows) }
}

// Makes room for `together_row`.
fn renumbered(row: Int) -> Int {
  if row < together_row { row } else { row + 1 }
}

spec fn is_in_any(view: View, listed: [UnitId], inner: Int) -> Bool {
  any row in 0..view.subjects.size {
    is_row_of_any(view, listed, row) and view.tree.holds(row, inner)
  }
}

spec fn is_row_of_any(view: View, listed: [UnitId], row: Int) -> Bool {
  view.subjects.get(row) is some(:unit(id)) and listed.has(id)
}

// A transfer on the day of a reorganization may be two moves. The stop between them is inside every
// unit that holds both ends, but if those are in different listed units, it may be outside them
// all. So that the row doesn't lose and regain the person, the first move then goes all the way.
pub fn without_detours(person: Employment, together: TogetherView) -> Employment {
  // Only a stop within a day changes, so the person ends each day where they really were.
  claim identical(result, Employment { ..person, moves: result.moves })
  claim result.moves.size == person.moves.size
  claim every at, move in person.moves {
    result.moves[at].day == move.day
      and result.moves[at].cause == move.cause
      and (result.moves[at].to == move.to or person.moves.get(at + 1)?.day == move.day)
  }

  // A stop is moved just if the row holds the places on both sides of it, and it's moved into the
  // row.
  claim every at, move in person.moves {
    if is_passing_stop(person, together, at) {
      together.holds(result.moves[at].to)
    } else {
      result.moves[at] == move
    }
  }

  var moves = person.moves
  for at in 1..person.moves.size {
    second = person.moves[at]
    if person.moves[at - 1].day == second.day
        and together.includes(person.place_after(at - 1))
        and together.includes(second.to) {
      moves[at - 1].to = second.to
    }
  }

  Employment { ..person, moves }
}

spec fn is_passing_stop(person: Employment, together: TogetherView, at: Int) -> Bool {
  0 <= at < person.moves.size - 1
    and person.moves[at].day == person.moves[at + 1].day
    and together.holds(person.place_after(at))
    and together.holds(person.moves[at + 1].to)
}
