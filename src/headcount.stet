// Counts each row's people at both ends of a period, and every way in and out between them.
import ./days { Period }
import ./employment { Employment, Move }
import ./tree { Tally, outside }
import ./views { View }

// The people who crossed a row's boundary for one cause.
pub data Crossings { arrived: Tally = Tally.new(), left: Tally = Tally.new() }

pub data Headcount {
  opening: Tally = Tally.new(),  // Those employed on the day before the period.
  hires: Tally = Tally.new(),
  rehires: Tally = Tally.new(),
  transfers: Crossings = Crossings {},
  reorganizations: Crossings = Crossings {},
  departures: Tally = Tally.new(),
  closing: Tally = Tally.new(),  // Those employed on its last day.

  // These two don't change a row's headcount.
  transfers_within: Tally = Tally.new(),
  conversions: Tally = Tally.new(),
}

pub fn count(staff: [Employment], view: View, period: Period) -> Headcount {
  var headcount = Headcount {}
  for person in staff { headcount.add_person(person, view, period) }
  headcount
}

fn Headcount.add_person(edit self, person: Employment, view: View, period: Period) {
  @opening.count_in(view.tree, row_on(person, view, period.from - 1))
  @closing.count_in(view.tree, row_on(person, view, period.to))

  if period.has(person.start) {
    edit starts = if person.is_rehire { @rehires } else { @hires }
    starts.count_in(view.tree, view.row_of(person.hired_into))
  }

  for at, move in person.moves {
    if period.has(move.day) { @add_move(view, view.row_of(person.place_after(at)), move) }
  }

  if person.departure is some(day) and period.has(day) {
    @departures.count_in(view.tree, view.row_of(person.last_place()))
  }

  for conversion in person.conversions {
    if period.has(conversion.day) {
      @conversions.count_in(view.tree, row_on(person, view, conversion.day))
    }
  }
}

fn Headcount.add_move(edit self, view: View, from: Int, move: Move) {
  to = view.row_of(move.to)
  match move.cause {
    :reorganization => @reorganizations.add(view.tree, from, to)
    :transfer => {
      @transfers.add(view.tree, from, to)
      @transfers_within.count_in(view.tree, view.tree.common_row(from, to))
    }
  }
}

fn Crossings.add(edit self, rows: tree.Tree, from: Int, to: Int) {
  @arrived.count_entry(rows, from, to)
  @left.count_entry(rows, to, from)
}

fn row_on(person: Employment, view: View, day: Int) -> Int {
  if person.is_employed_on(day) { view.row_of(person.place_on(day)) } else { outside }
}

// Says whether a row had anyone in it during the period, or on the day before.
pub fn Headcount.has_anyone(self, row: Int) -> Bool {
  ways_in = @hires.at(row)
    + @rehires.at(row)
    + @transfers.arrived.at(row)
    + @reorganizations.arrived.at(row)
  @opening.at(row) + ways_in > 0
}
