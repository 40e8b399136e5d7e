// What each column of the headcount means, and the proof that the columns balance.
part of headcount

spec fn is_in(person: Employment, view: View, row: Int, day: Int) -> Bool {
  person.is_employed_on(day) and is_placed_in(person, view, row, day, person.moves.size)
}

spec fn is_placed_in(person: Employment, view: View, row: Int, day: Int, move_count: Int) -> Bool {
  view.holds(row, person.place_among(move_count, day))
}

spec fn starts_in(person: Employment, view: View, period: Period, row: Int) -> Bool {
  period.has(person.start) and view.holds(row, person.hired_into)
}

pub spec fn departs_from(person: Employment, view: View, period: Period, row: Int) -> Bool {
  person.departure is some(day) and period.has(day) and view.holds(row, person.last_place())
}

// Says whether each of the person's moves in the period has both ends in the row, or neither.
spec fn stays_on_one_side(person: Employment, view: View, period: Period, row: Int) -> Bool {
  every at, move in person.moves {
    if period.from <= move.day <= period.to {
      view.holds(row, person.place_after(at)) == view.holds(row, move.to)
    }
  }
}

// Says whether each of their transfers in the period has both ends in the row's unit, or neither.
spec fn never_transfers_across_unit(
  person: Employment,
  view: View,
  period: Period,
  row: Int,
) -> Bool {
  every at, move in person.moves {
    if move.cause == :transfer and period.from <= move.day <= period.to {
      view.unit_holds(row, person.place_after(at)) == view.unit_holds(row, move.to)
    }
  }
}

// How many of the person's first `move_count` moves cross the row's boundary. A move with both ends
// in the row, or neither, isn't one of them. A transfer is a reorganization for the rows of a unit
// that holds both of its ends, and for the rows above those.
spec fn crossings(
  person: Employment,
  view: View,
  period: Period,
  row: Int,
  cause: Cause,
  direction: Direction,
  move_count: Int,
) -> Int {
  decreases max(move_count, 0)
  claim if stays_on_one_side(person, view, period, row) { result == 0 }
  claim if cause == :transfer and never_transfers_across_unit(person, view, period, row) {
    result == 0
  }

  if not 0 < move_count <= person.moves.size { return 0 }
  move = person.moves[move_count - 1]
  (inside, beyond) = match direction {
    :inward => (move.to, person.place_after(move_count - 1))
    :outward => (person.place_after(move_count - 1), move.to)
  }

  crosses = view.holds(row, inside) and not view.holds(row, beyond)
  counts_as: Cause = if view.is_shared(row, inside, beyond) { :reorganization } else { move.cause }
  crossings(person, view, period, row, cause, direction, move_count - 1)
    + one_if(crosses and counts_as == cause and period.has(move.day))
}

spec fn all_crossings(
  staff: [Employment],
  view: View,
  period: Period,
  row: Int,
  cause: Cause,
  direction: Direction,
) -> Int {
  claim if staff.all(person => stays_on_one_side(person, view, period, row)) { result == 0 }
  claim if cause == :transfer
      and staff.all(person => never_transfers_across_unit(person, view, period, row)) {
    result == 0
  }

  staff.sum(person => crossings(person, view, period, row, cause, direction, person.moves.size))
}

// How many of the person's first `move_count` moves are transfers that end in the row, within a
// unit at or below it that holds both ends.
spec fn transfers_within(
  person: Employment,
  view: View,
  period: Period,
  row: Int,
  move_count: Int,
) -> Int {
  decreases max(move_count, 0)
  claim if row == root and 0 <= move_count <= person.moves.size {
    result
      == person.moves[..move_count].count(move => move.cause == :transfer and period.has(move.day))
  }

  if not 0 < move_count <= person.moves.size { return 0 }
  move = person.moves[move_count - 1]
  is_within = view.is_shared(row, move.to, person.place_after(move_count - 1))
  transfers_within(person, view, period, row, move_count - 1)
    + one_if(is_within and move.cause == :transfer and period.has(move.day))
}

spec fn all_transfers_within(staff: [Employment], view: View, period: Period, row: Int) -> Int {
  staff.sum(person => transfers_within(person, view, period, row, person.moves.size))
}

// A conversion counts where the person is once that day's moves have been made.
spec fn all_conversions(staff: [Employment], view: View, period: Period, row: Int) -> Int {
  staff.sum(person => person.conversions.count(conversion => {
    period.has(conversion.day)
      and is_placed_in(person, view, row, conversion.day, person.moves.size)
  }))
}

// A person's moves in, less their moves out, make up the difference between the period's two ends.
proof fn moves_balance(person: Employment, view: View, period: Period, row: Int, move_count: Int) {
  require 0 <= move_count <= person.moves.size
  claim one_if(is_placed_in(person, view, row, period.from - 1, move_count))
      + crossings(person, view, period, row, :transfer, :inward, move_count)
      + crossings(person, view, period, row, :reorganization, :inward, move_count)
      - crossings(person, view, period, row, :transfer, :outward, move_count)
      - crossings(person, view, period, row, :reorganization, :outward, move_count)
    == one_if(is_placed_in(person, view, row, period.to, move_count))

  if move_count > 0 { moves_balance(person, view, period, row, move_count - 1) }
}

// Nobody moves before they start, or after they leave.
proof fn place_outside_employment(person: Employment, day: Int, move_count: Int) {
  require 0 <= move_count <= person.moves.size
  claim if day < person.start { person.place_among(move_count, day) == person.hired_into }
  claim if person.departure is some(gone) and gone <= day {
    person.place_among(move_count, day) == person.place_after(move_count)
  }

  if move_count > 0 { place_outside_employment(person, day, move_count - 1) }
}

proof fn person_balances(person: Employment, view: View, period: Period, row: Int) {
  claim one_if(is_in(person, view, row, period.from - 1))
      + one_if(starts_in(person, view, period, row))
      + crossings(person, view, period, row, :transfer, :inward, person.moves.size)
      + crossings(person, view, period, row, :reorganization, :inward, person.moves.size)
      - one_if(departs_from(person, view, period, row))
      - crossings(person, view, period, row, :transfer, :outward, person.moves.size)
      - crossings(person, view, period, row, :reorganization, :outward, person.moves.size)
    == one_if(is_in(person, view, row, period.to))

  moves_balance(person, view, period, row, person.moves.size)

  // A start or a departure accounts for each end of the period at which the person isn't employed.
  place_outside_employment(person, period.from - 1, person.moves.size)
  place_outside_employment(person, period.to, person.moves.size)  // The same, for the other end.
}

proof fn staff_balance(staff: [Employment], view: View, period: Period, row: Int) {
  claim staff.count(person => is_in(person, view, row, period.from - 1))
      + staff.count(person => not person.is_rehire and starts_in(person, view, period, row))
      + staff.count(person => person.is_rehire and starts_in(person, view, period, row))
      + all_crossings(staff, view, period, row, :transfer, :inward)
      + all_crossings(staff, view, period, row, :reorganization, :inward)
      - staff.count(person => departs_from(person, view, period, row))
      - all_crossings(staff, view, period, row, :transfer, :outward)
      - all_crossings(staff, view, period, row, :reorganization, :outward)
    == staff.count(person => is_in(person, view, row, period.to))

  if staff.last() is some(person) {
    staff_balance(staff[..staff.size - 1], view, period, row)
    person_balances(person, view, period, row)
  }
}
