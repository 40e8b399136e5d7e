// Counts each row's people at both ends of a period, and every way in and out between them.
part balance

import ./days { Period }
import ./employment { Cause, Employment }
import ./tree { Tally, one_if, root }
import ./views { View }

pub data Headcount {
  opening: Tally,  // Those employed on the day before the period.
  hires: Tally,
  rehires: Tally,
  transfers_in: Tally,
  reorganized_in: Tally,
  departures: Tally,
  transfers_out: Tally,
  reorganized_out: Tally,
  closing: Tally,  // Those employed on its last day.

  // These two don't change a row's headcount.
  transfers_within: Tally,
  conversions: Tally,
}

pub fn count(staff: [Employment], view: View, period: Period) -> Headcount {
  // Opening headcount plus arrivals minus departures equals closing headcount, on every row.
  claim every row: Int {
    result.opening.at(row)
        + result.hires.at(row)
        + result.rehires.at(row)
        + result.transfers_in.at(row)
        + result.reorganized_in.at(row)
        - result.departures.at(row)
        - result.transfers_out.at(row)
        - result.reorganized_out.at(row)
      == result.closing.at(row)
  } by {
    staff_balance(staff, view, period, row)
  }

  // The totals depend on nothing but what happened to whom, so no choice of rows can change them.
  claim result.opening.at(root) == staff.count(person => person.is_employed_on(period.from - 1))
  claim result.closing.at(root) == staff.count(person => person.is_employed_on(period.to))
  claim result.hires.at(root)
    == staff.count(person => not person.is_rehire and period.has(person.start))
  claim result.rehires.at(root)
    == staff.count(person => person.is_rehire and period.has(person.start))
  claim result.departures.at(root)
    == staff.count(person => person.departure is some(day) and period.has(day))
  claim result.transfers_within.at(root) == staff.sum(
    person => person.moves.count(move => move.cause == :transfer and period.has(move.day))
  )
  claim result.conversions.at(root)
    == staff.sum(person => person.conversions.count(conversion => period.has(conversion.day)))

  // On every row, each column of people counts exactly those that its heading says.
  claim every row: Int {
    result.opening.at(row) == staff.count(person => is_in(person, view, row, period.from - 1))
      and result.hires.at(row)
        == staff.count(person => not person.is_rehire and starts_in(person, view, period, row))
      and result.rehires.at(row)
        == staff.count(person => person.is_rehire and starts_in(person, view, period, row))
      and result.departures.at(row)
        == staff.count(person => departs_from(person, view, period, row))
      and result.closing.at(row) == staff.count(person => is_in(person, view, row, period.to))
  }

  claim every row: Int {
    result.transfers_within.at(row) == all_transfers_within(staff, view, period, row)
      and result.conversions.at(row) == all_conversions(staff, view, period, row)
  }

  // Each column of moves has exactly those that cross the row's boundary its way, for its cause.
  claim every row: Int {
    result.transfers_in.at(row) == all_crossings(staff, view, period, row, :transfer, :inward)
      and result.transfers_out.at(row)
        == all_crossings(staff, view, period, row, :transfer, :outward)
      and result.reorganized_in.at(row)
        == all_crossings(staff, view, period, row, :reorganization, :inward)
      and result.reorganized_out.at(row)
        == all_crossings(staff, view, period, row, :reorganization, :outward)
  }

  // Moves inside a row, or elsewhere in the organization, are never arrivals or departures for it.
  claim every row: Int {
    if staff.all(person => stays_on_one_side(person, view, period, row)) {
      result.transfers_in.at(row) == 0
        and result.transfers_out.at(row) == 0
        and result.reorganized_in.at(row) == 0
        and result.reorganized_out.at(row) == 0
    }
  }

  // However many rows a unit has, none has a transfer in or out unless one joins or leaves the
  // unit.
  claim every row: Int {
    if staff.all(person => never_transfers_across_unit(person, view, period, row)) {
      result.transfers_in.at(row) == 0 and result.transfers_out.at(row) == 0
    }
  }

  Headcount {
    opening: count_present(staff, view, period.from - 1),
    hires: count_starts(staff, view, period, is_rehire: false),
    rehires: count_starts(staff, view, period, is_rehire: true),
    transfers_in: count_moves(staff, view, period, :transfer, :inward),
    reorganized_in: count_moves(staff, view, period, :reorganization, :inward),
    departures: count_departures(staff, view, period),
    transfers_out: count_moves(staff, view, period, :transfer, :outward),
    reorganized_out: count_moves(staff, view, period, :reorganization, :outward),
    closing: count_present(staff, view, period.to),
    transfers_within: count_transfers_within(staff, view, period),
    conversions: count_conversions(staff, view, period),
  }
}

// Says whether a row had anyone in it during the period, or on the day before.
pub fn Headcount.has_anyone(self, row: Int) -> Bool {
  @opening.at(row)
      + @hires.at(row)
      + @rehires.at(row)
      + @transfers_in.at(row)
      + @reorganized_in.at(row)
    > 0
}

fn count_present(staff: [Employment], view: View, day: Int) -> Tally {
  claim every row: Int {
    result.at(row) == staff.count(person => is_in(person, view, row, day))
  }

  var tally = Tally.new()
  for person in staff {
    if person.is_employed_on(day) { tally.count_in(view.tree, view.row_of(person.place_on(day))) }
  }

  tally
}

fn count_starts(staff: [Employment], view: View, period: Period, is_rehire: Bool) -> Tally {
  claim every row: Int {
    result.at(row) == staff.count(
      person => person.is_rehire == is_rehire and starts_in(person, view, period, row)
    )
  }

  var tally = Tally.new()
  for person in staff {
    if person.is_rehire == is_rehire and period.has(person.start) {
      tally.count_in(view.tree, view.row_of(person.hired_into))
    }
  }

  tally
}

fn count_departures(staff: [Employment], view: View, period: Period) -> Tally {
  claim every row: Int {
    result.at(row) == staff.count(person => departs_from(person, view, period, row))
  }

  var tally = Tally.new()
  for person in staff {
    if person.departure is some(day) and period.has(day) {
      tally.count_in(view.tree, view.row_of(person.last_place()))
    }
  }

  tally
}

type Direction = inward | outward

fn count_moves(
  staff: [Employment],
  view: View,
  period: Period,
  cause: Cause,
  direction: Direction,
) -> Tally {
  claim every row: Int {
    result.at(row) == all_crossings(staff, view, period, row, cause, direction)
  }

  var tally = Tally.new()
  for done, person in staff {
    // The tally has the people who are done, and the inner loop adds the next one move by move.
    invariant every row: Int {
      tally.at(row) == all_crossings(staff[..done], view, period, row, cause, direction)
    }

    for at, move in person.moves {
      invariant every row: Int {
        tally.at(row)
          == all_crossings(staff[..done], view, period, row, cause, direction)
            + crossings(person, view, period, row, cause, direction, at)
      }

      if not period.has(move.day) { continue }
      (here, there) = match direction {
        :inward => (move.to, person.place_after(at))
        :outward => (person.place_after(at), move.to)
      }

      // A transfer stops below the lowest unit that holds both ends. If the person crosses any rows
      // from there up, it's because that unit has moved.
      boundary = match move.cause {
        :transfer => view.lowest_shared_row(here, there)
        :reorganization => view.row_of(here)
      }

      match cause {
        :transfer => tally.count_entry(view.tree, boundary, view.row_of(here))
        :reorganization => tally.count_entry(view.tree, view.row_of(there), boundary)
      }
    }
  }

  tally
}

fn count_transfers_within(staff: [Employment], view: View, period: Period) -> Tally {
  claim every row: Int {
    result.at(row) == all_transfers_within(staff, view, period, row)
  }

  var tally = Tally.new()
  for done, person in staff {
    invariant every row: Int {
      tally.at(row) == all_transfers_within(staff[..done], view, period, row)
    }

    for at, move in person.moves {
      invariant every row: Int {
        tally.at(row)
          == all_transfers_within(staff[..done], view, period, row)
            + transfers_within(person, view, period, row, at)
      }

      if move.cause != :transfer or not period.has(move.day) { continue }
      tally.count_in(view.tree, view.lowest_shared_row(move.to, person.place_after(at)))
    }
  }

  tally
}

fn count_conversions(staff: [Employment], view: View, period: Period) -> Tally {
  claim every row: Int { result.at(row) == all_conversions(staff, view, period, row) }

  var tally = Tally.new()
  for person in staff {
    for conversion in person.conversions {
      if not period.has(conversion.day) { continue }
      tally.count_in(view.tree, view.row_of(person.place_on(conversion.day)))
    }
  }

  tally
}
