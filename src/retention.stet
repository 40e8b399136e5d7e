// Follows the people who started in a period until today. They count for the row that hired them,
// wherever they went next.
import ./days { Day, Period }
import ./employment { Employment }
import ./tree { Tally }
import ./views { View }

pub table Milestone | title: Str {
  days_30           | "30 days"
  days_90           | "90 days"
  months_6          | "6 months"
  year_1            | "1 year"
}

// Returns the day on which someone has to be employed still. It's none beyond the calendar's end.
fn Milestone.day(self, start: Day) -> Day? {
  claim if result is some(day) { day >= start + 30 }

  match self {
    :days_30 => Day.of(start + 30)
    :days_90 => Day.of(start + 90)
    :months_6 => days.months_after(start, 6)
    :year_1 => days.months_after(start, 12)
  }
}

type Standing = too_recent | retained | lost

// A recent hire who has already left is too recent as well. Counting that loss, without the
// colleagues who may yet stay, would make retention look worse than it is.
fn standing(person: Employment, milestone: Milestone, today: Day) -> Standing {
  day = milestone.day(person.start) else return :too_recent
  if day > today { :too_recent } else if person.is_employed_on(day) { :retained } else { :lost }
}

// Of the starters who have had time to reach a milestone, how many did.
pub data Outcome { eligible: Tally = Tally.new(), retained: Tally = Tally.new() }

spec fn is_starter(person: Employment, view: View, period: Period, row: Int) -> Bool {
  period.from <= person.start <= period.to and view.holds(row, person.hired_into)
}

spec fn has_had_time(person: Employment, milestone: Milestone, today: Day) -> Bool {
  milestone.day(person.start) is some(day) and day <= today
}

spec fn stayed_for(person: Employment, milestone: Milestone) -> Bool {
  milestone.day(person.start) is some(day) and person.is_employed_on(day)
}

pub fn at_milestone(
  staff: [Employment],
  view: View,
  period: Period,
  milestone: Milestone,
  today: Day,
) -> Outcome {
  // Who is eligible depends on when they started, and not on whether they have left.
  claim every row: Int {
    result.eligible.at(row) == staff.count(
      person => is_starter(person, view, period, row) and has_had_time(person, milestone, today)
    )
  }

  claim every row: Int {
    result.retained.at(row) == staff.count(
      person => is_starter(person, view, period, row)
        and has_had_time(person, milestone, today)
        and stayed_for(person, milestone)
    )
  }

  // No rate is above 100%, and nobody is judged in their first 30 days.
  claim every row: Int { result.retained.at(row) <= result.eligible.at(row) }
  claim if today < period.from + 30 {
    every row: Int { result.eligible.at(row) == 0 }
  }

  var outcome = Outcome {}
  for person in staff {
    if not period.has(person.start) { continue }
    row = view.row_of(person.hired_into)
    reached = standing(person, milestone, today)
    if reached is not :too_recent { outcome.eligible.count_in(view.tree, row) }
    if reached is :retained { outcome.retained.count_in(view.tree, row) }
  }

  outcome
}

// Counts the starters who have left within their first year, however recently they started.
pub fn early_departures(staff: [Employment], view: View, period: Period) -> Tally {
  var departures = Tally.new()
  for person in staff {
    if period.has(person.start) and left_early(person) {
      departures.count_in(view.tree, view.row_of(person.hired_into))
    }
  }

  departures
}

fn left_early(person: Employment) -> Bool {
  gone = person.departure else return false
  anniversary = Milestone.year_1.day(person.start) else return true
  gone <= anniversary
}

// Rounds to the nearest, except that 100 always means everyone and 0 always means nobody.
pub fn percent(retained: Int, eligible: Int) -> Int {
  require 0 <= retained <= eligible, eligible > 0
  claim (result == 100) == (retained == eligible) and (result == 0) == (retained == 0)

  nearest = (200 * retained + eligible) / (2 * eligible)
  if 0 < retained < eligible { nearest.clamp(1, 99) } else { nearest }
}
