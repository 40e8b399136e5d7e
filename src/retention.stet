// Follows the people who started in a period until today. They count for the row that hired them,
// wherever they went next.
import ./days { Day, Period }
import ./employment { Employment }
import ./tree { Tally }
import ./views { View }

pub table Milestone | title: Str {
  days_30           | "30 days"
  days_90           | "90 days"
  months_6          | "6 months"
  year_1            | "1 year"
}

// Returns the day on which someone has to be employed still. It's none beyond the calendar's end.
fn Milestone.day(self, start: Day) -> Day? {
  match self {
    :days_30 => Day.of(start + 30)
    :days_90 => Day.of(start + 90)
    :months_6 => days.months_after(start, 6)
    :year_1 => days.months_after(start, 12)
  }
}

type Standing = too_recent | retained | lost

// A recent hire who has already left is too recent as well. Counting that loss, without the
// colleagues who may yet stay, would make retention look worse than it is.
fn standing(person: Employment, milestone: Milestone, today: Day) -> Standing {
  day = milestone.day(person.start) else return :too_recent
  if day > today { :too_recent } else if person.is_employed_on(day) { :retained } else { :lost }
}

// Of the starters who have had time to reach a milestone, how many did.
pub data Outcome { eligible: Tally = Tally.new(), retained: Tally = Tally.new() }

pub fn at_milestone(
  staff: [Employment],
  view: View,
  period: Period,
  milestone: Milestone,
  today: Day,
) -> Outcome {
  var outcome = Outcome {}
  for person in staff {
    if not period.has(person.start) { continue }
    row = view.row_of(person.hired_into)
    reached = standing(person, milestone, today)
    if reached is not :too_recent { outcome.eligible.count_in(view.tree, row) }
    if reached is :retained { outcome.retained.count_in(view.tree, row) }
  }

  outcome
}

// Counts the starters who have left within their first year, however recently they started.
pub fn early_departures(staff: [Employment], view: View, period: Period) -> Tally {
  var departures = Tally.new()
  for person in staff {
    if period.has(person.start) and left_early(person) {
      departures.count_in(view.tree, view.row_of(person.hired_into))
    }
  }

  departures
}

fn left_early(person: Employment) -> Bool {
  gone = person.departure else return false
  anniversary = Milestone.year_1.day(person.start) else return true
  gone <= anniversary
}

// Rounds to the nearest, except that 100 always means everyone and 0 always means nobody.
pub fn percent(retained: Int, eligible: Int) -> Int {
  require 0 <= retained <= eligible, eligible > 0

  nearest = (200 * retained + eligible) / (2 * eligible)
  if 0 < retained < eligible { nearest.clamp(1, 99) } else { nearest }
}
