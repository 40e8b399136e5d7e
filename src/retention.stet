// Follows the people who started in a period until today. They count for the row that hired them,
// wherever they went next.
import ./days { Day, Period }
import ./employment { Employment }
import ./tree { Tally, root }
import ./views { View }

pub table Milestone | title: Str {
  days_30           | "30 days"
  days_90           | "90 days"
  months_6          | "6 months"
  year_1            | "1 year"
}

// Says whether someone who started on `start` has had time to reach the milestone by `day`.
pub spec fn Milestone.has_come(self, start: Int, day: Int) -> Bool {
  match self {
    :days_30 => day - start >= 30
    :days_90 => day - start >= 90
    :months_6 => days.have_months_passed(start, day, 6)
    :year_1 => days.have_months_passed(start, day, 12)
  }
}

// Returns the day on which someone has to be employed still. It's none beyond the calendar's end.
fn Milestone.day(self, start: Day) -> Day? {
  // It's the first day on which the milestone has come.
  claim every today: Day {
    (result is some(day) and day <= today) == @has_come(start, today)
  }

  // However months are counted, nobody is judged early or kept waiting.
  claim if result is some(day) {
    match self {
      :days_30 => day - start == 30
      :days_90 => day - start == 90
      :months_6 => 181 <= day - start <= 184
      :year_1 => 365 <= day - start <= 366
    }
  }

  match self {
    :days_30 => Day.of(start + 30)
    :days_90 => Day.of(start + 90)
    :months_6 => days.months_after(start, 6)
    :year_1 => days.months_after(start, 12)
  }
}

type Standing = too_recent | retained | lost | cut_short

// A recent hire who has already left is too recent as well. Counting that loss, without the
// colleagues who may yet stay, would make retention look worse than it is.
fn standing(person: Employment, milestone: Milestone, today: Day) -> Standing {
  day = milestone.day(person.start) else return :too_recent
  if day > today { return :too_recent }
  if person.is_employed_on(day) { return :retained }
  if person.why_left.kind.is_loss { :lost } else { :cut_short }
}

// Of the starters who have had time to reach a milestone, and weren't cut short by a planned end or
// a layoff, how many did.
pub data Outcome { eligible: Tally = Tally.new(), retained: Tally = Tally.new() }

pub spec fn is_starter(person: Employment, view: View, period: Period, row: Int) -> Bool {
  period.from <= person.start <= period.to and view.holds(row, person.hired_into)
}

spec fn has_had_time(person: Employment, milestone: Milestone, today: Day) -> Bool {
  milestone.has_come(person.start, today)
}

// Says whether the person's last day came before the milestone.
pub spec fn left_before(person: Employment, milestone: Milestone) -> Bool {
  person.departure is some(gone) and not milestone.has_come(person.start, gone - 1)
}

spec fn is_cut_short(person: Employment, milestone: Milestone) -> Bool {
  person.why_left.kind is :planned | :layoff and left_before(person, milestone)
}

// Says whether the whole organization's figures are right. No chart comes into them.
pub spec fn has_totals(
  outcome: Outcome,
  staff: [Employment],
  period: Period,
  milestone: Milestone,
  today: Day,
) -> Bool {
  outcome.eligible.at(root) == staff.count(
    person => period.has(person.start)
      and has_had_time(person, milestone, today)
      and not is_cut_short(person, milestone)
  )
    and outcome.retained.at(root) == staff.count(
      person => period.has(person.start)
        and has_had_time(person, milestone, today)
        and not left_before(person, milestone)
    )
}

pub fn at_milestone(
  staff: [Employment],
  view: View,
  period: Period,
  milestone: Milestone,
  today: Day,
) -> Outcome {
  // Who is eligible depends on when they started. Only a planned end or a layoff changes that.
  claim every row: Int {
    result.eligible.at(row) == staff.count(
      person => is_starter(person, view, period, row)
        and has_had_time(person, milestone, today)
        and not is_cut_short(person, milestone)
    )
  }

  claim every row: Int {
    result.retained.at(row) == staff.count(
      person => is_starter(person, view, period, row)
        and has_had_time(person, milestone, today)
        and not left_before(person, milestone)
    )
  }

  // A row is never blamed for a planned end or a layoff, or let off any other early departure.
  claim every row: Int {
    result.eligible.at(row) - result.retained.at(row) == staff.count(
      person => is_starter(person, view, period, row)
        and has_had_time(person, milestone, today)
        and left_before(person, milestone)
        and person.why_left.kind is :resigned | :dismissed | :unknown
    )
  }

  claim has_totals(result, staff, period, milestone, today)

  // No rate is above 100%, and nobody is judged in their first 30 days.
  claim every row: Int { result.retained.at(row) <= result.eligible.at(row) }
  claim if today < period.from + 30 {
    every row: Int { result.eligible.at(row) == 0 }
  }

  var outcome = Outcome {}
  for person in staff {
    if not period.has(person.start) { continue }
    row = view.row_of(person.hired_into)
    reached = standing(person, milestone, today)
    if reached is :retained | :lost { outcome.eligible.count_in(view.tree, row) }
    if reached is :retained { outcome.retained.count_in(view.tree, row) }
  }

  outcome
}

// Counts the starters who have left within their first year, however recently they started.
pub fn early_departures(staff: [Employment], view: View, period: Period) -> Tally {
  claim every row: Int {
    result.at(row) == staff.count(
      person => is_starter(person, view, period, row) and left_before(person, :year_1)
    )
  }

  var departures = Tally.new()
  for person in staff {
    if period.has(person.start) and left_early(person) {
      departures.count_in(view.tree, view.row_of(person.hired_into))
    }
  }

  departures
}

pub fn left_early(person: Employment) -> Bool {
  gone = person.departure else return false
  anniversary = Milestone.year_1.day(person.start) else return true
  gone <= anniversary
}

// Rounds to the nearest, except that 100 always means everyone and 0 always means nobody.
pub fn percent(retained: Int, eligible: Int) -> Int {
  require 0 <= retained <= eligible, eligible > 0
  claim (result == 100) == (retained == eligible) and (result == 0) == (retained == 0)

  // It's within half a point, unless it had to be kept from 0 or 100.
  claim 2 * (100 * retained - result * eligible) <= eligible or result == 99
  claim 2 * (result * eligible - 100 * retained) <= eligible or result == 1

  nearest = (200 * retained + eligible) / (2 * eligible)
  if 0 < retained < eligible { nearest.clamp(1, 99) } else { nearest }
}
