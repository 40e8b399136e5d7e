// Dates as day numbers, so that the rules can use plain arithmetic on them.
import time

pub type Day = time.DayNumber

// Reads a date that's written as 2026-03-01.
pub fn parse(text: Str) -> Day? { time.Date.parse(text).map(date => date.day_number()) }

pub fn show(day: Day) -> Text { "{time.Date.from_day_number(day)}" }

// Both ends are included.
pub data Period { from: Day, to: Day } where from <= to

pub fn Period.has(self, day: Int) -> Bool { @from <= day <= @to }

// Returns January 1 of the year before, so that a period from then has hires who are a year old.
pub fn start_of_previous_year(day: Day) -> Day {
  year = max(time.Date.from_day_number(day).year - 1, 0)  // The calendar has no year before 0.
  (time.Date.of(year, 1, 1) else panic("every year has a January 1")).day_number()
}

// Says whether this many whole calendar months have gone by between two days. A month is complete
// on the same day of a later month, or on that month's last day if it's too short.
pub spec fn have_months_passed(start: Int, day: Int, months: Int) -> Bool {
  first = time.date_of_epoch_day(start)
  date = time.date_of_epoch_day(day)
  months_apart = (date.year - first.year) * 12 + date.month - first.month
  is_complete = date.day >= first.day or date.day == time.month_length(date.year, date.month)
  months_apart > months or months_apart == months and is_complete
}

// Returns the first day on which that many months have passed, or none after the year 9999.
pub fn months_after(day: Day, months: Size) -> Day? {
  claim every later: Day {
    (result is some(due) and due <= later) == have_months_passed(day, later, months)
  }

  time.Date.from_day_number(day).plus_months(months).map(date => date.day_number())
}
