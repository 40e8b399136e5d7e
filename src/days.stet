// Dates as day numbers, so that the rules can use plain arithmetic on them.
import time

pub type Day = time.DayNumber

// Reads a date that's written as 2026-03-01.
pub fn parse(text: Str) -> Day? { time.Date.parse(text).map(date => date.day_number()) }

pub fn show(day: Day) -> Text { "{time.Date.from_day_number(day)}" }
