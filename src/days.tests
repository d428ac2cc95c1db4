// Scenes name each day by its number. They begin on day 0, just after 09:00 UTC.
import sql
import time { Date }

// For statements, as in `{day_0} + 5`.
pub const day_0: Sql = "date '2027-03-01'"

// December 31, 9999.
pub const calendar_end = 2_912_018

pub fn calendar_day(day: Int) -> Date {
  Date { year: 2027, month: 3, day: 1 }.plus_days(day) else panic("that's within the calendar")
}

// Returns a day as requests and replies spell it.
pub fn date_of(day: Int) -> Text { "{calendar_day(day)}" }
