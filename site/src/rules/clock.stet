// Clocks and the calendar. A time is a count of minutes from the start of 1970, and a day is a
// count of days from then. Both are as some clock shows them, unless they're called an instant.
import time

pub const minutes_per_hour = 60
pub const minutes_per_day = 1440
const days_per_400_years = 146_097

pub type Day = time.DayNumber

// How many minutes a clock is ahead of UTC. The world's clocks run from -12:00 to +14:00.
pub type Offset = Int where -720 <= it <= 840

pub type Year = Int where 2000 <= it <= 2099

// What cron knows about a day. Sunday is weekday 0.
pub data CronDay { month: Int, day: Int, weekday: Int }

pub fn date_of(day: Int) -> time.Date { time.Date.from_day_number(day) }

// Dates and weekdays repeat every 400 years, so this has an answer for any day.
pub fn cron_day(day: Int) -> CronDay {
  date = date_of(day.floor_mod(days_per_400_years))
  CronDay { month: date.month, day: date.day, weekday: date.weekday() % 7 }
}

pub fn day_of(time: Int) -> Int { time.floor_div(minutes_per_day) }

pub fn minute_of(time: Int) -> Int { time.floor_mod(minutes_per_day) }

pub fn first_day_of(year: Int) -> Day {
  (time.Date.of(year, 1, 1) else panic("the year is outside the calendar")).day_number()
}

// Writes an offset as "UTC+05:30".
pub fn offset_text(offset: Offset) -> Text {
  if offset == 0 { return "UTC" }
  sign = if offset < 0 { "-" } else { "+" }
  "UTC{sign}{time_text(offset.abs())}"
}

// Writes the time of day as "09:05".
pub fn time_text(time: Int) -> Text {
  minute = minute_of(time)
  "{(minute / minutes_per_hour).zero_pad(2)}:{(minute % minutes_per_hour).zero_pad(2)}"
}

expect cron_day(first_day_of(2027)) == CronDay { month: 1, day: 1, weekday: 5 }
expect cron_day(first_day_of(2028) + 59) == CronDay { month: 2, day: 29, weekday: 2 }
expect offset_text(-210) == "UTC-03:30" and offset_text(0) == "UTC"
expect time_text(-1) == "23:59"
