// A year's calendar is settled by its length and its first weekday, so there are only 14 of them.
// The lemmas here let one year of each stand for all the others.
import time
import ./clock { CronDay, Year, cron_day, date_of, first_day_of }

// A year that Stet's calendar has, along with the years on either side.
pub type AnyYear = Int where 1 <= it <= 9998

// A year and this many after it have every calendar between them.
pub const years_to_every_calendar = 40

pub data Calendar { length: Int, first_weekday: Int }

pub fn calendar_of(year: AnyYear) -> Calendar {
  first = first_day_of(year)
  Calendar { length: first_day_of(year + 1) - first, first_weekday: cron_day(first).weekday }
}

pub proof fn calendar_comes_soon(year: AnyYear, from: Year) {
  claim any other in from..=from + years_to_every_calendar {
    calendar_of(other) == calendar_of(year)
  }

  // A common year is found just after a leap year, and begins two weekdays later than that did.
  gap = if time.is_leap_year(year) { 0 } else { 1 }
  weekday = (calendar_of(year).first_weekday - 2 * gap).floor_mod(7)
  leap = next_leap_year(from, weekday)
  calendar_is(leap + gap)
  length_of_year(leap)
  prove calendar_of(leap + gap) == calendar_of(year)
}

// The next leap year to begin on a weekday. That comes round every 28 years, until 2100 skips its
// leap day and the count starts again from 2104.
spec fn next_leap_year(from: Year, weekday: Int) -> Int {
  require 0 <= weekday < 7
  claim from <= result < from + 40 by { cases weekday }
  claim result % 4 == 0 and result != 2100 by { cases weekday }
  claim (first_day_of(result) + 4).floor_mod(7) == weekday by { cases weekday }

  in_first_run = [2012, 2024, 2008, 2020, 2004, 2016, 2000][weekday]
  year = from + (in_first_run - from).floor_mod(28)
  if year < 2100 { year } else { [2108, 2120, 2104, 2116, 2128, 2112, 2124][weekday] }
}

proof fn calendar_is(year: AnyYear) {
  claim calendar_of(year).length == if time.is_leap_year(year) { 366 } else { 365 }
  claim calendar_of(year).first_weekday == (first_day_of(year) + 4).floor_mod(7)

  length_of_year(year)
}

proof fn length_of_year(year: Int) {
  require 0 <= year <= 9998
  claim first_day_of(year + 1) - first_day_of(year)
    == if time.is_leap_year(year) { 366 } else { 365 }
}

// The page's calendar is the time library's. Day 0, 1 January 1970, was a Thursday.
pub proof fn cron_day_of_date(date: time.Date) {
  claim cron_day(date.day_number())
    == CronDay { month: date.month, day: date.day, weekday: (date.day_number() + 4).floor_mod(7) }

  cycles = (date.year - 1970).floor_div(400)
  twin = time.Date { year: date.year - 400 * cycles, month: date.month, day: date.day }
  prove twin.day_number() == date.day_number() - 146_097 * cycles
  prove 0 <= twin.day_number() < 146_097
  time.epoch_day_round_trip(twin)
}

// A date is as far into one year as into another of the same length.
proof fn same_place(date: time.Date, twin: time.Date) {
  require date.month == twin.month and date.day == twin.day
  require date.month == 1 or time.is_leap_year(date.year) == time.is_leap_year(twin.year)
  claim date.day_number() - first_day_of(date.year) == twin.day_number() - first_day_of(twin.year)
}

proof fn place_in_december(date: time.Date) {
  require date.month == 12 and date.year <= 9998
  claim date.day_number() == first_day_of(date.year + 1) - 32 + date.day
}

// Years with one calendar look alike to cron, and so do the two days on either side of them, which
// are as far as a shift can reach.
pub proof fn same_days(a: AnyYear, b: AnyYear, days: Int) {
  require calendar_of(a) == calendar_of(b)
  require -2 <= days < calendar_of(a).length + 2
  claim cron_day(first_day_of(a) + days) == cron_day(first_day_of(b) + days)

  date = date_of(first_day_of(a) + days)
  time.date_round_trip_from_day(first_day_of(a) + days)
  prove date.day_number() == first_day_of(a) + days
  calendar_is(a)
  calendar_is(b)
  prove date.year == a
    or (date.year == a - 1 and date.month == 12)
    or (date.year == a + 1 and date.month == 1)
  twin = time.Date { year: date.year - a + b, month: date.month, day: date.day }
  prove twin.day_number() == first_day_of(b) + days by {
    // A day before the year is counted back from its start, since leap days don't matter then.
    if date.year < a {
      place_in_december(date)
      place_in_december(twin)
    } else {
      same_place(date, twin)
    }
  }

  cron_day_of_date(date)
  cron_day_of_date(twin)
}
