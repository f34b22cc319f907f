// Moves a schedule's days a day or two earlier or later. Each answer is a list of covers to choose
// from, and a cover is a list of patterns that have no day in common.
import time
import ./clock { CronDay, cron_day, first_day_of }
import ./dates { Dates }
import ./field { Field }
import ./schedule { Days }
import ./values { Values }

// Any year without a leap day would do, and any with one.
const common_year = 2001
const leap_year = 2004

// How a schedule picks its days within its months.
pub type DayRule = by_date | by_weekday | by_either | by_both

pub fn rule_of(days: Days) -> DayRule {
  is_any_date = days.dates == Field.day.every_value()
  is_any_weekday = days.weekdays == Field.weekday.every_value()
  if days.is_either {
    return if is_any_date or is_any_weekday { :by_date } else { :by_either }
  }

  if is_any_weekday { :by_date } else if is_any_date { :by_weekday } else { :by_both }
}

// "Any date or a Monday" is every day, and is easier to work with in that form.
pub fn simplified(days: Days) -> Days {
  if not days.is_either or rule_of(days) == :by_either { return days }
  Days {
    dates: Field.day.every_value(),
    months: days.months,
    weekdays: Field.weekday.every_value(),
  }
}

// Covers that are meant to be left in place from year to year. They may miss at the ends of months.
// There may be none for dates that must also be on certain weekdays.
pub fn lasting_covers(days: Days, carry: Int) -> List<List<Days>> {
  if carry == 0 { return [[days]] }

  weekdays = Values.of(days.weekdays.list().map(weekday => (weekday + carry).floor_mod(7)))
  match rule_of(days) {
    :by_date => moved_dates(days, carry).covers()
    :by_weekday => [[Days { ..days, weekdays }]]
    :by_either => [with_weekdays(moved_dates(days, carry), days.months, weekdays)]
    :by_both => covers_of_both(days, carry, weekdays)
  }
}

// These are only offered if they're right for good, since the job is otherwise fitted to the year.
fn covers_of_both(days: Days, carry: Int, weekdays: Values) -> List<List<Days>> {
  dates = moved_dates(days, carry)
  if dates != dates_in(leap_year, day => has_date(days, cron_day(day - carry))) { return [] }

  // Cron only needs both if one begins with a star, and that always includes Sunday or the 1st.
  dates.covers()
    .filter(cover => weekdays.has(0) or cover.all(it => it.dates.has(1)))
    .map(cover => cover.map(it => Days { ..it, weekdays }))
}

// The dates move as they would in a common year, and the leap day stays where it is. So a leap year
// may have a run on the wrong day, but it has as many runs as it should.
fn moved_dates(days: Days, carry: Int) -> Dates {
  Dates.matching((month, day) => {
    source = match time.Date.of(common_year, month, day) {
      some(date) =>
        cron_day(first_day_of(common_year) + (date.day_of_year() - 1 - carry).floor_mod(365))
      none => CronDay { month, day, weekday: 0 }
    }

    has_date(days, source)
  })
}

fn has_date(days: Days, day: CronDay) -> Bool {
  days.months.has(day.month) and days.dates.has(day.day)
}

// Each month gets one pattern, or a day that's both a date and a weekday would run twice.
fn with_weekdays(dates: Dates, months: Values, weekdays: Values) -> List<Days> {
  inside = dates.group_months(months).map(group => {
    if group.dates.is_empty() {
      return Days { ..group, dates: Field.day.every_value(), weekdays }
    }

    simplified(Days { ..group, weekdays, is_either: true })
  })

  outside = dates.group_months(Field.month.every_value().without(months))
  inside + outside.filter(group => not group.dates.is_empty())
}

// Covers that are right for one year, by naming dates wherever a lasting cover would miss.
pub fn fitted_covers(days: Days, carry: Int, year: Int) -> List<List<Days>> {
  wanted = dates_in(year, day => days.has(cron_day(day - carry)))
  lasting = lasting_covers(days, carry)
  if lasting.any(cover => wrong_months(cover, wanted, year).is_empty()) { return lasting }
  if rule_of(days) == :by_date { return wanted.covers() }

  // A weekday is kept in the months where it's right, since that's shorter than listing its dates.
  lasting.map(cover => mended(cover, wanted, year)) + wanted.covers()
}

fn mended(cover: [Days], wanted: Dates, year: Int) -> List<Days> {
  wrong = wrong_months(cover, wanted, year)
  kept = cover.map(days => Days { ..days, months: days.months.without(wrong) })
  patch = wanted.within(wrong).covers().min_by(it => it.size) else []
  kept.filter(days => not days.months.is_empty()) + patch
}

fn wrong_months(cover: [Days], wanted: Dates, year: Int) -> Values {
  covered = dates_in(year, day => cover.any(days => days.has(cron_day(day))))
  covered.months_unlike(wanted)
}

fn dates_in(year: Int, is_wanted: fn(Int) -> Bool) -> Dates {
  Dates.matching((month, day) => {
    time.Date.of(year, month, day) is some(date) and is_wanted(date.day_number())
  })
}
