// A set of dates in the year, and ways to cover it with few of cron's "these days of these months".
import ./field { Field }
import ./schedule { Days }
import ./values { Values }

// February has room for the leap day.
const month_lengths = [31, 29, 31, 30, 31, 30, 31, 31, 30, 31, 30, 31]

pub fn length_of(month: Int) -> Int { month_lengths[month - 1] }

pub fn longest_first(months: Values) -> List<Int> {
  months.list().sorted_by(month => -length_of(month))
}

// The days that are wanted in each month, from January on.
pub type Dates { by_month: List<Values> }

pub fn Dates.matching(is_wanted: fn(Int, Int) -> Bool) -> Dates {
  var by_month = List<Values>()
  for month in 1..=12 {
    by_month.push(Values.matching(day => 1 <= day <= length_of(month) and is_wanted(month, day)))
  }

  Dates { by_month }
}

pub fn Dates.has(self, month: Int, day: Int) -> Bool { @by_month[month - 1].has(day) }

pub fn Dates.within(self, months: Values) -> Dates {
  Dates.matching((month, day) => months.has(month) and @has(month, day))
}

pub fn Dates.months_unlike(self, other: Dates) -> Values {
  Values.matching(month => 1 <= month <= 12 and @by_month[month - 1] != other.by_month[month - 1])
}

// Two ways to name each date once. Either may be the shorter.
pub fn Dates.covers(self) -> List<List<Days>> {
  used = Values.matching(month => 1 <= month <= 12 and not @by_month[month - 1].is_empty())
  [@group_months(used).map(with_any_month), @group_days().map(with_any_month)]
}

// Groups the months that want the same days. A short month can join a group that has days beyond
// its end, since cron passes over those, so the long months choose first.
pub fn Dates.group_months(self, months: Values) -> List<Days> {
  var groups = List<Days>()
  for month in longest_first(months) {
    wanted = @by_month[month - 1]
    whole_month = Values.between(1, length_of(month))
    if groups.find_where(group => group.dates.common(whole_month) == wanted) is some(at) {
      groups[at].months.add(month)
    } else {
      dates = if wanted == whole_month { Field.day.every_value() } else { wanted }
      groups.push(on_dates(dates, Values.of([month])))
    }
  }

  groups
}

// Groups the days that are wanted in the same months, leaving aside months that are too short.
fn Dates.group_days(self) -> List<Days> {
  var groups = List<Days>()
  for day in 1..=31 {
    possible = months_with(day)
    wanted = Values.matching(month => possible.has(month) and @has(month, day))
    if wanted.is_empty() { continue }

    if groups.find_where(group => group.months.common(possible) == wanted) is some(at) {
      groups[at].dates.add(day)
    } else {
      groups.push(on_dates(Values.of([day]), wanted))
    }
  }

  groups
}

fn months_with(day: Int) -> Values {
  Values.matching(month => 1 <= month <= 12 and day <= length_of(month))
}

// The 31st of every month that has one is more simply the 31st of any month.
fn with_any_month(days: Days) -> Days {
  is_all_there_are = days.dates.list().first() is some(day) and days.months == months_with(day)
  if is_all_there_are { Days { ..days, months: Field.month.every_value() } } else { days }
}

fn on_dates(dates: Values, months: Values) -> Days {
  Days { dates, months, weekdays: Field.weekday.every_value() }
}
