// A set of days in any year. Cron only knows a day by its month, date and weekday, so two sets that
// are equal here are the same days for good.
import ./clock { CronDay }
import ./dates { length_of, longest_first }
import ./field { Field }
import ./schedule { Days }
import ./values { Values }

const cells = 12 * 7

// For each month and weekday, it has a bit for each date, from the 1st up.
pub type DaySet { bits: [u32; cells] }

pub const no_days = DaySet { bits: [0; cells] }

fn cell_of(month: Int, weekday: Int) -> Int { (month - 1) * 7 + weekday }

// Whether some year has such a day.
pub fn is_real(day: CronDay) -> Bool {
  1 <= day.month <= 12 and 1 <= day.day <= length_of(day.month) and 0 <= day.weekday < 7
}

pub fn DaySet.has(self, day: CronDay) -> Bool {
  is_real(day) and has_date(@bits[cell_of(day.month, day.weekday)], day.day)
}

pub spec fn DaySet.is_same_as(self, days: Days) -> Bool {
  every day: CronDay { @has(day) == (is_real(day) and days.has(day)) }
}

fn has_date(bits: u32, date: Int) -> Bool { 1 <= date <= 31 and (bits >> (date - 1)) & 1 == 1 }

fn whole(month: Int) -> u32 { (u32(1) << length_of(month)) - 1 }

fn bits_of(dates: Values) -> u32 {
  claim every date in 1..=31 { has_date(result, date) == dates.has(date) }

  var bits: u32 = 0
  for date in 1..=31 {
    if dates.has(date) { bits |= u32(1) << (date - 1) }
  }

  bits
}

pub fn DaySet.of(days: Days) -> DaySet {
  claim result.is_same_as(days)

  dates = bits_of(days.dates)
  var bits = no_days.bits
  for cell in 0..cells {
    (month, weekday) = (cell / 7 + 1, cell % 7)
    if days.months.has(month) { bits[cell] = bits_in(days, dates, month, weekday) }
  }

  DaySet { bits }
}

// The dates that a pattern would pick on a weekday, if the month were one of its own.
fn bits_in(days: Days, dates: u32, month: Int, weekday: Int) -> u32 {
  match (days.weekdays.has(weekday), days.is_either) {
    (true, true) => whole(month)
    (false, false) => 0
    else => dates & whole(month)
  }
}

pub fn DaySet.is_empty(self) -> Bool {
  claim if result {
    every day: CronDay { not @has(day) }
  }

  @bits.all(dates => dates == 0)
}

pub fn DaySet.union(self, other: DaySet) -> DaySet {
  claim every day: CronDay { result.has(day) == (@has(day) or other.has(day)) }

  var bits = @bits
  for cell in 0..cells { bits[cell] |= other.bits[cell] }
  DaySet { bits }
}

// Adds the other's days, and adds those that it already had to `repeated`.
pub fn DaySet.add(edit self, other: DaySet, edit repeated: DaySet) {
  claim every day: CronDay {
    @has(day) == (old @has(day) or other.has(day))
      and repeated.has(day) == ((old repeated).has(day) or (old @has(day) and other.has(day)))
  }

  for cell in 0..cells {
    repeated.bits[cell] |= @bits[cell] & other.bits[cell]
    @bits[cell] |= other.bits[cell]
  }
}

pub fn DaySet.meets(self, other: DaySet) -> Bool {
  any cell in 0..cells { @bits[cell] & other.bits[cell] != 0 }
}

pub fn DaySet.common(self, other: DaySet) -> DaySet {
  var bits = @bits
  for cell in 0..cells { bits[cell] &= other.bits[cell] }
  DaySet { bits }
}

pub fn DaySet.without(self, other: DaySet) -> DaySet {
  var bits = @bits
  for cell in 0..cells { bits[cell] &= ~other.bits[cell] }
  DaySet { bits }
}

const months_in_turn = longest_first(Field.month.every_value())

// Names each of the days once, with just one pattern if one will do. It's none if some month needs
// both a date and a weekday. A short month can join a pattern that has dates beyond its end.
pub fn DaySet.cover(self) -> List<Days>? {
  var patterns = List<Days>()
  for month in months_in_turn {
    if @in_month(month).all(dates => dates == 0) { continue }

    if patterns.find_where(pattern => @follows(pattern, month)) is some(at) {
      patterns[at].months.add(month)
    } else {
      pattern = @pattern_for(month)
      if not @follows(pattern, month) { return none }
      patterns.push(pattern)
    }
  }

  patterns
}

// The dates that it has on each weekday.
fn DaySet.in_month(self, month: Int) -> [u32] { @bits[cell_of(month, 0)..cell_of(month + 1, 0)] }

fn DaySet.follows(self, pattern: Days, month: Int) -> Bool {
  dates = bits_of(pattern.dates)
  every weekday, bits in @in_month(month) { bits == bits_in(pattern, dates, month, weekday) }
}

// The dates that it has on every weekday, or the weekdays that it has on every date, or either.
fn DaySet.pattern_for(self, month: Int) -> Days {
  week = @in_month(month)
  var always = whole(month)
  for dates in week { always &= dates }

  dates = Values.matching(date => has_date(always, date))
  weekdays = Values.matching(weekday => week.get(weekday) == whole(month))
  any_day = Days { dates: any_date, months: Values.of([month]), weekdays: any_weekday }
  if always == whole(month) { return any_day }
  if always == 0 { return Days { ..any_day, weekdays } }
  if weekdays.is_empty() { return Days { ..any_day, dates } }
  Days { ..any_day, dates, weekdays, is_either: true }
}

const any_date = Field.day.every_value()
const any_weekday = Field.weekday.every_value()
