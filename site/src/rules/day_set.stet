// A set of days in any year. Cron only knows a day by its month, date and weekday, so two sets that
// are equal here are the same days for good.
import ./clock { CronDay }
import ./dates { length_of }
import ./schedule { Days }
import ./values { Values }

const cells = 12 * 7

// For each month and weekday, it has a bit for each date, from the 1st up.
pub type DaySet { bits: [u32; cells] }

pub const no_days = DaySet { bits: [0; cells] }

fn cell_of(month: Int, weekday: Int) -> Int { (month - 1) * 7 + weekday }

// Whether some year has such a day.
pub fn is_real(day: CronDay) -> Bool {
  1 <= day.month <= 12 and 1 <= day.day <= length_of(day.month) and 0 <= day.weekday < 7
}

pub fn DaySet.has(self, day: CronDay) -> Bool {
  is_real(day) and has_date(@bits[cell_of(day.month, day.weekday)], day.day)
}

fn has_date(bits: u32, date: Int) -> Bool { 1 <= date <= 31 and (bits >> (date - 1)) & 1 == 1 }

fn whole(month: Int) -> u32 { (u32(1) << length_of(month)) - 1 }

fn bits_of(dates: Values) -> u32 {
  claim every date in 1..=31 { has_date(result, date) == dates.has(date) }

  var bits: u32 = 0
  for date in 1..=31 {
    if dates.has(date) { bits |= u32(1) << (date - 1) }
  }

  bits
}

pub fn DaySet.of(days: Days) -> DaySet {
  claim every day: CronDay { result.has(day) == (is_real(day) and days.has(day)) }

  dates = bits_of(days.dates)
  var bits = no_days.bits
  for cell in 0..cells { bits[cell] = bits_in(days, dates, cell / 7 + 1, cell % 7) }
  DaySet { bits }
}

fn bits_in(days: Days, dates: u32, month: Int, weekday: Int) -> u32 {
  if not days.months.has(month) { return 0 }

  match (days.weekdays.has(weekday), days.is_either) {
    (true, true) => whole(month)
    (false, false) => 0
    else => dates & whole(month)
  }
}

pub fn DaySet.is_empty(self) -> Bool {
  claim if result { every day: CronDay { not @has(day) } }

  @bits.all(dates => dates == 0)
}

pub fn DaySet.union(self, other: DaySet) -> DaySet {
  claim every day: CronDay { result.has(day) == (@has(day) or other.has(day)) }

  var bits = @bits
  for cell in 0..cells { bits[cell] |= other.bits[cell] }
  DaySet { bits }
}

pub fn DaySet.common(self, other: DaySet) -> DaySet {
  claim every day: CronDay { result.has(day) == (@has(day) and other.has(day)) }

  var bits = @bits
  for cell in 0..cells { bits[cell] &= other.bits[cell] }
  DaySet { bits }
}
