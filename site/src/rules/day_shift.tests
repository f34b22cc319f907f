import ./samples { Sample }
import ./schedule { Schedule }

type Carry = Int where -2 <= it <= 2
type SampleYear = Int where 2027 <= it <= 2032

fn days_of(sample: Sample) -> Days { simplified(Schedule.read(sample.text()).days) }

fn runs_on(cover: [Days], day: Int) -> Int { cover.count(days => days.has(cron_day(day))) }

test "a fitted cover is right on every day of its year" (
  sample: Sample,
  carry: Carry,
  year: SampleYear,
) {
  days = days_of(sample)
  covers = fitted_covers(days, carry, year)
  expect not covers.is_empty()
  for cover in covers {
    for day in first_day_of(year)..first_day_of(year + 1) {
      expect runs_on(cover, day) == if days.has(cron_day(day - carry)) { 1 } else { 0 }
    }
  }
}

test "a lasting cover never doubles a day, and only misses within two days of a month's end" (
  sample: Sample,
  carry: Carry,
  year: SampleYear,
) {
  days = days_of(sample)
  for cover in lasting_covers(days, carry) {
    for day in first_day_of(year)..first_day_of(year + 1) {
      // February has two ends: 1 March less two days is the 27th, which is a day early in a leap
      // year.
      is_near_an_end = cron_day(day - 2).month != cron_day(day + 2).month
        or cron_day(day) is CronDay { month: 2, day: 27, .. }
      expect runs_on(cover, day) <= 1
      expect is_near_an_end or (runs_on(cover, day) == 1) == days.has(cron_day(day - carry))
    }
  }
}

test "a job that goes by dates runs as often in a leap year as it should" (
  sample: Sample,
  carry: Carry,
) {
  days = days_of(Sample { ..sample, weekdays: :any_weekday })
  for cover in lasting_covers(days, carry) {
    var balance = 0
    for day in first_day_of(2028)..first_day_of(2029) {
      balance += runs_on(cover, day) - runs_on([days], day - carry)
    }

    expect balance == 0
  }
}
