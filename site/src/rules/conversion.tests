import ./clock { date_of, day_of, time_text }
import ./obstacle { obstacle }
import ./reference { library_runs }
import ./samples { FreeSample, Months, Sample }

// `year` is both the current one and the previewed one.
fn converted(text: Str, from: Offset, to: Offset, year: Year, is_fitted: Bool) -> Conversion {
  basis = Basis { target: to, year, current_year: year }
  convert(Request { original: Schedule.read(text), from, is_fitted, basis })
}

fn from_tokyo(text: Str, year: Year, is_fitted: Bool = false) -> Conversion {
  converted(text, 540, 0, year, is_fitted)
}

fn listed(differences: [Difference]) -> List<Text> {
  differences.map(it => "{date_of(day_of(it.time))} {time_text(it.time)} {it.wanted}>{it.fired}")
}

test "a weekly job is exact for good" { expect from_tokyo("0 3 * * 1", 2027).verdict() == :exact }

test "the first of the month is exact until a leap year" {
  conversion = from_tokyo("0 1 1 * *", 2027)
  expect conversion.verdict() == :exact_this_year
  drift = try conversion.later_drift
  expect drift.year == 2028
  expect listed(drift.differences) == ["2028-02-28 16:00 0>1", "2028-02-29 16:00 1>0"]

  expect from_tokyo("0 1 1 * *", 2028).verdict() == :inexact
  expect from_tokyo("0 1 1 * *", 2028, is_fitted: true).later_drift?.year == 2029
}

test "2100 isn't a leap year" {
  expect from_tokyo("0 1 1 * *", 2099).later_drift?.year == 2104
}

test "Mondays in March lose a run when March begins on one" {
  expect listed(from_tokyo("0 1 * 3 1", 2027).differences) == ["2027-02-28 16:00 1>0"]
}

test "any 40 years have all 14 calendars" {
  for year in 2000..=2099 {
    expect Set.of(List.filled_by(41, later => calendar_of(year + later))).size == 14
  }
}

// Checks a list of differences against the runs that Stet's own cron library finds in a year.
fn expect_listed(differences: [Difference], text: Str, rewrite: Rewrite, year: Int) {
  Rewrite { from, lines, to, .. } = rewrite
  wanted = library_runs(text, from, to, year)
  fired = lines.flat_map(line => library_runs(line.text(), to, to, year))
  gained = differences.filter(it => it.fired > it.wanted).map(it => it.time)
  lost = differences.filter(it => it.fired < it.wanted).map(it => it.time)

  expect (wanted + gained).sorted() == (fired + lost).sorted()
  expect differences.is_empty() == (wanted == fired.sorted())
  expect Set.of(fired).size == fired.size
}

fn expect_accounted(text: Str, from: Offset, to: Offset, year: Year, is_fitted: Bool) {
  conversion = converted(text, from, to, year, is_fitted)
  expect_listed(conversion.differences, text, conversion.rewrite, year)
  expect (conversion.verdict() != :inexact) == conversion.differences.is_empty()
  if is_fitted { expect conversion.verdict() != :inexact }
}

test "the listed runs account for all that changes, by another cron's reckoning" (
  sample: Sample,
  from: Offset,
  to: Offset,
  year: Year,
  is_fitted: Bool,
) {
  set_time_limit(120s)
  expect_accounted(sample.text(), from, to, year, is_fitted)
}

test "the listed runs account for all that changes in any mix of lists, names, ranges and steps" (
  sample: FreeSample,
  from: Offset,
  to: Offset,
  year: Year,
  is_fitted: Bool,
) {
  set_time_limit(120s)
  expect_accounted(sample.text(), from, to, year, is_fitted)
}

// Looks at every later year in turn, and for longer than the page does.
fn expect_future_told(text: Str, from: Offset, to: Offset, year: Year, is_fitted: Bool) {
  conversion = converted(text, from, to, year, is_fitted)
  if conversion.verdict() == :inexact { return }

  expect (conversion.verdict() == :exact) == (conversion.later_drift is none)
  for later in year + 1..(conversion.later_drift?.year else year + 60) {
    expect_listed([], text, conversion.rewrite, later)
  }

  if conversion.later_drift is some(drift) {
    expect not drift.differences.is_empty()
    expect_listed(drift.differences, text, conversion.rewrite, drift.year)
  }
}

test "the first year to go wrong and its runs are those that another cron finds" (
  sample: Sample,
  from: Offset,
  to: Offset,
  year: Year,
  is_fitted: Bool,
) {
  set_time_limit(120s)

  // Two runs a day are enough to cross midnight either way, and keep 60 years quick to list.
  text = "30 0,23 {sample.dates.word} {sample.months.word} {sample.weekdays.word}"
  expect_future_told(text, from, to, year, is_fitted)
}

test "a leap day that has to be a Sunday is found, however far off it is" {
  drift = try from_tokyo("0 1 29 2 */7", 2033).later_drift
  expect drift.year == 2060 and listed(drift.differences) == ["2060-02-28 16:00 1>0"]

  // This is the longest wait, since 2100 has no leap day.
  expect from_tokyo("0 1 29 2 */7", 2089).later_drift?.year == 2128
  for year in 2000..=2099 { expect_future_told("0 1 29 2 */7", 540, 0, year, false) }
}

// The days of a year on which a schedule runs once it's moved, by Stet's own cron library.
fn moved_days(days: Str, carry: Int, year: Int) -> List<Int> {
  library_runs("0 12 {days}", 0, carry * minutes_per_day, year).map(day_of)
}

// Whether lasting lines are promised for dates that must also be on these weekdays.
fn must_last(dates: Str, months: Str, weekdays: Str, carry: Int) -> Bool {
  if carry == 0 { return true }

  [common, leap] = [2027, 2028].map(year => {
    moved_days("{dates} {months} *", carry, year).map(day => (date_of(day).month, date_of(day).day))
  }) else panic("there are two years")

  has_sunday = moved_days("* * {weekdays}", carry, 2027).any(day => date_of(day).weekday() == 7)
  has_each_first = leap.all(((month, _)) => leap.has((month, 1)))
  common == leap.filter(date => date != (2, 29)) and (has_sunday or has_each_first)
}

// Cron needs both a date and a weekday if either begins with a star.
table Star | date: Str | weekday: Str {
  first    | "*/31,"   | ""
  tenths   | "*/10,"   | ""
  sunday   | ""        | "*/7,"
  weekend  | ""        | "*/6,"
}

table Stretch | word: Str {
  first_week  | "1-7"
  second      | "2"
  third       | "3-9"
  middle      | "8-14"
  late        | "27"
  fourth_week | "22-28"
  leap_day    | "29"
  thirtieth   | "30"
  last        | "31"
  last_week   | "25-31"
  nearly_all  | "3-31"
}

type Weekday = Int where 0 <= it <= 7

test "a date and a weekday get lasting lines just when cron can say both" (
  star: Star,
  stretches: [Stretch; 2],
  months: Months,
  weekday: Weekday,
  year: Year,
  is_fitted: Bool,
) {
  set_time_limit(120s)
  dates = star.date + stretches.map(it => it.word).join(",")
  weekdays = "{star.weekday}{weekday}"
  original = Schedule.read("0 0,23 {dates} {months.word} {weekdays}")
  if original.days.dates.list().size == 31 { return }

  clocks: List<(Offset, Offset)> = [(540, 0), (-300, 0), (720, -720), (840, -720), (-720, 840)]
  for (from, to) in clocks {
    conversion = converted(original.text(), from, to, year, is_fitted)
    carries = [0, 23].map(hour => day_of(hour * 60 + to - from))
    if carries.all(carry => must_last(dates, months.word, weekdays, carry)) {
      expect conversion.verdict() == :exact
    } else {
      expect conversion.verdict() == :exact_this_year
      expect obstacle(original).contains("no lasting lines were found")
    }

    expect_listed([], original.text(), conversion.rewrite, year)
    for line in conversion.rewrite.lines {
      for i, largest in [59, 23, 31, 12, 7] {
        for item in line.words[i].split(',') {
          if item.cut('/').1 is some(step) { expect (try step.to_int()) <= largest }
        }
      }
    }
  }
}
