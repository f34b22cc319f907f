// One schedule, moved to a new clock and checked.
import ./audit { Difference, Rewrite, latest_time, lists_differences }
import ./calendars {
  AnyYear, Calendar, calendar_comes_soon, calendar_of, same_days, years_to_every_calendar,
}
import ./clock { Offset, Year, day_of, first_day_of, minutes_per_day }
import ./field { has_standard_steps }
import ./planner
import ./schedule { Schedule }

// What every job is converted for: the new clock, the previewed year and the year that it is now.
pub data Basis { target: Offset, year: Year, current_year: Year }

// All that a conversion depends on.
pub data Request { original: Schedule, from: Offset, is_fitted: Bool, basis: Basis }

// A year in which the lines go wrong, and how.
pub data Drift { year: AnyYear, differences: List<Difference> }

pub type Conversion {
  pub readonly request: Request,
  pub readonly rewrite: Rewrite,
  pub readonly differences: List<Difference>,
  // The first after the previewed year. This is only looked for if the previewed year is exact.
  pub readonly later_drift: Drift?,
  // The first from the current year on, if that's before the previewed one.
  pub readonly early_drift: Drift?,
}
  claim @rewrite.original == @request.original
    and @rewrite.from == @request.from
    and @rewrite.to == @request.basis.target
  claim every line in @rewrite.lines {
    every word in line.words { has_standard_steps(word) }
  }
  claim lists_differences(@differences, @rewrite, start_of(@year()), start_of(@year() + 1))
  claim if @differences.is_empty() {
    tells_drift_after(@later_drift, @rewrite, @year())
  } else {
    @later_drift is none
  }
  claim tells_drift_between(@early_drift, @rewrite, @request.basis.current_year, @year())

pub type Verdict = exact | exact_this_year | inexact

pub fn convert(request: Request) -> Conversion {
  claim result.request == request

  Request { original, from, is_fitted, basis } = request
  Basis { target, year, current_year } = basis
  lines = planner.plan(original, Int(target) - from, year, is_fitted)
  rewrite = Rewrite { original, from, lines, to: target }
  differences = differences_in(rewrite, year)
  later_drift = if differences.is_empty() { first_drift_after(rewrite, year) } else { none }
  is_always_exact = differences.is_empty() and later_drift is none
  early_drift = if is_always_exact {
    none
  } else {
    first_drift_between(rewrite, current_year, year, Set())
  }

  Conversion { request, rewrite, differences, later_drift, early_drift }
}

pub fn Conversion.year(self) -> Year { @request.basis.year }

pub fn Conversion.verdict(self) -> Verdict {
  // This is the page's promise. Both kinds of exact are given just when it's kept all year.
  claim (result != :inexact)
    == every time in start_of(@year())..start_of(@year() + 1) { fires_alike(@rewrite, time) }

  // A plain "Exact" is given just when it's kept in every year, past or future.
  claim (result == :exact) == every year: AnyYear { is_exact_in(@rewrite, year) }

  if @differences.first() is some(first) {
    prove start_of(@year()) <= first.time < start_of(@year() + 1)
      and not fires_alike(@rewrite, first.time)
    prove not is_exact_in(@rewrite, @year())
    return :inexact
  }

  if @later_drift is none { :exact } else { :exact_this_year }
}

// The earliest year that a job's warning and its caution name between them.
spec fn Conversion.earliest_named(self) -> Int? {
  if @early_drift is some(early) { return early.year }
  if @differences.is_empty() { @later_drift?.year } else { @year() }
}

// Lines that are installed today can be trusted until then, whichever year was previewed.
pub proof fn right_until_named(conversion: Conversion, year: AnyYear) {
  require year >= conversion.request.basis.current_year
  require conversion.earliest_named() is not some(named) or year < named
  claim is_exact_in(conversion.rewrite, year)
}

// At the instant when the new clock shows `time`, just one line fires if the original does, and
// none does otherwise.
spec fn fires_alike(rewrite: Rewrite, time: Int) -> Bool {
  require -latest_time <= time <= latest_time

  instant = time - rewrite.to
  firing = rewrite.lines.count(line => line.fires_at(time))
  if rewrite.original.fires_at(instant + rewrite.from) { firing == 1 } else { firing == 0 }
}

spec fn is_exact_in(rewrite: Rewrite, year: AnyYear) -> Bool {
  every time in start_of(year)..start_of(year + 1) { fires_alike(rewrite, time) }
}

// Whether `drift` has the first year after `previewed` to go wrong, with all that differs in it.
// It may only be none if no year ever goes wrong.
spec fn tells_drift_after(drift: Drift?, rewrite: Rewrite, previewed: Year) -> Bool {
  first = drift else return every year: AnyYear { is_exact_in(rewrite, year) }
  first.year > previewed and tells_drift_between(drift, rewrite, previewed, first.year + 1)
}

// Whether `drift` has the first year to go wrong from `start` up to `end`, with all that differs in
// it. It may only be none if none of them does.
spec fn tells_drift_between(drift: Drift?, rewrite: Rewrite, start: AnyYear, end: Int) -> Bool {
  require end <= 9999

  first = drift else return every year in start..end { is_exact_in(rewrite, year) }
  start <= first.year < end
    and (every year in start..first.year { is_exact_in(rewrite, year) })
    and not is_exact_in(rewrite, first.year)
    and lists_differences(
      first.differences,
      rewrite,
      start_of(first.year),
      start_of(first.year + 1),
    )
}

fn start_of(year: Int) -> Int { first_day_of(year) * minutes_per_day }

fn differences_in(rewrite: Rewrite, year: AnyYear) -> List<Difference> {
  claim lists_differences(result, rewrite, start_of(year), start_of(year + 1))
  claim result.is_empty() == is_exact_in(rewrite, year)

  found = rewrite.differences(first_day_of(year), first_day_of(year + 1))
  prove if found.first() is some(first) {
    start_of(year) <= first.time < start_of(year + 1) and not fires_alike(rewrite, first.time)
  }

  found
}

// Lines that are right for each of the 14 calendars are right for good.
fn first_drift_after(rewrite: Rewrite, previewed: Year) -> Drift? {
  proved require is_exact_in(rewrite, previewed)
  claim tells_drift_after(result, rewrite, previewed)

  proof stands_for_calendar(rewrite, previewed)
  end = previewed + years_to_every_calendar + 1
  drift = first_drift_between(rewrite, previewed + 1, end, Set.of([calendar_of(previewed)]))
  if drift is not none { return drift }

  prove every year: AnyYear { is_exact_in(rewrite, year) } by {
    calendar_comes_soon(year, previewed)
  }

  none
}

// Each calendar is checked once, unless it's among those that are `known` to be right.
fn first_drift_between(
  rewrite: Rewrite,
  start: AnyYear,
  end: AnyYear,
  known: Set<Calendar>,
) -> Drift? {
  proved require every other: AnyYear {
    if known.has(calendar_of(other)) { is_exact_in(rewrite, other) }
  }

  claim tells_drift_between(result, rewrite, start, end)
  claim if result is none {
    every year in start..end {
      every other: AnyYear {
        if calendar_of(other) == calendar_of(year) { is_exact_in(rewrite, other) }
      }
    }
  }

  var seen = copy known
  for year in start..end {
    invariant every earlier in start..year { seen.has(calendar_of(earlier)) }
    invariant every other: AnyYear {
      if seen.has(calendar_of(other)) { is_exact_in(rewrite, other) }
    }

    if not seen.add(calendar_of(year)) { continue }
    differences = differences_in(rewrite, year)
    if not differences.is_empty() { return Drift { year, differences } }
    proof stands_for_calendar(rewrite, year)
  }

  none
}

// What's exact in one year is exact in every other that has its calendar.
proof fn stands_for_calendar(rewrite: Rewrite, year: AnyYear) {
  require is_exact_in(rewrite, year)
  claim every other: AnyYear {
    if calendar_of(other) == calendar_of(year) { is_exact_in(rewrite, other) }
  } by {
    prove every time in start_of(other)..start_of(other + 1) { fires_alike(rewrite, time) } by {
      same_minute(rewrite, other, year, time - start_of(other))
    }
  }
}

proof fn same_minute(rewrite: Rewrite, a: AnyYear, b: AnyYear, minutes: Int) {
  require calendar_of(a) == calendar_of(b)
  require 0 <= minutes < start_of(a + 1) - start_of(a)
  claim minutes < start_of(b + 1) - start_of(b)
  claim fires_alike(rewrite, start_of(a) + minutes) == fires_alike(rewrite, start_of(b) + minutes)

  old_minutes = minutes - rewrite.to + rewrite.from
  same_days(a, b, day_of(minutes))
  same_days(a, b, day_of(old_minutes))
  prove rewrite.original.fires_at(start_of(a) + old_minutes)
    == rewrite.original.fires_at(start_of(b) + old_minutes)
  prove every line in rewrite.lines {
    line.fires_at(start_of(a) + minutes) == line.fires_at(start_of(b) + minutes)
  }
}
