// One schedule, moved to a new clock and checked.
import ./audit { Difference, Rewrite, latest_time, lists_differences }
import ./clock { Offset, Year, cron_day, first_day_of, minutes_per_day }
import ./planner
import ./schedule { Schedule }

// All that a conversion depends on.
pub data Request { original: Schedule, from: Offset, to: Offset, year: Year, is_fitted: Bool }

// The first later year in which the lines go wrong, and how.
pub data Drift { year: Int, differences: List<Difference> }

pub type Conversion {
  pub readonly request: Request,
  pub readonly rewrite: Rewrite,
  pub readonly differences: List<Difference>,
  // This is only looked for if the previewed year is exact.
  pub readonly drift: Drift?,
}
  claim @rewrite.original == @request.original
    and @rewrite.from == @request.from
    and @rewrite.to == @request.to
  claim lists_differences(@differences, @rewrite, start_of(@year()), start_of(@year() + 1))

pub type Verdict = exact | exact_this_year | inexact

pub fn convert(request: Request) -> Conversion {
  claim result.request == request

  Request { original, from, to, year, is_fitted } = request
  lines = planner.plan(original, Int(to) - from, year, is_fitted)
  rewrite = Rewrite { original, from, lines, to }
  differences = differences_in(rewrite, year)
  drift = if differences.is_empty() { first_drift(rewrite, year) } else { none }
  Conversion { request, rewrite, differences, drift }
}

pub fn Conversion.year(self) -> Year { @request.year }

pub fn Conversion.verdict(self) -> Verdict {
  // This is the page's promise. Both kinds of exact are given just when it's kept all year.
  claim (result != :inexact)
    == every time in start_of(@year())..start_of(@year() + 1) { fires_alike(@rewrite, time) }

  if @differences.first() is some(first) {
    prove start_of(@year()) <= first.time < start_of(@year() + 1)
      and not fires_alike(@rewrite, first.time)
    return :inexact
  }

  if @drift is none { :exact } else { :exact_this_year }
}

// At the instant when the new clock shows `time`, just one line fires if the original does, and
// none does otherwise.
spec fn fires_alike(rewrite: Rewrite, time: Int) -> Bool {
  require -latest_time <= time <= latest_time

  instant = time - rewrite.to
  firing = rewrite.lines.count(line => line.fires_at(time))
  if rewrite.original.fires_at(instant + rewrite.from) { firing == 1 } else { firing == 0 }
}

fn start_of(year: Int) -> Int { first_day_of(year) * minutes_per_day }

fn differences_in(rewrite: Rewrite, year: Int) -> List<Difference> {
  rewrite.differences(first_day_of(year), first_day_of(year + 1))
}

// A year's calendar is settled by its length and its first weekday, so there are only 14 of them.
// Any 40 years have them all, and lines that are right for each are right for good.
fn first_drift(rewrite: Rewrite, previewed: Year) -> Drift? {
  var seen = Set.of([calendar_of(previewed)])
  for year in previewed + 1..=previewed + 40 {
    if not seen.add(calendar_of(year)) { continue }
    differences = differences_in(rewrite, year)
    if not differences.is_empty() { return Drift { year, differences } }
  }

  none
}

fn calendar_of(year: Int) -> (Int, Int) {
  (first_day_of(year + 1) - first_day_of(year), cron_day(first_day_of(year)).weekday)
}
