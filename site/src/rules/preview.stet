// The runs of the new lines, by the day and by the minute. All times are on the new clock.
import ./clock { CronDay, Year, cron_day, day_of, first_day_of, minutes_per_day }
import ./conversion { Conversion }
import ./groups { Groups }
import ./report { ShiftedJob }
import ./schedule { Schedule }

// `runs` is what the new lines fire, so it includes the gained runs and not the lost ones.
pub data DayTotal { key day: Int, runs: Int = 0, gained: Int = 0, lost: Int = 0 }

pub type Change = same | gained | lost

pub data Run { time: Int, change: Change }

// With no groups, each job counts all its own runs.
pub fn daily_totals(
  jobs: [ShiftedJob],
  year: Year,
  groups: Groups = Groups.empty(),
) -> List<DayTotal> {
  first = first_day_of(year)
  var totals = List.filled_by(first_day_of(year + 1) - first, i => DayTotal { day: first + i })
  calendar = days_of(year)
  for job in jobs {
    for line in groups.lines_at(job) {
      runs_a_day = line.runs_a_day()
      for i, day in calendar {
        if line.days.has(day) { totals[i].runs += runs_a_day }
      }
    }

    for difference in job.conversion.differences {
      edit total = totals[day_of(difference.time) - first]
      total.gained += difference.gained()
      total.lost += difference.lost()
    }
  }

  totals
}

pub fn runs_in(lines: [Schedule], year: Year) -> Int {
  calendar = days_of(year)
  lines.sum(line => line.runs_a_day() * calendar.count(day => line.days.has(day)))
}

fn days_of(year: Year) -> List<CronDay> {
  first = first_day_of(year)
  List.filled_by(first_day_of(year + 1) - first, i => cron_day(first + i))
}

// The day that's most worth a look: the first with a difference, or else the first with a run.
pub fn notable_day(totals: [DayTotal]) -> Int {
  changed = totals.first_where(total => total.gained + total.lost > 0)
  (changed else totals.first_where(total => total.runs > 0) else totals[0]).day
}

pub const shades = 4

// The fewest and the most runs in a day, among the days that have any.
pub data Shading { quietest: Int, busiest: Int }

pub fn shading_of(totals: [DayTotal]) -> Shading {
  counts = totals.map(total => total.runs).filter(runs => runs > 0)
  Shading { quietest: counts.min() else 0, busiest: counts.max() else 0 }
}

pub fn Shading.shade(self, runs: Int) -> Int {
  require runs == 0 or 0 < @quietest <= runs <= @busiest

  // A day with runs never looks like a day with none, and the whole scale is used.
  claim 0 <= result <= shades and (result == 0) == (runs == 0)
  claim if runs > 0 and runs == @busiest { result == shades }
  claim if runs > 0 and runs == @quietest and runs < @busiest { result == 1 }

  if runs == 0 { return 0 }
  if runs == @busiest { return shades }
  1 + (runs - @quietest) * shades / (@busiest - @quietest)
}

// A job's runs on a day of the previewed year, in order, along with any that it loses.
pub fn runs_on(conversion: Conversion, day: Int) -> List<Run> {
  changed = conversion.differences.filter(it => day_of(it.time) == day)
  gained_times = Set.of(changed.filter(it => it.gained() > 0).map(it => it.time))
  var runs = changed.filter(it => it.lost() > 0).map(it => Run { time: it.time, change: :lost })
  for line in conversion.rewrite.lines {
    if not line.days.has(cron_day(day)) { continue }
    for minute in line.minutes_of_day() {
      time = day * minutes_per_day + minute
      runs.push(Run { time, change: if gained_times.has(time) { :gained } else { :same } })
    }
  }

  runs.sorted_by(run => run.time)
}
