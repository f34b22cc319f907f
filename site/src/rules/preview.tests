import ./builders { Draft, fleet_with, report_for }
import ./clock { Offset }
import ./samples { Sample }

test "the preview agrees with the schedules, minute by minute" (sample: Sample, offset: Offset) {
  fleet = fleet_with([Draft { offset, crontab: "{sample.text()} run" }])
  jobs = report_for(fleet, current: 2028).jobs()
  rewrite = jobs[0].conversion.rewrite
  totals = daily_totals(jobs, 2028)
  expect totals.size == 366

  day = notable_day(totals)
  var expected = List<Run>()
  for time in day * minutes_per_day..(day + 1) * minutes_per_day {
    match (rewrite.wanted_at(time), rewrite.fired_at(time)) {
      (1, 1) => expected.push(Run { time, change: :same })
      (0, 1) => expected.push(Run { time, change: :gained })
      (1, 0) => expected.push(Run { time, change: :lost })
      else => {}
    }
  }

  expect runs_on(jobs[0].conversion, day) == expected
  expect totals.has(DayTotal {
    day,
    runs: expected.count(run => run.change != :lost),
    gained: expected.count(run => run.change == :gained),
    lost: expected.count(run => run.change == :lost),
  })
}
