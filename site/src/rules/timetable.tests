import ./clock { Year }
import ./reference { library_runs }
import ./samples { Sample }
import ./wording { moment_text }

fn first_text(lines: Str, year: Year) -> Text {
  timetable = Timetable.of(lines.split('|').list().map(line => Schedule.read(line)))
  timetable.first_together(year).map(moment_text) else "never"
}

test first_text {
  "0 0,12 13 * * | 0 0 * * 5", 2027 => "Fri 13 Aug 2027, 00:00"
  "0 0 1 1 * | 0 0 * * 1", 2027     => "Mon 1 Jan 2029, 00:00"
  "0 0 1 1 * | 0 0 * * 1", 2030     => "Mon 1 Jan 2035, 00:00"
  "0 0 29 2 * | 0 0 * * 5", 2093    => "Fri 29 Feb 2104, 00:00"
  "0 0 29 2 * | 0 0 * * 3", 2097    => "Wed 29 Feb 2108, 00:00"
  "59 23 31 12 * | * * * * *", 2099 => "Thu 31 Dec 2099, 23:59"
  "0 0 1 * 1", 2027                 => "never"
  "0 0 30 * * | 0 0 * 2 *", 2027    => "never"
  "0 0 31 * * | 0 0 31 4,6 *", 2027 => "never"
  "0 0 * * * | 1 0 * * *", 2027     => "never"
}

test "two lines first fire together when another cron says that they do" (a: Sample, b: Sample) {
  set_time_limit(120s)
  first = Timetable.of([Schedule.read(a.text()), Schedule.read(b.text())]).first_together(2028)
  runs = Set.of(library_runs(a.text(), 0, 0, 2028))
  if library_runs(b.text(), 0, 0, 2028).first_where(time => runs.has(time)) is some(time) {
    expect first == time
  } else {
    expect first is not some(time) or time >= first_day_of(2029) * minutes_per_day
  }
}
