// When cron runs a line, by Stet's own libraries. None of the page's code has a say in that.
import time
import zone
import ./report { ShiftedJob }

// The times in a year of the new clock, `to`, at which a server on `offset` runs a schedule.
pub fn library_runs(text: Str, offset: Int, to: Int, year: Int) -> List<Int> {
  clock = zone.Zone.from_changes(zone.Offset { seconds: offset * 60, name: "fixed" }, [])
  cron = zone.parse_cron(text)
  (start, end) = (new_year(year), new_year(year + 1))
  var runs = List<Int>()
  var moment = Moment.checked_from_ms((start - to) * 60_000 - 1) else panic("out of range")
  while cron.next(clock, moment) is some(next) and next.ms() / 60_000 + to < end {
    runs.push(next.ms() / 60_000 + to)
    moment = next
  }

  runs
}

fn new_year(year: Int) -> Int {
  (time.Date.of(year, 1, 1) else panic("out of range")).start_of_day().ms() / 60_000
}

// Each start that cron makes from a file, as its command, its settings and its time.
pub fn starts_from(file: Str, year: Int) -> List<(Text, Text, Int)> {
  var starts = List<(Text, Text, Int)>(), settings = Map<Text, Text>()
  for line in file.lines() {
    if line.is_empty() or line[0] is '#' | '@' { continue }

    if line.cut('=') is (name, some(value)) {
      settings[name.trim()] = value.trim()
    } else if line.cut_last(' ') is (timing, some(command)) {
      in_force = settings.map((name, value) => "{name}={value}").sorted().join(" ")
      for time in library_runs(timing, 0, 0, year) { starts.push((command, in_force, time)) }
    }
  }

  starts
}

// What a job's new lines gain and lose in a year. It's empty if they're exact.
pub fn library_summary(shifted: ShiftedJob, year: Int) -> Text {
  rewrite = shifted.conversion.rewrite
  wanted = Set.of(library_runs(shifted.pasted.timing, rewrite.from, rewrite.to, year))
  fired = Set.of(rewrite.lines.flat_map(it => library_runs(it.text(), 0, 0, year)))
  gained = fired.keys().count(time => not wanted.has(time))
  lost = wanted.keys().count(time => not fired.has(time))
  match (gained, lost) {
    (0, 0) => ""
    (_, 0) => "gains {gained.with_noun("run")}"
    (0, _) => "loses {lost.with_noun("run")}"
    else => "gains {gained.with_noun("run")} and loses {lost}"
  }
}
