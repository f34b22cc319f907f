// When cron runs a line, by Stet's own libraries. It calls none of the page's code.
import time
import zone

// The times in a year of the new clock, `to`, at which a server on `offset` runs a schedule.
pub fn library_runs(text: Str, offset: Int, to: Int, year: Int) -> List<Int> {
  clock = zone.Zone.from_changes(zone.Offset { seconds: offset * 60, name: "fixed" }, [])
  cron = zone.parse_cron(text)
  (start, end) = (new_year(year), new_year(year + 1))
  var runs = List<Int>()
  var moment = Moment.checked_from_ms((start - to) * 60_000 - 1) else panic("out of range")
  while cron.next(clock, moment) is some(next) and next.ms() / 60_000 + to < end {
    runs.push(next.ms() / 60_000 + to)
    moment = next
  }

  runs
}

fn new_year(year: Int) -> Int {
  (time.Date.of(year, 1, 1) else panic("out of range")).start_of_day().ms() / 60_000
}
