// Puts dates and counts into English.
import time
import ./audit { Difference }
import ./clock { cron_day, date_of, day_of, time_text }
import ./join { Join }
import ./preview { DayTotal }
import ./report { Origin, ShiftedJob }

const weekday_names = ["Sun", "Mon", "Tue", "Wed", "Thu", "Fri", "Sat"]

pub fn weekday_name(weekday: Int) -> Text { weekday_names[weekday] }

pub fn month_name(month: Int) -> Text { time.month_names[month - 1].first_chars(3) }

// Such as "a, b and c".
pub fn with_and(parts: [Text]) -> Text {
  if parts.size < 2 { return parts.join("") }
  "{parts[..parts.size - 1].join(", ")} and {parts[parts.size - 1]}"
}

// Such as "Sun 28 Feb 2027".
pub fn day_text(day: Int) -> Text {
  date = date_of(day)
  "{weekday_name(cron_day(day).weekday)} {date.day} {month_name(date.month)} {date.year}"
}

// Such as "Sun 28 Feb 2027, 16:00".
pub fn moment_text(time: Int) -> Text { "{day_text(day_of(time))}, {time_text(time)}" }

// Such as "12 runs, and 1 lost".
pub fn total_text(total: DayTotal) -> Text {
  var text = total.runs.with_noun("run")
  if total.gained > 0 { text.add(", {total.gained.with_commas()} of them gained") }
  if total.lost > 0 { text.add(", and {total.lost.with_commas()} lost") }
  text
}

// Such as "gains 1 run and loses 2".
pub fn change_summary(differences: [Difference]) -> Text {
  claim not result.has('\n')

  gained = differences.sum(it => it.gained())
  lost = differences.sum(it => it.lost())
  if lost == 0 { return "gains {gained.with_noun("run")}" }
  if gained == 0 { return "loses {lost.with_noun("run")}" }
  "gains {gained.with_noun("run")} and loses {lost.with_commas()}"
}

// Such as "line 2 of tokyo".
pub fn place_text(job: ShiftedJob) -> Text {
  claim not result.has('\n')

  "line {job.origin.line_number} of {job.origin.server_title}"
}

// Such as "tokyo, line 2".
pub fn origin_text(origin: Origin) -> Text { "{origin.server_title}, line {origin.line_number}" }

// Such as "3 starts dropped in 2027".
pub fn dropped_text(join: Join) -> Text {
  claim not result.has('\n')

  "{join.dropped.with_noun("start")} dropped in {join.request.year}"
}

expect day_text(20_877) == "Sun 28 Feb 2027"
expect change_summary([Difference { time: 0, wanted: 1, fired: 3 }]) == "gains 2 runs"

expect change_summary([
  Difference { time: 0, wanted: 0, fired: 1 },
  Difference { time: 1, wanted: 1, fired: 0 },
  Difference { time: 2, wanted: 1, fired: 0 },
]) == "gains 1 run and loses 2"
