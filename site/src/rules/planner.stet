// Suggests the lines that replace a schedule on another clock, as few as it can find.
import ./clock { day_of, minute_of, minutes_per_hour }
import ./day_shift { fitted_covers, lasting_covers, rule_of, simplified }
import ./field { Field, has_standard_steps }
import ./schedule { Days, Schedule }
import ./values { Values }

// Some times of day, which are all on the day that's `carry` days after the original's.
data Block { minutes: Values, hours: Values, carry: Int }

data Line { minutes: Values, hours: Values, days: Days }

// `shift` is how many minutes the new clock is ahead of the old one. The lines are meant to last,
// unless `is_fitted` asks for them to be right in `year` at any cost to other years.
pub fn plan(original: Schedule, shift: Int, year: Int, is_fitted: Bool) -> List<Schedule> {
  claim every line in result {
    every word in line.words { has_standard_steps(word) }
  }

  days = simplified(original.days)
  blocks = shifted_blocks(original, shift)

  // There are at most two carries, so every combination of their covers is tried.
  var choices: List<List<Line>> = [[]]
  for carry in Set.of(blocks.map(block => block.carry).sorted()) {
    lasting = if is_fitted { [] } else { lasting_covers(days, carry) }
    covers = if lasting.is_empty() { fitted_covers(days, carry, year) } else { lasting }
    times = blocks.filter(block => block.carry == carry)
    choices = choices.flat_map(lines => covers.map(cover => lines + lines_for(times, cover)))
  }

  best = choices.map(lines => regrouped(lines)).min_by(lines => lines.size) else panic("no covers")
  best.map(line => written(line, original).with_ranges())
}

// Splits the times into blocks, by whether the minute runs over into the next hour and by the day.
fn shifted_blocks(original: Schedule, shift: Int) -> List<Block> {
  var blocks = List<Block>()
  minutes = original.minutes.list()
  for hour_shift in Set.of(minutes.map(minute => (minute + shift).floor_div(minutes_per_hour))) {
    moved = minutes.map(minute => minute + shift - hour_shift * minutes_per_hour)
    starts = original.hours.list().map(hour => (hour + hour_shift) * minutes_per_hour)
    for carry in Set.of(starts.map(day_of)) {
      hours = starts
        .filter(start => day_of(start) == carry)
        .map(start => minute_of(start) / minutes_per_hour)

      // Values.of drops the minutes that are outside this hour.
      blocks.push(Block { minutes: Values.of(moved), hours: Values.of(hours), carry })
    }
  }

  blocks
}

fn lines_for(blocks: [Block], cover: [Days]) -> List<Line> {
  cover.flat_map(days => blocks.map(it => Line { minutes: it.minutes, hours: it.hours, days }))
}

// Combines the lines that differ only in their hours, and then those that differ only in their
// minutes.
fn regrouped(lines: [Line]) -> List<Line> {
  by_hours = combined(lines, (a, b) => a.minutes == b.minutes)
  combined(by_hours, (a, b) => a.hours == b.hours)
}

fn combined(lines: [Line], are_alike: fn(Line, Line) -> Bool) -> List<Line> {
  var kept = List<Line>()
  for line in lines {
    if kept.find_where(other => other.days == line.days and are_alike(other, line)) is some(at) {
      kept[at].minutes = kept[at].minutes.union(line.minutes)
      kept[at].hours = kept[at].hours.union(line.hours)
    } else {
      kept.push(line)
    }
  }

  kept
}

// Whatever hasn't changed keeps the spelling that its author gave it.
fn written(line: Line, original: Schedule) -> Schedule {
  (words, days) = (original.words, line.days)
  minutes = if line.minutes == original.minutes {
    words[0]
  } else {
    Field.minute.write(line.minutes)
  }

  hours = if line.hours == original.hours { words[1] } else { Field.hour.write(line.hours) }
  months = if days.months == original.days.months {
    words[3]
  } else {
    Field.month.write(days.months)
  }

  day_words = if days == simplified(original.days) {
    words[2..].join(" ")
  } else {
    (dates, weekdays) = date_and_weekday(days)
    "{dates} {months} {weekdays}"
  }

  Schedule.read("{minutes} {hours} {day_words}") catch _ { panic("a planned line can't be read") }
}

// If a day has to match both, one of them has to begin with a star.
fn date_and_weekday(days: Days) -> (Text, Text) {
  (dates, weekdays) = (Field.day.write(days.dates), Field.weekday.write(days.weekdays))
  if rule_of(days) != :by_both { return (dates, weekdays) }
  if days.weekdays.has(0) { return (dates, Field.weekday.write_starred(days.weekdays)) }
  (Field.day.write_starred(days.dates), weekdays)
}
