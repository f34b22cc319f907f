// Suggests lines that start a command once whenever any of its lines does, as few as it can find.
// Like the planner, it's only trusted to suggest. No line that it's given may need both a date and
// a weekday.
import ./clock { minutes_per_hour }
import ./day_set { DaySet, no_days }
import ./field { Field, has_standard_steps }
import ./schedule { Days, Schedule }
import ./timetable { Timetable }
import ./values { Values }

// Its days are always ones that a single pattern can name.
pub type Line { minutes: Values, hours: Values, days: DaySet }

// Some minutes of the day, on some days.
data Part { days: DaySet, times: List<Int> }

// The shortest comes first. If the given lines fire together, the suggestion that only shortens
// them may still do so, but the others never do.
pub fn suggestions(timetable: Timetable) -> List<List<Line>> {
  given = timetable.lines
    .map(it => Line { minutes: it.minutes, hours: it.hours, days: DaySet.of(it.days) })
    .filter(line => not line.days.is_empty())

  by_times = parts_of(timetable.slots.map(slot => slot?.once))
  var starts: List<List<Line>> = [given, by_times.flat_map(lines_for)]
  if by_days(by_times) is some(parts) { starts.push(parts.flat_map(lines_for)) }
  if untangled(given, timetable) is some(lines) { starts.push(lines) }
  starts.map(lines => shortened(lines)).sorted_by(lines => lines.size)
}

// Gathers the minutes of the day that have the same days.
fn parts_of(days_by_minute: [DaySet?]) -> List<Part> {
  var gathered = Map<DaySet, List<Int>>()
  for minute, found in days_by_minute {
    if found is some(days) and not days.is_empty() { gathered.get_or_insert(days, []).push(minute) }
  }

  gathered.map((days, times) => Part { days, times })
}

// Takes from each line just the times at which it meets another, and gives those new lines. It's
// none if no two meet.
fn untangled(lines: [Line], timetable: Timetable) -> List<Line>? {
  var tangled: List<DaySet?> = timetable.slots.map(slot => {
    if slot is some(it) and not it.twice.is_empty() { it.once } else { none }
  })

  if tangled.all(days => days is none) { return none }

  var kept = List<Line>()
  for line in Set.of(lines) {
    minutes = line.minutes.list()
    times = line.hours.list()
      .flat_map(hour => minutes.map(minute => hour * minutes_per_hour + minute))
      .filter(time => timetable.slots[time] is some(slot) and not slot.twice.meets(line.days))

    kept.append(lines_for(Part { days: line.days, times }))
    for time in times {
      if edit tangled[time] is some(days) { days = days.without(line.days) }
    }
  }

  kept + parts_of(tangled).flat_map(lines_for)
}

// Cuts the parts again so that no day is in two of them. It's none if cron can't name their days.
fn by_days(parts: [Part]) -> List<Part>? {
  var cut = List<Part>()
  for part in parts {
    var rest = part.days
    for i in 0..cut.size {
      shared = cut[i].days.common(part.days)
      if shared.is_empty() { continue }

      rest = rest.without(shared)
      if shared != cut[i].days {
        others = Part { days: cut[i].days.without(shared), times: cut[i].times }
        if shared.cover() is none or others.days.cover() is none { return none }
        cut.push(others)
        cut[i].days = shared
      }

      cut[i].times.extend(part.times)
    }

    if rest.cover() is none { return none }
    if not rest.is_empty() { cut.push(Part { days: rest, times: part.times }) }
  }

  cut
}

fn lines_for(part: Part) -> List<Line> {
  times = part.times.map(time => (time / minutes_per_hour, time % minutes_per_hour))
  by_hour = rectangles(times)
  by_minute = rectangles(times.map(((hour, minute)) => (minute, hour)))
  blocks = if by_minute.size < by_hour.size { by_minute.map(it => (it.1, it.0)) } else { by_hour }
  pieces_of(part.days)
    .flat_map(days => blocks.map(((hours, minutes)) => Line { minutes, hours, days }))
}

// Covers some pairs of a row and a column, by gathering the rows that have the same columns.
fn rectangles(pairs: [(Int, Int)]) -> List<(Values, Values)> {
  var columns_of = Map<Int, Values>(), rows_with = Map<Values, Values>()
  for (row, column) in pairs { columns_of.get_or_insert(row, no_values).add(column) }
  for row, columns in columns_of { rows_with.get_or_insert(columns, no_values).add(row) }
  rows_with.map((columns, rows) => (rows, columns))
}

const no_values = Values.of([])

fn pieces_of(days: DaySet) -> List<DaySet> {
  (days.cover() else panic("a joined line needs both a date and a weekday")).map(
    it => DaySet.of(it)
  )
}

// Joins lines until no two are left that differ only in their minutes, their hours or their days,
// and that one line could stand for.
fn shortened(take lines: List<Line>) -> List<Line> {
  var current = lines
  loop {
    by_hours = with_times_joined(current, line => line.minutes)
    shorter = with_days_joined(with_times_joined(by_hours, line => line.hours))
    if shorter.size == current.size { return current }
    current = shorter
  }
}

fn with_times_joined(lines: [Line], kept: fn(Line) -> Values) -> List<Line> {
  var gathered = Map<(Values, DaySet), Line>()
  gathered.reserve(lines.size)
  for line in lines {
    edit joined = gathered.get_or_insert((kept(line), line.days), line)
    if joined == line { continue }
    joined.minutes = joined.minutes.union(line.minutes)
    joined.hours = joined.hours.union(line.hours)
  }

  gathered.values()
}

fn with_days_joined(lines: [Line]) -> List<Line> {
  var gathered = Map<(Values, Values), List<DaySet>>()
  gathered.reserve(lines.size)
  for line in lines {
    gathered.get_or_insert((line.minutes, line.hours), []).push(line.days)
  }

  gathered.into_list().flat_map(((key, sets)) => {
    fewer_days(sets).map(days => Line { minutes: key.0, hours: key.1, days })
  })
}

// Going by months never takes more than twelve patterns, so few pairs are left to try after that.
fn fewer_days(sets: [DaySet]) -> List<DaySet> {
  if sets.size == 1 { return sets }

  var all = no_days
  for set in sets { all = all.union(set) }
  by_months = pieces_of(all)
  if by_months.size < sets.size { return by_months }

  var kept = List<DaySet>()
  for set in sets {
    if kept.find_where(other => other.union(set).cover() is some([_])) is some(at) {
      kept[at] = kept[at].union(set)
    } else {
      kept.push(set)
    }
  }

  kept
}

pub fn Line.written(self) -> Schedule {
  claim every word in result.words { has_standard_steps(word) }

  some([days]) = @days.cover() else panic("a joined line needs more than one pattern")

  // The 31st of every month that has one is more simply the 31st of any month.
  any_month = Days { ..days, months: Field.month.every_value() }
  months = if DaySet.of(any_month) == @days { any_month.months } else { days.months }
  values = [@minutes, @hours, days.dates, months, days.weekdays]
  text = Field.all.map(field => field.write(values[Int(field)])).join(" ")
  (Schedule.read(text) catch _ { panic("a joined line can't be read") }).with_ranges()
}
