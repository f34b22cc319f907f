// When a command that has several lines is started, and when it's started twice at once.
import ./calendars { years_to_every_calendar }
import ./clock {
  CronDay, Day, Year, cron_day, day_of, first_day_of, minute_of, minutes_per_day, minutes_per_hour,
}
import ./day_set { DaySet, is_real, no_days }
import ./schedule { Schedule }

// How many of the lines fire when their clock shows `time`.
pub spec fn starts_at(lines: [Schedule], time: Int) -> Int {
  lines.count(line => line.fires_at(time))
}

spec fn starts_on(lines: [Schedule], day: CronDay, minute: Int) -> Int {
  lines.count(line => line.days.has(day) and line.has_minute(minute))
}

// For a minute of the day, the days on which any line fires then, and those on which several do.
pub data Slot { once: DaySet, twice: DaySet }

const idle = Slot { once: no_days, twice: no_days }

spec fn Slot.is_for(self, lines: [Schedule], minute: Int) -> Bool {
  every day: CronDay {
    if is_real(day) {
      @once.has(day) == (starts_on(lines, day, minute) >= 1)
        and @twice.has(day) == (starts_on(lines, day, minute) >= 2)
    }
  }
}

// A minute at which no line ever fires may have no slot.
pub type Timetable { pub readonly lines: List<Schedule>, pub readonly slots: List<Slot?> }
  claim @slots.size == minutes_per_day
  claim every minute, slot in @slots { (slot else idle).is_for(@lines, minute) }

pub fn Timetable.of(lines: [Schedule]) -> Timetable {
  claim result.lines == lines

  days = lines.map(line => DaySet.of(line.days))
  Timetable { lines, slots: List.filled_by(minutes_per_day, at => slot_at(lines, days, at)) }
}

fn slot_at(lines: [Schedule], days: [DaySet], minute: Int) -> Slot? {
  proved require days.size == lines.size
    and every i, line in lines { days[i].is_same_as(line.days) }
  claim (result else idle).is_for(lines, minute)

  // Dividing for each line, as has_minute would, took most of the time.
  (hour, past) = (minute / minutes_per_hour, minute % minutes_per_hour)
  if not lines.any(line => line.hours.has(hour) and line.minutes.has(past)) { return none }

  var slot = idle
  for i, line in lines {
    // The slot is right for the lines so far.
    invariant slot.is_for(lines[..i], minute)

    if line.hours.has(hour) and line.minutes.has(past) { slot.once.add(days[i], edit slot.twice) }
  }

  slot
}

// Whether just one of its lines fires whenever any of the other's do, and none at any other time.
pub fn Timetable.starts_once_for(self, other: Timetable) -> Bool {
  claim if result {
    every time: Int {
      starts_at(@lines, time) == min(starts_at(other.lines, time), 1)
    }
  }

  is_alike = every minute, slot in @slots {
    (slot else idle) == Slot { once: (other.slots[minute] else idle).once, twice: no_days }
  }

  prove if is_alike {
    every time: Int {
      starts_at(@lines, time) == min(starts_at(other.lines, time), 1)
    }
  } by {
    prove every time: Int {
      starts_at(@lines, time) == min(starts_at(other.lines, time), 1)
    } by {
      // Each side's count is read off its own slot.
      slot_tells(self, time)
      slot_tells(other, time)
    }
  }

  is_alike
}

// A time's slot says whether no line fires then, or one, or several.
proof fn slot_tells(timetable: Timetable, time: Int) {
  spec slot = timetable.slots[minute_of(time)] else idle
  claim slot.once.has(cron_day(day_of(time))) == (starts_at(timetable.lines, time) >= 1)
  claim slot.twice.has(cron_day(day_of(time))) == (starts_at(timetable.lines, time) >= 2)
}

// The first minute, from the start of `year` on, in which two of the lines fire.
pub fn Timetable.first_together(self, year: Year) -> Int? {
  claim tells_first_together(result, @lines, year)

  doubled = @doubled_days()
  if doubled.is_empty() { return none }

  first = first_day_of(year)
  for day in first..first_day_of(year + years_to_every_calendar + 1) {
    invariant every time in first * minutes_per_day..day * minutes_per_day {
      starts_at(@lines, time) <= 1
    }

    if not doubled.has(cron_day(day)) { continue }
    if @first_together_on(day) is some(time) { return time }
  }

  panic("a day that's in no calendar")
}

fn Timetable.doubled_days(self) -> DaySet {
  claim every time: Int {
    result.has(cron_day(day_of(time))) or starts_at(@lines, time) <= 1
  } by {
    slot_tells(self, time)
  }

  var doubled = no_days
  for minute, slot in @slots {
    invariant every earlier in 0..minute {
      every day: CronDay {
        if (@slots[earlier] else idle).twice.has(day) { doubled.has(day) }
      }
    }

    if slot is some(it) { doubled = doubled.union(it.twice) }
  }

  doubled
}

fn Timetable.first_together_on(self, day: Day) -> Int? {
  spec start = day * minutes_per_day
  claim if result is some(time) { time >= start and starts_at(@lines, time) >= 2 }
  claim every time in start..(result else start + minutes_per_day) { starts_at(@lines, time) <= 1 }

  today = cron_day(day)
  for minute, slot in @slots {
    invariant every time in start..start + minute { starts_at(@lines, time) <= 1 }

    time = day * minutes_per_day + minute
    proof slot_tells(self, time)
    if slot is some(it) and it.twice.has(today) { return time }
  }

  none
}

// `found` may only be none if two of the lines never fire in one minute, in any year.
pub spec fn tells_first_together(found: Int?, lines: [Schedule], year: Year) -> Bool {
  start = first_day_of(year) * minutes_per_day
  first = found else return every time: Int { starts_at(lines, time) <= 1 }
  first >= start
    and starts_at(lines, first) >= 2
    and every time in start..first { starts_at(lines, time) <= 1 }
}
