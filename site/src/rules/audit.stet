// Compares a rewritten schedule with its original, run by run. The planner is only trusted to make
// suggestions: every verdict that the page shows comes from here.
import ./clock { Day, Offset, cron_day, day_of, minute_of, minutes_per_day }
import ./schedule { Schedule }

// This is beyond the year 9999. It's only here to tell the prover that times don't overflow.
pub const latest_time = 10_000_000_000

// An original schedule on one clock, and the lines that replace it on another.
pub data Rewrite { original: Schedule, from: Offset, lines: List<Schedule>, to: Offset }

// A time on the new clock when the lines fire more or less often than the original does.
pub data Difference { time: Int, wanted: Int, fired: Int }

pub fn Difference.gained(self) -> Int { max(@fired - @wanted, 0) }

pub fn Difference.lost(self) -> Int { max(@wanted - @fired, 0) }

// How often the original fires at the instant when the new clock shows `time`.
pub fn Rewrite.wanted_at(self, time: Int) -> Int {
  instant = time - @to
  if @original.fires_at(instant + @from) { 1 } else { 0 }
}

pub fn Rewrite.fired_at(self, time: Int) -> Int { @lines.count(line => line.fires_at(time)) }

pub fn Rewrite.difference_at(self, time: Int) -> Difference {
  Difference { time, wanted: @wanted_at(time), fired: @fired_at(time) }
}

// Whether `found` lists every difference from `start` up to `end`, once each, and nothing else.
pub spec fn lists_differences(found: [Difference], rewrite: Rewrite, start: Int, end: Int) -> Bool {
  require -latest_time <= start and end <= latest_time

  is_in_order = every i in 1..found.size { found[i - 1].time < found[i].time }
  are_real = every it in found {
    start <= it.time < end and it.wanted != it.fired and it == rewrite.difference_at(it.time)
  }

  is_complete = every time in start..end {
    rewrite.wanted_at(time) == rewrite.fired_at(time) or found.has(rewrite.difference_at(time))
  }

  is_in_order and are_real and is_complete
}

// Lists the differences from the start of `first` to the start of `end`, on the new clock.
pub fn Rewrite.differences(self, first: Day, end: Day) -> List<Difference> {
  claim lists_differences(result, self, first * minutes_per_day, end * minutes_per_day)

  // A year has only a few kinds of day, so a kind that's been found right is skipped from then on.
  var found = List<Difference>(), right_kinds = List<DayKind>()
  for day in first..end {
    // The days so far are fully listed, and a kind is only skipped if all its minutes are right.
    invariant lists_differences(found, self, first * minutes_per_day, day * minutes_per_day)
    invariant every kind in right_kinds { @is_right_on(kind) }

    kind = @kind_of(day)
    if right_kinds.has(kind) {
      proof kind_decides(self, day)
      continue
    }

    today = @differences_on(day, kind)
    if today.is_empty() { right_kinds.push(kind) } else { found.append(today) }
  }

  found
}

fn Rewrite.differences_on(self, day: Day, kind: DayKind) -> List<Difference> {
  proved require kind == @kind_of(day)
  claim lists_differences(result, self, day * minutes_per_day, (day + 1) * minutes_per_day)
  claim if result.is_empty() { @is_right_on(kind) }

  proof kind_decides(self, day)
  var found = List<Difference>()
  for minute in 0..minutes_per_day {
    invariant lists_differences(found, self, day * minutes_per_day, day * minutes_per_day + minute)

    time = day * minutes_per_day + minute
    (wanted, fired) = (@wanted_on(kind, minute), @fired_on(kind, minute))
    if wanted != fired { found.push(Difference { time, wanted, fired }) }
  }

  found
}

// All that matters about a day on the new clock. It overlaps two days on the old one, an earlier
// and a later, and the original may be due on either.
data DayKind { is_due_earlier: Bool, is_due_later: Bool, due_lines: List<Schedule> }

fn Rewrite.kind_of(self, day: Day) -> DayKind {
  (today, earlier) = (cron_day(day), day + day_of(Int(@from) - @to))
  DayKind {
    is_due_earlier: @original.days.has(cron_day(earlier)),
    is_due_later: @original.days.has(cron_day(earlier + 1)),
    due_lines: @lines.filter(line => line.days.has(today)),
  }
}

fn Rewrite.wanted_on(self, kind: DayKind, minute: Int) -> Int {
  old_minute = minute + minute_of(Int(@from) - @to)
  is_due = if old_minute < minutes_per_day { kind.is_due_earlier } else { kind.is_due_later }
  if is_due and @original.has_minute(minute_of(old_minute)) { 1 } else { 0 }
}

fn Rewrite.fired_on(self, kind: DayKind, minute: Int) -> Int {
  kind.due_lines.count(line => line.has_minute(minute))
}

spec fn Rewrite.is_right_on(self, kind: DayKind) -> Bool {
  every minute in 0..minutes_per_day { @wanted_on(kind, minute) == @fired_on(kind, minute) }
}

// A day's kind gives the same answers as the calendar does, so it's safe to go by kinds.
proof fn kind_decides(rewrite: Rewrite, day: Day) {
  claim every minute in 0..minutes_per_day {
    rewrite.wanted_on(rewrite.kind_of(day), minute)
        == rewrite.wanted_at(day * minutes_per_day + minute)
      and rewrite.fired_on(rewrite.kind_of(day), minute)
        == rewrite.fired_at(day * minutes_per_day + minute)
  }
}
