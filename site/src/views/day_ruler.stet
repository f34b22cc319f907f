// A job's day, read off both clocks. It shows where the new clock's midnight cuts that day in two.
import ../rules/audit { Rewrite }
import ../rules/clock { day_of, minute_of, minutes_per_day, time_text }

const marked_minutes = [0, 240, 480, 720, 960, 1200, 1440]

pub view DayRuler(rewrite: Rewrite) {
  shift = Int(rewrite.to) - rewrite.from
  before_midnight = minutes_per_day - minute_of(shift)

  <div class="ruler" aria-hidden="true">
    <span>"Old"</span>
    <Scale shift={0}/>
    <span></span>
    <div class="band">
      <Ticks minutes={rewrite.original.minutes_of_day()}/>
      <div class="days">
        <Stretch carry={day_of(shift)} length={before_midnight}/>
        if before_midnight < minutes_per_day {
          <Stretch carry={day_of(shift) + 1} length={minutes_per_day - before_midnight}/>
        }
      </div>
    </div>
    <span>"New"</span>
    <Scale shift={shift}/>
  </div>
}

pub view Scale(shift: Int) {
  <div class="scale">
    for minute in marked_minutes { <span>{time_text(minute + shift)}</span> }
  </div>
}

// A mark for each of these minutes, across a day's width.
pub view Ticks(minutes: [Int], ...svg) {
  <svg class="ticks" viewBox="0 0 1440 1" preserveAspectRatio="none" ...>
    <path d={minutes.map(minute => "M{minute} 0v1").join("")}/>
  </svg>
}

view Stretch(carry: Int, length: Int) {
  <span class.crossed={carry != 0} style.flex-grow={length}>{carry_text(carry)}</span>
}

table carry_text(carry: Int) -> Str {
  -2   => "two days before"
  -1   => "the day before"
  0    => "the same day"
  1    => "the day after"
  else => "two days after"
}
