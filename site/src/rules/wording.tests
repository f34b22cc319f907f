import zone
import ./clock { first_day_of, minutes_per_day }

test "each day of a leap year is written as the time library writes it" {
  for day in first_day_of(2028)..first_day_of(2029) {
    time = day * minutes_per_day + day * 35 % minutes_per_day
    moment = try Moment.checked_from_ms(time * 60_000)
    expect moment_text(time) == zone.format("%a %-d %b %Y, %H:%M", moment)
  }
}
