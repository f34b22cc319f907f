import zone
import ./clock { first_day_of, minutes_per_day }
import ./samples { Sample }

fn dates_in_january(text: Str) -> List<Int> {
  schedule = Schedule.read(text)
  Values.between(1, 31).list().filter(date => {
    schedule.fires_at((first_day_of(2027) + date - 1) * minutes_per_day)
  })
}

test "a date and a weekday are alternatives, unless one begins with a star" {
  expect dates_in_january("0 0 13 * 5") == [1, 8, 13, 15, 22, 29]
  expect dates_in_january("0 0 */2 * 5") == [1, 15, 29]
  expect dates_in_january("0 0 1-7 * */7") == [3]
  expect dates_in_january("0 0 13 2 5") == []
}

test "a schedule fires when Stet's own cron library says it does" (sample: Sample, pick: u8) {
  set_time_limit(120s)
  (ours, theirs) = (Schedule.read(sample.text()), zone.parse_cron(sample.text()))
  utc = zone.Zone.new_utc()
  minutes = ours.minutes_of_day()

  // Most days are tried at a minute when it's due, and the rest at one that goes round the clock.
  for day in first_day_of(2028)..first_day_of(2029) {
    minute = if day % 4 == pick % 4 {
      day * 35 % minutes_per_day
    } else {
      minutes[day % minutes.size]
    }

    time = day * minutes_per_day + minute
    moment = Moment.checked_from_ms(time * 60_000) else panic("out of range")
    expect ours.fires_at(time) == theirs.fires_exactly_at(utc, moment)
  }
}

expect Schedule.read("5,10 1,2 * * *").minutes_of_day() == [65, 70, 125, 130]
expect Schedule.read("* * * *") fails BadField { .. }
