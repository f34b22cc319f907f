import ./clock { CronDay }
import ./read_back { days_where, read_back }
import ./samples { FreeSample }

fn described(text: Str) -> Text { describe(Schedule.read(text)) }

test described {
  "0 1 * * *"               => "At 01:00, every day"
  "5,35 0,12 1,2,11,23 * *" => "At 00:05, 00:35, 12:05 and 12:35, on the 1st, 2nd, 11th and 23rd"
  "0 0 3,12,13,22 * *"      => "At 00:00, on the 3rd, 12th, 13th and 22nd"
  "0 6-12 * * mon"          => "Hourly from 06:00 to 12:00, on Mon"
  "30 */4 * 3-8,12 *"       => "Every 4 hours from 00:30 to 20:30, every day in Mar–Aug and Dec"
  "* * * * 6,7"             => "Every minute around the clock, on Sun and Sat"
  "*/15 9-17 * * 1-5"       => "Every 15 minutes from 09:00 to 17:45, on Mon–Fri"
  "*/25 3-5 * * *"          => "At :00, :25 and :50 from 03:00 to 05:50, every day"
  "0 1-3,8,20 * * *"        => "At :00 in hours 1–3, 8 and 20, every day"
  "0 0 13 * fri"            => "At 00:00, on the 13th and also on Fri"
  "0 0 1-7 * */7"           => "At 00:00, on the 1st–7th, but only on Sun"
  "0 0 1-31 * 1"            => "At 00:00, every day"
}

// The months limit the date as well as the weekday.
test described {
  "0 0 13 3 5"         => "At 00:00, in Mar, on the 13th and also on Fri"
  "0 16 30 4,6,9,11 0" => "At 16:00, in Apr, Jun, Sep and Nov, on the 30th and also on Sun"
  "0 0 13 * 5"         => "At 00:00, on the 13th and also on Fri"
  "0 0 13 3 */7"       => "At 00:00, on the 13th, but only on Sun in Mar"
}

// A step's first minute is given once, unless it's on the hour.
test described {
  "5-55/10 * * * *"     => "Every 10 minutes from :05 around the clock, every day"
  "5-59/20 1,5,9 * * *" => "Every 20 minutes from :05 in hours 1, 5 and 9, every day"
  "*/10 * * * *"        => "Every 10 minutes around the clock, every day"
  "5-59/15 9-17 * * *"  => "Every 15 minutes from 09:05 to 17:50, every day"
}

fn expect_read_back(text: Str) {
  schedule = Schedule.read(text)
  runs = read_back(describe(schedule))
  expect runs.times == schedule.minutes_of_day()
  expect runs.days
    == days_where((month, day, weekday) => schedule.days.has(CronDay { month, day, weekday }))
}

test "read back from its words alone, a description gives exactly its line's runs" (
  sample: FreeSample,
) {
  set_time_limit(120s)
  expect_read_back(sample.text())
}

test "the description of a step in the minutes gives its runs, wherever it starts and ends" {
  set_time_limit(120s)
  (hours, last) = (each("*", "9", "9-17", "1,5,9", "*/5"), each(40, 59))
  for step in 1..=30 {
    for first in 0..=step { expect_read_back("{first}-{last}/{step} {hours} * * *") }
  }
}
