// Reads a schedule out in English, as in "Hourly from 06:00 to 12:00, on Mon".
import ./clock { time_text }
import ./day_shift { rule_of, simplified }
import ./field { Field }
import ./schedule { Days, Schedule }
import ./values { Values }
import ./wording { month_name, weekday_name, with_and }

const most_times_listed = 4

pub fn describe(schedule: Schedule) -> Text {
  // It's written in the merged crontab as a comment, and cron would act on a second line.
  claim not result.has('\n')

  "{describe_times(schedule)}, {describe_days(simplified(schedule.days))}"
}

pub data Described { text: Text, reading: Text }

pub fn with_reading(schedule: Schedule) -> Described {
  Described { text: schedule.text(), reading: describe(schedule) }
}

fn describe_times(schedule: Schedule) -> Text {
  claim not result.has('\n')

  times = schedule.minutes_of_day()
  if times.size <= most_times_listed { return "At {with_and(times.map(time_text))}" }

  (minutes, hours) = (schedule.minutes, schedule.hours)
  span = "from {time_text(times[0])} to {time_text(times[times.size - 1])}"
  if minutes.list().size == 1 and hours.step() is some(step) {
    return if step == 1 { "Hourly {span}" } else { "Every {step} hours {span}" }
  }

  if hours == Field.hour.every_value() { return "{describe_minutes(minutes)} around the clock" }
  if hours.stretches().size == 1 {
    "{describe_minutes(minutes, has_first_time: true)} {span}"
  } else {
    "{describe_minutes(minutes)} in hours {listed(hours, hour => "{hour}")}"
  }
}

// A step is taken to start on the hour, unless these words or a first time after them say
// otherwise.
fn describe_minutes(minutes: Values, has_first_time: Bool = false) -> Text {
  claim not result.has('\n')

  if minutes.step() is some(step) and step * minutes.list().size == 60 {
    pace = if step == 1 { "Every minute" } else { "Every {step} minutes" }
    first = minutes.list()[0]
    return if first == 0 or has_first_time { pace } else { "{pace} from :{first.zero_pad(2)}" }
  }

  "At {listed(minutes, minute => ":{minute.zero_pad(2)}")}"
}

fn describe_days(days: Days) -> Text {
  claim not result.has('\n')

  dates = "on the {listed(days.dates, ordinal)}"
  weekdays = listed(days.weekdays, weekday => weekday_name(weekday))
  which = match rule_of(days) {
    :by_date => if days.dates == Field.day.every_value() { "every day" } else { dates }
    :by_weekday => "on {weekdays}"
    :by_either => "{dates} and also on {weekdays}"
    :by_both => "{dates}, but only on {weekdays}"
  }

  if days.months == Field.month.every_value() { return which }

  // After "and also", the months would seem to limit only the weekdays.
  months = listed(days.months, month => month_name(month))
  if rule_of(days) == :by_either { "in {months}, {which}" } else { "{which} in {months}" }
}

// Names each value, or just the ends of three or more in a row.
fn listed(values: Values, name: fn(Int) -> Text) -> Text {
  claim if (every number: Int {
    if name(number) returns text { not text.has('\n') }
  }) {
    not result.has('\n')
  }

  var parts = List<Text>()
  for (first, last) in values.stretches() {
    if last - first >= 2 {
      parts.push("{name(first)}–{name(last)}")
    } else {
      for number in first..=last { parts.push(name(number)) }
    }
  }

  with_and(parts)
}

fn ordinal(date: Int) -> Text {
  match date {
    1 | 21 | 31 => "{date}st"
    2 | 22 => "{date}nd"
    3 | 23 => "{date}rd"
    else => "{date}th"
  }
}
