// A cron schedule, and when it fires. It follows Vixie cron and cronie, which most of Linux runs.
import ./clock { CronDay, cron_day, day_of, minute_of, minutes_per_hour }
import ./field { BadField, Field, begins_like_minutes, has_standard_steps }
import ./text_lemmas { is_word, joined_words_read_back }
import ./values { Values }

// The last three fields of a schedule.
pub data Days {
  dates: Values,
  months: Values,
  weekdays: Values,
  // Cron takes a day that matches either the date or the weekday, unless one begins with a star.
  is_either: Bool = false,
}

pub fn Days.has(self, day: CronDay) -> Bool {
  (on_date, on_weekday) = (@dates.has(day.day), @weekdays.has(day.weekday))
  @months.has(day.month) and if @is_either { on_date or on_weekday } else { on_date and on_weekday }
}

// Each field is read from its own word, so whatever is shown about a Schedule is true of the words
// that it prints.
pub type Schedule {
  pub readonly words: List<Text>,
  pub readonly minutes: Values,
  pub readonly hours: Values,
  pub readonly days: Days,
}
  claim @words.size == 5 and every word in @words { is_word(word) }
  claim begins_like_minutes(@words[0])
  claim Field.minute.read(@words[0]) == @minutes
    and Field.hour.read(@words[1]) == @hours
    and Field.day.read(@words[2]) == @days.dates
    and Field.month.read(@words[3]) == @days.months
    and Field.weekday.read(@words[4]) == @days.weekdays
  claim @days.is_either == (@words[2][0] != '*' and @words[4][0] != '*')

pub fn Schedule.read(text: Str) -> Schedule fails BadField {
  claim if succeeds { result.words == text.word_list() }

  words = text.words().list()
  [minute, hour, date, month, weekday] = words
    else fail BadField { field: :minute, reason: "A schedule needs five fields." }

  Schedule {
    words: words.map(word => Text(word)),
    minutes: Field.minute.read(minute),
    hours: Field.hour.read(hour),
    days: Days {
      dates: Field.day.read(date),
      months: Field.month.read(month),
      weekdays: Field.weekday.read(weekday),
      is_either: not date.starts_with("*") and not weekday.starts_with("*"),
    },
  }
}

// The same schedule, with each step on a single value written as a range.
pub fn Schedule.with_ranges(self) -> Schedule {
  claim every word in result.words { has_standard_steps(word) }

  words = List.filled_by(5, i => Field.all[i].with_ranges(@words[i]))
  if words == @words { return self }

  proof joined_words_read_back(words)
  Schedule.read(words.join(" ")) catch _ { panic("a respelled schedule can't be read") }
}

pub fn Schedule.text(self) -> Text { @words.join(" ") }

pub fn Schedule.has_minute(self, minute_of_day: Int) -> Bool {
  @hours.has(minute_of_day / minutes_per_hour) and @minutes.has(minute_of_day % minutes_per_hour)
}

// Whether it fires when its own clock shows this time.
pub fn Schedule.fires_at(self, time: Int) -> Bool {
  @days.has(cron_day(day_of(time))) and @has_minute(minute_of(time))
}

// The minutes after midnight at which it fires, on a day when it does.
pub fn Schedule.minutes_of_day(self) -> List<Int> {
  minutes = @minutes.list()
  @hours.list().flat_map(hour => minutes.map(minute => hour * minutes_per_hour + minute))
}

pub fn Schedule.runs_a_day(self) -> Int { @minutes.list().size * @hours.list().size }
