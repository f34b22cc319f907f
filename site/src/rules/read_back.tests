// Reads a description as a person would, from its words alone. It calls none of the page's code.

const month_names = "Jan Feb Mar Apr May Jun Jul Aug Sep Oct Nov Dec"
const weekday_names = "Sun Mon Tue Wed Thu Fri Sat"

// The times are minutes after midnight, and each day is a month, a date and a weekday.
pub data Runs { times: List<Int>, days: List<(Int, Int, Int)> }

pub fn read_back(words: Str) -> Runs {
  at = [", on ", ", every day", ", in "].filter_map(start => words.find_bytes(start)).min()
    else panic("no days are given")
  Runs { times: times_in(words[..at]), days: days_in(words[at + 2..]) }
}

pub fn days_where(is_due: fn(Int, Int, Int) -> Bool) -> List<(Int, Int, Int)> {
  var days = List<(Int, Int, Int)>()
  for month in 1..=12 {
    for date in 1..=31 {
      for weekday in 0..7 {
        if is_due(month, date, weekday) { days.push((month, date, weekday)) }
      }
    }
  }

  days
}

// Months that come first limit all that follows. Those that come last only reach back to "and
// also".
fn days_in(words: Str) -> List<(Int, Int, Int)> {
  var months = numbers_in("Jan–Dec"), rest = words
  if words.strip_prefix("in ") is some(after) {
    at = after.find_bytes(", on ") else panic("no days follow the months")
    (months, rest) = (numbers_in(after[..at]), after[at + 2..])
  }

  choices = rest.split_text(" and also ").list().map(choice => days_named(choice))
  days_where((month, date, weekday) => {
    months.has(month)
      and choices.any(
        it => it.months.has(month) and it.dates.has(date) and it.weekdays.has(weekday)
      )
  })
}

data Named { dates: List<Int>, weekdays: List<Int>, months: List<Int> }

fn days_named(words: Str) -> Named {
  (days, months) = words.cut_text(" in ")
  var named = Named {
    dates: numbers_in("1st–31st"),
    weekdays: numbers_in("Sun–Sat"),
    months: numbers_in(months else "Jan–Dec"),
  }

  for part in days.split_text(", but only ") {
    if part.strip_prefix("on the ") is some(dates) {
      named.dates = numbers_in(dates)
    } else if part != "every day" {
      named.weekdays = numbers_in(part.strip_prefix("on ") else panic("“{part}” isn't a day"))
    }
  }

  named
}

fn times_in(words: Str) -> List<Int> {
  if words.cut_text(" to ") is (head, some(last)) {
    (pace, first) = head.cut_text(" from ")
    (start, end) = (number_of(first else panic("no first time")), number_of(last))
    return paced(pace, start).filter(time => start <= time <= end)
  }

  if words.cut_text(" in hours ") is (pace, some(hours)) {
    return paced_all_day(pace).filter(time => numbers_in(hours).has(time / 60))
  }

  if words.strip_suffix(" around the clock") is some(pace) { return paced_all_day(pace) }
  numbers_in(words.strip_prefix("At ") else panic("“{words}” has no times"))
}

// A step starts on the hour unless it says otherwise.
fn paced_all_day(words: Str) -> List<Int> {
  (pace, first) = words.cut_text(" from ")
  paced(pace, number_of(first else ":00"))
}

fn paced(pace: Str, start: Int) -> List<Int> {
  if pace.strip_prefix("At ") is some(listed) {
    return List
      .filled_by(24, hour => hour)
      .flat_map(hour => numbers_in(listed).map(minute => hour * 60 + minute))
  }

  gap = match pace.words().list() {
    ["Hourly"] => 60
    ["Every", "minute"] => 1
    ["Every", count, "minutes"] => number_of(count)
    ["Every", count, "hours"] => number_of(count) * 60
    else => panic("“{pace}” isn't a pace")
  }

  List.filled_by((1440 - start).ceil_div(gap), i => start + i * gap)
}

// Such as "1–3, 8 and 20".
fn numbers_in(words: Str) -> List<Int> {
  var numbers = List<Int>()
  for item in words.replace(" and ", ", ").split_text(", ") {
    (first, last) = item.cut_text("–")
    for number in number_of(first)..=number_of(last else first) { numbers.push(number) }
  }

  numbers
}

// Such as "Mar", "Fri", "13th", ":05" or "09:05".
fn number_of(word: Str) -> Int {
  if month_names.words().list().find(word) is some(at) { return at + 1 }
  if weekday_names.words().list().find(word) is some(at) { return at }
  if word.cut(':') is (hour, some(minute)) {
    return number_of(minute) + if hour.is_empty() { 0 } else { 60 * number_of(hour) }
  }

  digits = if word[word.size - 1].is_digit() { word } else { word[..word.size - 2] }
  digits.to_int() else panic("“{word}” isn't a number")
}
