// Schedules for generated tests. They lean toward midnight and the ends of months, where it's hard.

pub table Minutes | word: Str {
  on_the_hour     | "0"
  late            | "50"
  halves          | "0,30"
  uneven          | "10,15,55"
  quarters        | "*/15"
}

pub table Hours | word: Str {
  midnight      | "0"
  late          | "23"
  twice         | "1,13"
  office        | "9-17"
  sixes         | "*/6"
  all_day       | "*"
}

pub table Dates | word: Str {
  any_date      | "*"
  first         | "1"
  twice         | "1,15"
  middle        | "10-20"
  late          | "28"
  leap_day      | "29"
  thirtieth     | "30"
  last          | "31"
  ends          | "1,2,28-31"
  odd           | "*/2"
  spelled_out   | "1-31"
}

pub table Months | word: Str {
  any_month      | "*"
  february       | "2"
  march          | "mar"
  new_year       | "1,12"
  quarterly      | "*/3"
  half           | "2-7"
}

pub table Weekdays | word: Str {
  any_weekday      | "*"
  sunday           | "7"
  monday           | "1"
  working          | "mon-fri"
  alternate        | "*/2"
  spelled_out      | "0-6"
}

pub data Sample { minutes: Minutes, hours: Hours, dates: Dates, months: Months, weekdays: Weekdays }

pub fn Sample.text(self) -> Text {
  "{@minutes.word} {@hours.word} {@dates.word} {@months.word} {@weekdays.word}"
}
