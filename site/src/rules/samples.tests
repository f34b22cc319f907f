// Schedules for generated tests. They lean toward midnight and the ends of months, where it's hard.

pub table Minutes | word: Str {
  on_the_hour     | "0"
  late            | "50"
  halves          | "0,30"
  uneven          | "10,15,55"
  quarters        | "*/15"
}

pub table Hours | word: Str {
  midnight      | "0"
  late          | "23"
  twice         | "1,13"
  office        | "9-17"
  sixes         | "*/6"
  all_day       | "*"
}

pub table Dates | word: Str {
  any_date      | "*"
  first         | "1"
  twice         | "1,15"
  middle        | "10-20"
  late          | "28"
  leap_day      | "29"
  thirtieth     | "30"
  last          | "31"
  ends          | "1,2,28-31"
  odd           | "*/2"
  spelled_out   | "1-31"
}

pub table Months | word: Str {
  any_month      | "*"
  february       | "2"
  march          | "mar"
  new_year       | "1,12"
  quarterly      | "*/3"
  half           | "2-7"
}

pub table Weekdays | word: Str {
  any_weekday      | "*"
  sunday           | "7"
  monday           | "1"
  working          | "mon-fri"
  alternate        | "*/2"
  spelled_out      | "0-6"
}

pub data Sample { minutes: Minutes, hours: Hours, dates: Dates, months: Months, weekdays: Weekdays }

pub fn Sample.text(self) -> Text {
  "{@minutes.word} {@hours.word} {@dates.word} {@months.word} {@weekdays.word}"
}

// Any schedule that the page accepts, with lists of numbers, names, ranges and steps.
pub data FreeSample { minutes: Items, hours: Items, dates: Items, months: Items, weekdays: Items }

// Each number is wrapped into its field's range. No items at all are written as a star.
pub type Items = List<Item> where it.size <= 3

pub type Item =
  | number(u8)
  | name(u8)
  | range(u8, u8)
  | stepped(u8, u8, u8)
  | every_nth(u8)
  | onward(u8, u8)
  | onward_from_name(u8, u8)

const month_names = "JAN Feb mar apr may jun jul aug sep oct nov dec"
const weekday_names = "SUN Mon tue wed thu fri sat"

pub fn FreeSample.text(self) -> Text {
  words: List<Text> = [
    // A job that ran every minute would make a year slow to list.
    if @minutes.is_empty() { "0" } else { word_for(@minutes, 0, 59) },
    word_for(@hours, 0, 23),
    word_for(@dates, 1, 31),
    word_for(@months, 1, 12, names: month_names),
    word_for(@weekdays, 0, 7, names: weekday_names),
  ]
  words.join(" ")
}

// Whether it has a step on a single value.
pub fn FreeSample.has_lone_step(self) -> Bool {
  items = @minutes + @hours + @dates + @months + @weekdays
  items.any(item => item is :onward(_, _) | :onward_from_name(_, _))
}

fn word_for(items: [Item], first: Int, last: Int, names: Str = "") -> Text {
  if items.is_empty() { return "*" }
  items.map(item => item_text(item, first, last - first + 1, names.words().list())).join(",")
}

fn item_text(item: Item, first: Int, span: Int, names: [Str]) -> Text {
  match item {
    :name(pick) if not names.is_empty() => names[pick % names.size]
    :number(pick) | :name(pick) => "{first + pick % span}"
    :range(a, b) => "{first + min(a % span, b % span)}-{first + max(a % span, b % span)}"
    :stepped(a, b, step) => "{item_text(:range(a, b), first, span, names)}/{1 + step % span}"
    :every_nth(step) => "*/{1 + step % span}"
    :onward(pick, step) => "{item_text(:number(pick), first, span, names)}/{1 + step % span}"
    :onward_from_name(pick, step) =>
      "{item_text(:name(pick), first, span, names)}/{1 + step % span}"
  }
}
