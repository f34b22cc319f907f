// Reads and writes one of a cron schedule's five fields, such as "*/15" or "mon-fri".
import ./values { Values }

pub table Field | title: Str     | first: Int | last: Int {
  minute        | "minute"       | 0          | 59
  hour          | "hour"         | 0          | 23
  day           | "day of month" | 1          | 31
  month         | "month"        | 1          | 12
  weekday       | "weekday"      | 0          | 6
}

pub data BadField { field: Field, reason: Text }

const months = ["jan", "feb", "mar", "apr", "may", "jun", "jul", "aug", "sep", "oct", "nov", "dec"]
const weekdays = ["sun", "mon", "tue", "wed", "thu", "fri", "sat"]

// Sunday can be written as 7 as well as 0.
const late_sunday = 7

pub fn Field.every_value(self) -> Values { Values.between(@first, @last) }

pub fn Field.read(self, word: Str) -> Values fails BadField {
  // So cron can't take a job's line for a comment or a setting.
  claim if succeeds and self == :minute { begins_like_minutes(word) }

  var numbers = List<Int>()
  for item in word.split(',') {
    invariant if self == :minute {
      begins_like_minutes(word) or _rest.remaining() == word.parts(',')
    }

    numbers.append(@read_item(item))
  }

  if self == :weekday and numbers.has(late_sunday) { numbers.push(0) }
  Values.matching(number => number <= @last and numbers.has(number))
}

fn Field.read_item(self, item: Str) -> List<Int> fails BadField {
  claim if succeeds and self == :minute { begins_like_minutes(item) }

  (range, step_text) = item.cut('/')
  (low, high) = @read_range(range, has_step: step_text is not none)
  step = (step_text else "1").parse_digits(10) else 0
  if step == 0 {
    fail @bad("The step in “{item}” has to be a whole number, from 1 up.")
  }

  Values.between(low, high).list().filter(number => (number - low) % step == 0)
}

fn Field.read_range(self, range: Str, has_step: Bool = false) -> (Int, Int) fails BadField {
  if range == "*" { return (@first, @highest()) }

  (low_text, high_text) = range.cut('-')
  low = @read_number(low_text)
  if high_text is not some(written) {
    return (low, if has_step { @highest() } else { low })
  }

  high = @read_number(written)
  if high < low {
    fail @bad("The {@title} range “{range}” runs backward, and crons disagree on what that means.")
  }

  (low, high)
}

fn Field.read_number(self, text: Str) -> Int fails BadField {
  number = text.parse_digits(10) else @named(text.lower_ascii()) else fail @bad(@misread(text))
  if number < @first or number > @highest() {
    fail @bad("The {@title} has to be from {@first} to {@highest()}, not {text}.")
  }

  number
}

fn Field.named(self, name: Str) -> Int? {
  match self {
    :month => months.find(name).map(at => at + 1)
    :weekday => weekdays.find(name).map(at => Int(at))
    else => none
  }
}

fn Field.misread(self, text: Str) -> Text {
  if text.is_empty() { return "A number is missing from the {@title}." }

  is_extension = text == "?" or text.has('#') or text.has('L') or text.ends_with("W")
  if is_extension and self is :day | :weekday {
    "“{text}” isn't standard cron, so it can't be shifted here."
  } else {
    "“{text}” can't be read as the {@title}."
  }
}

fn Field.highest(self) -> Int {
  if self == :weekday { late_sunday } else { @last }
}

fn Field.bad(self, reason: Text) -> BadField { BadField { field: self, reason } }

// Crons disagree about a step on a single value, such as "5/20", so this writes each as the range
// that it's read as here. The rest of the word keeps its spelling.
pub fn Field.with_ranges(self, word: Str) -> Text {
  claim has_standard_steps(result)
  claim result.is_empty() == word.is_empty()
  claim every byte: u8 {
    if byte.is_space() and result.has(byte) { word.has(byte) }
  }

  items = word.split(',').list().map(item => @item_with_range(item))
  prove every byte: u8 {
    if byte.is_space() and not word.has(byte) { not items.join(",").has(byte) }
  } by {
    prove every part in word.parts(',') { not part.has(byte) }
    prove every item in items { not item.has(byte) }
  }

  items.join(",")
}

fn Field.item_with_range(self, item: Str) -> Text {
  claim has_standard_step(result)
  claim every byte: u8 {
    if (byte.is_space() or byte == ',') and result.has(byte) { item.has(byte) }
  }

  (range, some(step)) = item.cut('/') else return item
  if range == "*" or range.has('-') { return item }

  // Not every cron takes a name in a range.
  rest = "-{@highest()}/{step}"
  if @named(range.lower_ascii()) is some(number) { "{number}{rest}" } else { "{range}{rest}" }
}

// Writes a set that isn't empty, in forms that every cron reads alike.
pub fn Field.write(self, values: Values) -> Text {
  if values == @every_value() { return "*" }

  listed = values.stretches().map(((first, last)) => write_stretch(first, last)).join(",")
  if @write_stepped(values) is some(stepped) and stepped.size < listed.size { return stepped }
  listed
}

// Writes a set so that it begins with a star. A step this long picks just the field's first value.
pub fn Field.write_starred(self, values: Values) -> Text {
  require self is :day | :weekday and values.has(@first)

  (star, rest) = ("*/{@highest()}", values.without(Values.of([@first])))
  if rest.is_empty() { star } else { "{star},{@write(rest)}" }
}

fn write_stretch(first: Int, last: Int) -> Text {
  match last - first {
    0 => "{first}"
    1 => "{first},{last}"
    else => "{first}-{last}"
  }
}

fn Field.write_stepped(self, values: Values) -> Text? {
  step = try values.step()
  (first, last) = (try values.list().first(), try values.list().last())

  // A star at the start of the day or the weekday would change how cron combines the two.
  is_whole_range = first == @first and last + step > @last and self is not :day | :weekday
  if is_whole_range { "*/{step}" } else { "{first}-{last}/{step}" }
}

pub spec fn begins_like_minutes(word: [u8]) -> Bool { word.size > 0 and word[0] is '*' | '0'..='9' }

// Whether each step in a field follows a star or a range, which is all that crontab(5) allows.
pub spec fn has_standard_steps(word: [u8]) -> Bool {
  every item in word.parts(',') { has_standard_step(item) }
}

spec fn has_standard_step(item: [u8]) -> Bool {
  (range, step) = item.cut('/')
  step is none or range == "*" or range.has('-')
}
