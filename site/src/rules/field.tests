import time
import zone

fn numbers(field: Field, word: Str) -> List<Int> { field.read(word).list() }

fn refusal(field: Field, word: Str) -> Text {
  _ = field.read(word) catch bad { return bad.reason }
  "accepted"
}

test "lists, ranges, steps and names are read" {
  expect numbers(:minute, "*/20") == [0, 20, 40]
  expect numbers(:minute, "5/20") == [5, 25, 45]
  expect numbers(:hour, "09-11,22,1-7/3") == [1, 4, 7, 9, 10, 11, 22]
  expect numbers(:day, "*/10") == [1, 11, 21, 31]
  expect numbers(:day, "*/100") == [1]
  expect numbers(:month, "JAN,oct-Dec") == [1, 10, 11, 12]
  expect numbers(:weekday, "mon-fri") == [1, 2, 3, 4, 5]
  expect numbers(:weekday, "5-7") == [0, 5, 6]
}

test refusal {
  :minute, "60"   => "The minute has to be from 0 to 59, not 60."
  :day, "0"       => "The day of month has to be from 1 to 31, not 0."
  :weekday, "8"   => "The weekday has to be from 0 to 7, not 8."
  :hour, "22-2"   => "The hour range “22-2” runs backward, and crons disagree on what that means."
  :minute, "*/0"  => "The step in “*/0” has to be a whole number, from 1 up."
  :minute, "*/x"  => "The step in “*/x” has to be a whole number, from 1 up."
  :hour, "1,,2"   => "A number is missing from the hour."
  :hour, "mon"    => "“mon” can't be read as the hour."
  :day, "L"       => "“L” isn't standard cron, so it can't be shifted here."
  :weekday, "5#3" => "“5#3” isn't standard cron, so it can't be shifted here."
}

fn written(field: Field, numbers: [Int]) -> Text { field.write(Values.of(numbers)) }

test written {
  :minute, [0, 15, 30, 45]        => "*/15"
  :minute, [0, 15, 30]            => "0,15,30"
  :minute, [5, 20, 35, 50]        => "5-50/15"
  :hour, [0, 1, 2, 22, 23]        => "0-2,22,23"
  :day, [1, 11, 21, 31]           => "1-31/10"
  :weekday, [0, 1, 2, 3, 4, 5, 6] => "*"
}

fn respelled(field: Field, word: Str) -> Text { field.with_ranges(word) }

test respelled {
  :minute, "00,5/20,*/7,1-9/2" => "00,5-59/20,*/7,1-9/2"
  :hour, "0/6,23/100"          => "0-23/6,23-23/100"
  :day, "1/1"                  => "1-31/1"
  :month, "JAN,feb/3"          => "JAN,2-12/3"
  :weekday, "mon/2"            => "1-7/2"
  :weekday, "mon-fri/2"        => "mon-fri/2"
}

test "what's written reads back the same" (field: Field, picks: List<u8>, step: u8) {
  span = field.last - field.first + 1
  scattered = Values.of(picks.map(pick => field.first + pick % span) + [field.last])
  stepped = field.read("{field.first + picks.size % span}-{field.last}/{Int(step) + 1}")
  expect field.read(field.write(scattered)) == scattered
  expect field.read(field.write(stepped)) == stepped
}

fn number_named(field: Field, name: Str) -> List<Int> {
  lower = numbers(field, name.lower_ascii())
  expect numbers(field, name) == lower and numbers(field, name.upper_ascii()) == lower
  lower
}

test "each month and weekday has the name that the calendar gives it" {
  // 2027 has a Sunday on 3 January.
  for weekday in 0..=6 {
    moment = (try time.Date.of(2027, 1, 3 + weekday)).start_of_day()
    expect number_named(:weekday, zone.format("%a", moment)) == [weekday]
  }

  for month in 1..=12 {
    moment = (try time.Date.of(2027, month, 1)).start_of_day()
    expect number_named(:month, zone.format("%b", moment)) == [month]
  }
}

// What crontab(5) allows in each field. It's written out again so that it can check Field's table.
table allowed(field: Field) -> (Int, Int) {
  :minute  => (0, 59)
  :hour    => (0, 23)
  :day     => (1, 31)
  :month   => (1, 12)
  :weekday => (0, 7)
}

fn counted(field: Field, from: Int, to: Int, step: Int) -> List<Int> {
  var found = Set<Int>(), number = from
  while number <= to {
    found.add(if field == :weekday { number % 7 } else { number })
    number += step
  }

  found.keys().sorted()
}

test "every number, range and step that a field allows is read as cron counts it" {
  field = each(Field.all)
  (first, last) = allowed(field)
  expect numbers(field, "*") == counted(field, first, last, 1)
  for step in 1..=last + 1 {
    expect numbers(field, "*/{step}") == counted(field, first, last, step)
  }

  for low in first..=last {
    expect numbers(field, "{low}") == counted(field, low, low, 1)
    expect numbers(field, "{low}/3") == counted(field, low, last, 3)
    for high in low..=last {
      expect numbers(field, "{low}-{high}") == counted(field, low, high, 1)
      for step in [2, 7] {
        expect numbers(field, "{low}-{high}/{step}") == counted(field, low, high, step)
      }
    }
  }
}

test "the numbers on either side of a field's range are refused" {
  field = each(Field.all)
  (first, last) = allowed(field)
  for word in ["{first - 1}", "{last + 1}", "{first}-{last + 1}", "{first},{last + 1}"] {
    expect field.read(word) fails BadField { .. }
  }
}
