import ./clock { CronDay }

fn written(cover: [Days]) -> List<Text> {
  cover.map(days => "{Field.day.write(days.dates)} {Field.month.write(days.months)}")
}

test "short months join the long ones" {
  all_but_the_first = Dates.matching((_, day) => day > 1)
  expect all_but_the_first.covers().map(cover => written(cover)) == [["2-31 *"], ["2-31 *"]]
}

test "grouping by day can be shorter than grouping by month" {
  dates = Dates.matching((month, day) => (day == 1 and month >= 2) or (day > 1 and month <= 11))
  expect dates.covers().map(cover => written(cover))
    == [["2-31 1", "* 2-11", "1 12"], ["1 2-12", "2-31 1-11"]]
}

test "every cover names each wanted date once, and no other" (months: [u8; 12]) {
  // Four bits of each month's number pick its first day, its middle and its last days.
  dates = Dates.matching((month, day) => {
    bit: u8 = if day == 1 { 1 } else if day < 29 { 2 } else if day < 31 { 4 } else { 8 }
    (months[month - 1] & bit) != 0
  })

  for cover in dates.covers() {
    for month in 1..=12 {
      for day in 1..=length_of(month) {
        named = cover.count(days => days.has(CronDay { month, day, weekday: 0 }))
        expect named == if dates.has(month, day) { 1 } else { 0 }
      }
    }
  }
}
