fn blames(text: Str, cause: Str) -> Bool { obstacle(Schedule.read(text)).contains(cause) }

test "each kind of schedule is given its own reason for not lasting" {
  expect blames("0 1 1 * *", "leap year") and blames("0 1 1 * mon", "leap year")
  expect blames("0 1 * 3 mon", "another month") and blames("0 1 15 3 mon", "another month")
  expect blames("0 1 1-7 * */7", "both a date and a weekday")
}
