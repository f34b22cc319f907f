import ./clock { date_of, first_day_of, time_text }

// The differences in 2027, as "2027-02-28 16:00 1>0" for a run that's wanted once and isn't fired.
fn audited(original: Str, from: Offset, lines: [Str], to: Offset = 0) -> List<Text> {
  rewrite = Rewrite {
    original: Schedule.read(original),
    from,
    lines: lines.map(line => Schedule.read(line)),
    to,
  }

  rewrite.differences(first_day_of(2027), first_day_of(2028)).map(it => {
    "{date_of(day_of(it.time))} {time_text(it.time)} {it.wanted}>{it.fired}"
  })
}

test "a right rewrite has no differences" {
  expect audited("0 1 * * 1", 540, ["0 16 * * 0"]) == []
  expect audited("30 23 * * 5", -720, ["30 1 * * 0"], to: 840) == []
}

test "a run that's moved is lost once and gained once" {
  expect audited("0 1 1 3 *", 540, ["0 16 1 3 *"])
    == ["2027-02-28 16:00 1>0", "2027-03-01 16:00 0>1"]
}

test "a run that two lines share is doubled" {
  expect audited("0 12 5,6 5 *", 0, ["0 12 5,6 5 *", "0 12 6 5 *"]) == ["2027-05-06 12:00 1>2"]
}

test "runs that cross in from the years on either side are counted" {
  expect audited("0 1 1 1 *", 540, []) == ["2027-12-31 16:00 1>0"]
  expect audited("0 19 31 12 *", -300, []) == ["2027-01-01 00:00 1>0"]
  expect audited("59 23 31 12 *", 0, []) == ["2027-12-31 23:59 1>0"]
}
