import ./audit { Rewrite }
import ./clock { Offset, first_day_of }
import ./samples { Sample }

fn planned(text: Str, shift: Int) -> Text { plan_text(text, shift, 2027, is_fitted: false) }

fn fitted(text: Str, shift: Int, year: Int) -> Text {
  plan_text(text, shift, year, is_fitted: true)
}

fn plan_text(text: Str, shift: Int, year: Int, is_fitted: Bool = false) -> Text {
  plan(Schedule.read(text), shift, year, is_fitted).map(line => line.text()).join(" | ")
}

test planned {
  "30 14 * * MON-FRI", -540 => "30 5 * * MON-FRI"
  "0 3 * * mon-fri", -540   => "0 18 * * 0-4"
  "0 22 * * 6", 300         => "0 3 * * 0"
  "0 */6 * * *", -540       => "0 3-21/6 * * *"
  "*/15 * * * *", -345      => "*/15 * * * *"
  "0 6-12 * * 1", -540      => "0 21-23 * * 0 | 0 0-3 * * 1"
  "*/15 9-17 * * 1-5", -330 => "30,45 3-11 * * 1-5 | 0,15 4-12 * * 1-5"
  "0 1 15 * *", -540        => "0 16 14 * *"
  "0 1 1 1 *", -540         => "0 16 31 12 *"
  "0 1 1 * *", -540         => "0 16 31 * * | 0 16 30 4,6,9,11 * | 0 16 28 2 *"
  "0 22 31 * *", 300        => "0 3 1 1,2,4,6,8,9,11 *"
  "0 22 * 6 *", 300         => "0 3 1 7 * | 0 3 2-30 6 *"
  "0 1 * 2-7 *", -540       => "0 16 1-30 2-7 * | 0 16 31 1,3,5 *"
  "0 1 15 * 1", -540        => "0 16 14 * 0"
  "0 1 1-31 * 1", -540      => "0 16 1-31 * 1"
  "0 1 * mar 1", -540       => "0 16 * mar 0"
  "0 1 29 2 *", -540        => "0 16 29 2 *"
  "0 1 30 2 *", -540        => ""
  "30 23 * * 5", 1560       => "30 1 * * 0"
}

test "a date and a weekday keep needing each other, in any month that they move into" {
  expect planned("0 1 */100,1-7 jun mon", -540) == "0 16 31 5 */7 | 0 16 1-6 jun */7"
  expect planned("0 22 10-12 * */6", 300) == "0 3 11-13 * */7,1"
  expect planned("0 22 31 12 */7", 300) == "0 3 */31 1 1"
  expect planned("0 23 */100,1-7 * fri", 1560) == "0 1 3-9 * */7"
}

test fitted {
  "0 1 1 * *", -540, 2028   => "0 16 31 * * | 0 16 30 4,6,9,11 * | 0 16 29 2 *"
  "0 1 * 3-8 1", -540, 2027 => "0 16 * 3-8 0 | 0 16 28 2 *"
  "0 1 * 2,3 4", -540, 2027 => "0 16 3-24/7 2,3 *"
  "0 22 28 * *", 300, 2028  => "0 3 29 * *"
  "0 3 * * 1", -540, 2027   => "0 18 * * 0"
}

test "with no shift, a line is left as it was written" (sample: Sample) {
  expect planned(sample.text(), 0) == sample.text()
}

fn is_exact(sample: Sample, from: Offset, to: Offset, year: Int, is_fitted: Bool = false) -> Bool {
  original = Schedule.read(sample.text())
  lines = plan(original, to - from, year, is_fitted)
  Rewrite { original, from, lines, to }.differences(first_day_of(year), first_day_of(year + 1))
    == []
}

test "a fitted plan is exact in its year" (
  sample: Sample,
  from: Offset,
  to: Offset,
  is_leap: Bool,
) {
  expect is_exact(sample, from, to, if is_leap { 2028 } else { 2027 }, is_fitted: true)
}

test "in a common year, only a weekday in certain months can miss" (
  sample: Sample,
  from: Offset,
  to: Offset,
) {
  expect is_exact(Sample { ..sample, months: :any_month }, from, to, 2027)
  expect is_exact(Sample { ..sample, weekdays: :any_weekday }, from, to, 2027)
}

// A field of scattered values, or a star if nothing is picked.
fn scattered(field: Field, picks: [u8]) -> Text {
  if picks.is_empty() { return "*" }
  picks.map(pick => "{field.first + pick % (field.last - field.first + 1)}").join(",")
}

test "any lists of values can be fitted exactly" (picks: [List<u8>; 5], from: Offset, to: Offset) {
  original = Schedule.read(Field.all.map(field => scattered(field, picks[Int(field)])).join(" "))
  rewrite = Rewrite { original, from, lines: plan(original, to - from, 2028, true), to }
  expect rewrite.differences(first_day_of(2028), first_day_of(2029)) == []
}
