import random
import ./clock { CronDay }
import ./day_shift { rule_of }
import ./reference { library_runs }
import ./samples { Sample }

fn join_of(lines: Str, wants_once: Bool) -> Join {
  schedules = lines.split('|').list().map(line => Schedule.read(line))
  join(JoinRequest { lines: schedules, year: 2027, wants_once })
}

fn joined(lines: Str) -> Text { text_of(join_of(lines, false)) }

fn joined_once(lines: Str) -> Text { text_of(join_of(lines, true)) }

fn text_of(found: Join) -> Text {
  found.lines.map(lines => lines.map(line => line.text()).join(" | ")) else "unjoined"
}

test joined {
  "0 1 * * * | 30 1 * * *"                => "0,30 1 * * *"
  "0 3 * * * | 0 17 * * *"                => "0 3,17 * * *"
  "0 3 15 * * | 0 3 20 * *"               => "0 3 15,20 * *"
  "0 3 1 jan * | 0 3 1 jul *"             => "0 3 1 1,7 *"
  "0 3 * * 0-4 | 0 3 * * fri | 0 3 * * 6" => "0 3 * * *"
  "0 3 1 1 1 | 0 3 1 2 1"                 => "0 3 1 1,2 1"
  "0 3 */2 * * | 0 3 2-30/2 * *"          => "0 3 * * *"
  "0 3 1-30 4 * | 0 3 * 5 *"              => "0 3 * 4,5 *"
  "0 3 31 1-6 * | 0 3 31 7-12 *"          => "0 3 31 * *"
  "0 1 * * 1,2 | 0 2 * * 1 | 0 3 * * 2"   => "0 1,2 * * 1 | 0 1,3 * * 2"
  "0 1,2 * * 1 | 0 1 * * 2 | 0 2 * * 3"   => "0 1 * * 1,2 | 0 2 * * 1,3"
  "0 6 1 * * | 0 7 * * 1"                 => "unjoined"
  "0 3 1 1 1 | 0 3 2 2 1"                 => "unjoined"
  "0 3 1-28 2 * | 0 3 * 3 *"              => "unjoined"
  "0 3 1 * 1 | 0 3 2 * 1"                 => "unjoined"
  "*/5 * * * * | */5 * * * *"             => "unjoined"
}

test joined_once {
  "*/5 * * * * | */5 * * * *"      => "*/5 * * * *"
  "*/5 * * * * | 0 12 1 * mon"     => "*/5 * * * *"
  "0 3 1 * 1 | 0 3 2 * 1"          => "0 3 1,2 * 1"
  "0 0,12 13 * * | 0 0 * * 5"      => "0 0 13 * 5 | 0 12 13 * *"
  "0 0 1 1 * | 0 0 * * 1"          => "0 0 1 1 1 | 0 0 * 2-12 1"
  "0,30 9-17 * * 1-5 | 0 12 * * *" => "0,30 9-17 * * 1-5 | 0 12 * * 0,6"
  "0 1,2 1 * * | 0 2,3 * * 1"      => "0 1 1 * * | 0 2 1 * 1 | 0 3 * * 1"
  "0 6 1 * * | 0 7 * * 1"          => "unjoined"
}

fn all_runs(lines: [Schedule], year: Int) -> List<Int> {
  lines.flat_map(line => library_runs(line.text(), 0, 0, year)).sorted()
}

type Samples = List<Sample> where 2 <= it.size <= 4

test "another cron finds that the joined lines start once for each minute that had a start" (
  samples: Samples,
  year: Year,
) {
  set_time_limit(120s)
  lines = samples.map(it => Schedule.read(it.text())).filter(it => rule_of(it.days) != :by_both)
  found = join(JoinRequest { lines, year, wants_once: true })
  before = all_runs(lines, year)
  after = all_runs(found.lines else lines, year)
  expect after == Set.of(before).keys()
  expect found.dropped == before.size - after.size
}

const choices = [
  "0 30 0,30 15,30",
  "1 2 3 1,2 2,3",
  "* * * 1 2 30 1,31 1-29 1-30 2-31",
  "* 1 2 4 1,2 2,4 3-12",
  "* * * 1 2 1,2 0,2-6",
]

// Lines that each differ from an earlier one in a field or two, so that many can be joined.
fn near_lines(seed: u32) -> List<Schedule> {
  var rng = random.new(seed)
  words = choices.map(text => text.words().list())
  var lines: List<List<Str>> = [words.map(all => all[rng.below(all.size)])]
  for _ in 0..=rng.below(6) {
    var line = copy lines[rng.below(lines.size)]
    for _ in 0..=rng.below(2) {
      field = rng.below(5)
      line[field] = words[field][rng.below(words[field].size)]
    }

    lines.push(line)
  }

  lines.map(line => Schedule.read(line.join(" ")))
}

// Each time that near_lines can fire at, on each kind of day that there is.
fn every_start(line: Schedule) -> List<Int> {
  var starts = List<Int>()
  for month, length in [31, 29, 31, 30, 31, 30, 31, 31, 30, 31, 30, 31] {
    for i in 0..length * 7 {
      if not line.days.has(CronDay { month: month + 1, day: i / 7 + 1, weekday: i % 7 }) {
        continue
      }

      for minute in line.minutes_of_day() { starts.push((month * 217 + i) * 1440 + minute) }
    }
  }

  starts
}

// Whether two lines differ in one field at most, and listing both in that field means the same.
fn can_be_one(a: Schedule, b: Schedule) -> Bool {
  if [0, 1, 2, 3, 4].count(i => a.words[i] != b.words[i]) > 1 { return false }
  words = List.filled_by(5, i => {
    if a.words[i] == "*" or b.words[i] == "*" { "*" } else { "{a.words[i]},{b.words[i]}" }
  })

  every_start(Schedule.read(words.join(" ")))
    == Set.of(every_start(a) + every_start(b)).keys().sorted()
}

test "joined lines have every start once, and no two are left that could be one" (seed: u32) {
  set_time_limit(120s)
  lines = near_lines(seed).filter(line => not every_start(line).is_empty())
  found = join(JoinRequest { lines, year: 2027, wants_once: true })
  (before, after) = (lines.flat_map(every_start), found.lines else lines)
  expect (found.together is none) == (Set.of(before).size == before.size)
  expect after.flat_map(every_start).sorted() == Set.of(before).keys().sorted()
  for i, line in after { expect not after[..i].any(other => can_be_one(other, line)) }
}

test "lines that meet no other are left whole when Run once untangles the rest" {
  apart = "0,10 1,2 1 * * | 10,20 2,3 2 * * | 20,30 1,3 3 * *"
  expect joined_once("{apart} | 0 12 13 * * | 0 12 * * 5") == "{apart} | 0 12 13 * 5"
  expect joined_once("{apart} | 5 1,2 * * 1 | 5 2,3 4 * *").split('|').list().size == 6
}
