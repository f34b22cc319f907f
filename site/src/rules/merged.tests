import ./builders { Draft, cities, fleet_with, report_for }
import ./clock { Offset, Year }
import ./crontab { read_crontab }
import ./fleet { Fleet }
import ./joinable { Timing, crowded_fleet, joining }
import ./pasted { Pastes, fleet_of }
import ./reference { library_runs }
import ./samples { FreeSample, Sample }

test "each server's lines are rewritten in place, and nothing is dropped silently" {
  tokyo = Draft {
    name: "tokyo\n* * * * * oops",
    offset: 540,
    crontab: "MAILTO=ops\n# Billing\n@monthly bill  --all\n0 1 * 3 1 audit\n0 1 30 2 * never\n61 * * * * typo",
  }

  unnamed = Draft { name: " ", offset: -300, crontab: "@reboot start\n0 22 * * fri report" }

  expect merged_crontab(report_for(fleet_with([tokyo, unnamed], target: 60))) == """
    # For a server whose clock is UTC+01:00. Checked against 2027.

    # ===== From tokyo * * * * * oops, which was on UTC+09:00 =====
    MAILTO=ops
    # Billing
    # Was @monthly  REVISIT BEFORE 2028, when it gains 1 run and loses 1
    0 16 31 * * bill  --all
    0 16 30 4,6,9,11 * bill  --all
    0 16 28 2 * bill  --all
    # Was 0 1 * 3 1  NOT EXACT: loses 1 run in 2027
    0 17 * 3 0 audit
    # NO RUNS IN 2027: 0 1 30 2 * never
    # NOT CONVERTED: 61 * * * * typo

    # ===== From Server 8, which was on UTC-05:00 =====
    # CHECK: MAILTO is set by tokyo * * * * * oops, and will now apply to jobs from Server 8 too.
    @reboot start
    # Was 0 22 * * fri
    0 4 * * 6 report

    """
}

test "the merged crontab reads back as the lines that were checked, with the same command" (
  sample: Sample,
  tail: Text,
) {
  command = "run {tail.replace("\n", " ").replace("\r", " ")}"
  crontab = "{sample.text()}\t{command}"
  report = report_for(fleet_with([Draft { name: tail, offset: 345, crontab }]))

  read_back = read_crontab(merged_crontab(report)).filter(line => line.entry is not :remark)
  expect read_back.size == report.jobs()[0].conversion.rewrite.lines.size
  for i, line in read_back {
    expect line.entry is :job(job)
      and job.command == command
      and job.schedule == report.jobs()[0].conversion.rewrite.lines[i]
  }
}

test "a job with no runs this year is still flagged for the year when it has one" {
  report = report_for(cities([(:tokyo, "0 1 29 2 */7 rare")]), current: 2033)
  expect merged_crontab(report).lines()[3..] == [
    "# Was 0 1 29 2 */7  REVISIT BEFORE 2060, when it loses 1 run",
    "# NO RUNS IN 2033: 0 1 29 2 */7 rare",
  ]
}

// How the lines that were written do in a year, by Stet's own cron library.
fn library_summary(shifted: ShiftedJob, year: Int) -> Text {
  rewrite = shifted.conversion.rewrite
  wanted = Set.of(library_runs(shifted.job.timing, rewrite.from, rewrite.to, year))
  fired = Set.of(rewrite.lines.flat_map(it => library_runs(it.text(), 0, 0, year)))
  gained = fired.keys().count(time => not wanted.has(time))
  lost = wanted.keys().count(time => not fired.has(time))
  match (gained, lost) {
    (0, 0) => ""
    (_, 0) => "gains {gained.with_noun("run")}"
    (0, _) => "loses {lost.with_noun("run")}"
    else => "gains {gained.with_noun("run")} and loses {lost}"
  }
}

fn library_warning(shifted: ShiftedJob, year: Int) -> Text {
  now = library_summary(shifted, year)
  if now != "" { return "  NOT EXACT: {now} in {year}" }
  for later in year + 1..year + 45 {
    summary = library_summary(shifted, later)
    if summary != "" { return "  REVISIT BEFORE {later}, when it {summary}" }
  }

  ""
}

test "each job's warning gives the year and the counts that another cron finds" (
  pastes: Pastes,
  target: Offset,
  year: Year,
) {
  set_time_limit(120s)
  report = report_for(fleet_of(pastes, target), current: year)
  var expected = List<Text>()
  for shifted in report.jobs() {
    words = library_warning(shifted, year)
    if words != "" { expected.push("# Was {shifted.job.timing}{words}") }
  }

  written = merged_crontab(report).lines().filter(line => line.starts_with("# Was "))
  expect written.filter(line => line.contains("  ")).map(line => Text(line)) == expected
}

type YearsAhead = Int where -2 <= it <= 12

test "so does its caution about the years from the current one until the previewed one" (
  pastes: Pastes,
  target: Offset,
  current: Year,
  ahead: YearsAhead,
) {
  set_time_limit(120s)
  previewed = Year.of(current + ahead) else current
  report = report_for(fleet_of(pastes, target), current: current, previewed: previewed)
  var expected = List<Text>()
  for job in report.jobs() {
    for year in current..previewed {
      summary = library_summary(job, year)
      if summary == "" { continue }
      origin = "Line {job.line_number} of {job.server}"
      expected.push("# CHECK: {origin} goes wrong before {previewed}: it {summary} in {year}.")
      break
    }
  }

  written = merged_crontab(report).lines().filter(line => line.starts_with("# CHECK: Line "))
  expect written.map(line => Text(line)) == expected
}

// The earliest year in the comments below the first heading.
fn earliest_year_named(file: Str) -> Int? {
  comments = file.lines()[3..].filter(line => line.starts_with("# ")).join(" ")
  numbers = comments.split_in(ascii_set(" ,.:")).filter_map(word => word.to_int())
  numbers.filter(number => number >= 2000).min()
}

test "from the current year on, no job goes wrong before the earliest year that its file names" (
  sample: Sample,
  offset: Offset,
  target: Offset,
  current: Year,
  ahead: YearsAhead,
  is_fitted: Bool,
  is_describing: Bool,
) {
  set_time_limit(120s)
  previewed = Year.of(current + ahead) else current

  // Two runs a day are enough to cross midnight either way, and keep 45 years quick to list.
  timing = "30 0,23 {sample.dates.word} {sample.months.word} {sample.weekdays.word}"
  fleet = fleet_with([Draft { offset, crontab: "{timing} x", is_fitted }], target: target)
  report = report_for(fleet, current: current, previewed: previewed)
  file = merged_crontab(report, is_describing: is_describing)
  for year in current..(earliest_year_named(file) else current + 45) {
    expect starts_from(file, year).map(start => start.2).sorted()
      == library_runs(timing, offset, target, year)
  }
}

test "a joined job keeps its place, and the group's lines come under the first" {
  fleet = joining(
    [
      (:tokyo, "# Beat\n0,5/20 * * * * beat\n0 12 * * * sync"),
      (:new_york, "0 12 * * * sync\n@hourly beat"),
      (:london, "30 * * * * beat"),
    ],
    run_once: ["beat", "sync"],
  )
  shared = "# CHECK: “sync” comes from Tokyo and New York, so one machine will now run each copy."
  expect merged_crontab(report_for(fleet)) == """
    # For a server whose clock is UTC. Checked against 2027.

    # ===== From Tokyo, which was on UTC+09:00 =====
    # Beat
    # CHECK: Line 2 of Tokyo was read with minute 5/20 as 5-59/20, though its old server may have read it differently.
    # Was 0,5/20 * * * *
    # JOINED: with line 2 of New York and line 1 of London
    # RUN ONCE: 8,760 starts dropped in 2027
    0,5,25,30,45 * * * * beat
    {shared}
    # Was 0 12 * * *
    # JOINED: with line 1 of New York
    0 3,17 * * * sync

    # ===== From New York, which was on UTC-05:00 =====
    {shared}
    # Was 0 12 * * *
    # JOINED: with line 3 of Tokyo
    # Was @hourly
    # JOINED: with line 2 of Tokyo

    # ===== From London, which was on UTC =====
    # Was 30 * * * *
    # JOINED: with line 2 of Tokyo

    """
}

test "a group that saves no line, or that starts together, is written as if joining were off" {
  fleet = joining([(:london, each("0 6 1 * * z\n0 7 * * 1 z", "0 0 1 1 * y\n0 0 * * MON y"))])
  expect merged_crontab(report_for(fleet))
    == merged_crontab(report_for(Fleet { ..fleet, is_joining: false }))
}

// Each start that cron makes from a file, as its command, its settings and its time.
fn starts_from(file: Str, year: Int) -> List<(Text, Text, Int)> {
  var starts = List<(Text, Text, Int)>(), settings = Map<Text, Text>()
  for line in file.lines() {
    if line.is_empty() or line[0] is '#' | '@' { continue }

    if line.cut('=') is (name, some(value)) {
      settings[name.trim()] = value.trim()
    } else if line.cut_last(' ') is (timing, some(command)) {
      in_force = settings.map((name, value) => "{name}={value}").sorted().join(" ")
      for time in library_runs(timing, 0, 0, year) { starts.push((command, in_force, time)) }
    }
  }

  starts
}

test "joining changes no start, command or setting, except that Run once drops the doubles" (
  seed: u32,
) {
  set_time_limit(120s)
  fleet = crowded_fleet(seed)
  (apart, joined) = (report_for(Fleet { ..fleet, is_joining: false }), report_for(fleet))

  // The starts of the jobs that may be dropped for Run once are read from a file of their own.
  var droppable = List<Text>(), others = List<Text>()
  for row in apart.sections.flat_map(section => section.rows) {
    lines = row_lines(row, apart.groups, false)
    :shifted(it) = row else {
      droppable.extend(lines)
      others.extend(lines)
      continue
    }

    may_drop = fleet.run_once.has(it.job.command)
      and it.conversion.verdict() == :exact
      and Timing.all.any(timing => timing.text == it.job.timing and timing.is_fit)
    if may_drop { droppable.extend(lines) } else { others.extend(lines) }
  }

  for year in [2027, 2028, 2036] {
    once = Set.of(starts_from(droppable.join("\n"), year)).keys()
    expect starts_from(merged_crontab(joined), year).sorted()
      == (once + starts_from(others.join("\n"), year)).sorted()
  }
}

// All that a file has in the place of the pasted lines, apart from what joining may change.
fn accounted_for(file: Str) -> List<Text> {
  changed = ["# JOINED: ", "# RUN ONCE: ", "# CHECK: “x” comes from"]
  file.lines()
    .filter(line => not line.is_empty() and line[0] is not '*' | '0'..='9')
    .filter(line => not changed.any(start => line.starts_with(start)))
    .map(line => Text(line))
}

test "joining leaves each pasted line accounted for in its place, and the count follows the file" (
  seed: u32,
) {
  set_time_limit(120s)
  fleet = crowded_fleet(seed)
  (apart, joined) = (report_for(Fleet { ..fleet, is_joining: false }), report_for(fleet))
  file = merged_crontab(joined)
  expect accounted_for(file) == accounted_for(merged_crontab(apart))
  expect joined.totals().lines == read_crontab(file).count(line => line.entry is :job(_))
  for i, line in file.lines() {
    if line.starts_with("# JOINED: ") { expect file.lines()[i - 1].starts_with("# Was ") }
  }
}

test "any schedules that the page accepts can be run once, from any clocks, fitted or not" (
  jobs: [(FreeSample, Offset, Bool); 4],
) {
  set_time_limit(120s)
  fleet = fleet_with(jobs.map(((sample, offset, is_fitted)) => {
    Draft { offset, crontab: "{sample.text()} x", is_fitted }
  }))

  running_once = Fleet { ..fleet, is_joining: true, run_once: ["x"] }
  apart = merged_crontab(report_for(fleet, current: 2028))
  joined = merged_crontab(report_for(running_once, current: 2028))
  expect Set.of(starts_from(joined, 2028)) == Set.of(starts_from(apart, 2028))
}

test "a described job keeps its warning, below its cautions and above its first description" {
  crontab = "@monthly bill\n0 1 * 3 1 audit $(date)\n0 1 30 2 * never\n61 * * * * typo"
  report = report_for(cities([(:tokyo, crontab)]))
  expect merged_crontab(report, is_describing: true) == """
    # For a server whose clock is UTC. Checked against 2027.

    # ===== From Tokyo, which was on UTC+09:00 =====
    # REVISIT BEFORE 2028, when it gains 1 run and loses 1
    # At 15:00, on the 31st
    0 15 31 * * bill
    # At 15:00, on the 30th in Apr, Jun, Sep and Nov
    0 15 30 4,6,9,11 * bill
    # At 15:00, on the 28th in Feb
    0 15 28 2 * bill
    # CHECK: Line 2 of Tokyo calls date, which will now answer by the new clock.
    # NOT EXACT: loses 1 run in 2027
    # At 16:00, on Sun in Mar
    0 16 * 3 0 audit $(date)
    # NO RUNS IN 2027: 0 1 30 2 * never
    # NOT CONVERTED: 61 * * * * typo

    """
}

test "so does one that has no line to describe this year" {
  report = report_for(cities([(:tokyo, "0 1 29 2 */7 rare")]), current: 2033)
  expect merged_crontab(report, is_describing: true).lines()[3..]
    == ["# REVISIT BEFORE 2060, when it loses 1 run", "# NO RUNS IN 2033: 0 1 29 2 */7 rare"]
}

// Works out the described file from the text of the plain one, in which no `# Was` was pasted.
fn described_from(plain: Str) -> Text {
  var file = ""
  for line in read_crontab(plain) {
    if line.entry is :job(job) { file.add("# {describe(job.schedule)}\n") }
    if not line.text.starts_with("# Was ") {
      file.add("{line.text}\n")
    } else if line.text.cut_text("  ") is (_, some(words)) {
      file.add("# {words}\n")
    }
  }

  file
}

test "describing adds each line's words, drops what each job was, and changes nothing else" (
  pastes: Pastes,
  target: Offset,
  year: Year,
) {
  set_time_limit(120s)
  report = report_for(fleet_of(pastes, target), current: year)
  expect merged_crontab(report, is_describing: true) == described_from(merged_crontab(report))
}

test "the same holds when lines are joined, or run once" (seed: u32) {
  set_time_limit(120s)
  report = report_for(crowded_fleet(seed))
  expect merged_crontab(report, is_describing: true) == described_from(merged_crontab(report))
}
