import ./builders { Draft, cities, fleet_with, report_for }
import ./clock { Offset, Year }
import ./crontab { read_crontab }
import ./joinable { crowded_fleet }
import ./pasted { Pastes, fleet_of }
import ./reference { library_summary }
import ./samples { Sample }

test "each server's lines are rewritten in place, and nothing is dropped silently" {
  tokyo = Draft {
    name: "tokyo\n* * * * * oops",
    offset: 540,
    crontab: "MAILTO=ops\n# Billing\n@monthly bill  --all\n0 1 * 3 1 audit\n0 1 30 2 * never\n61 * * * * typo",
  }

  unnamed = Draft { name: " ", offset: -300, crontab: "@reboot start\n0 22 * * fri report" }

  expect merged_crontab(report_for(fleet_with([tokyo, unnamed], target: 60))) == """
    # For a server whose clock is UTC+01:00. Checked against 2027.

    # ===== From tokyo * * * * * oops, which was on UTC+09:00 =====
    MAILTO=ops
    # Billing
    # Was @monthly  REVISIT BEFORE 2028, when it gains 1 run and loses 1
    0 16 31 * * bill  --all
    0 16 30 4,6,9,11 * bill  --all
    0 16 28 2 * bill  --all
    # Was 0 1 * 3 1  NOT EXACT: loses 1 run in 2027
    0 17 * 3 0 audit
    # NO RUNS IN 2027: 0 1 30 2 * never
    # NOT CONVERTED: 61 * * * * typo

    # ===== From Server 8, which was on UTC-05:00 =====
    # CHECK: MAILTO is set by tokyo * * * * * oops, and will now apply to jobs from Server 8 too.
    @reboot start
    # Was 0 22 * * fri
    0 4 * * 6 report

    """
}

test "the merged crontab reads back as the lines that were checked, with the same command" (
  sample: Sample,
  tail: Text,
) {
  command = "run {tail.replace("\n", " ").replace("\r", " ")}"
  crontab = "{sample.text()}\t{command}"
  report = report_for(fleet_with([Draft { name: tail, offset: 345, crontab }]))

  read_back = read_crontab(merged_crontab(report)).filter(line => line.entry is not :remark)
  expect read_back.size == report.jobs()[0].conversion.rewrite.lines.size
  for i, line in read_back {
    expect line.entry is :job(job)
      and job.command == command
      and job.schedule == report.jobs()[0].conversion.rewrite.lines[i]
  }
}

test "a job with no runs this year is still flagged for the year when it has one" {
  report = report_for(cities([(:tokyo, "0 1 29 2 */7 rare")]), current: 2033)
  expect merged_crontab(report).lines()[3..] == [
    "# Was 0 1 29 2 */7  REVISIT BEFORE 2060, when it loses 1 run",
    "# NO RUNS IN 2033: 0 1 29 2 */7 rare",
  ]
}

fn library_warning(shifted: ShiftedJob, year: Int) -> Text {
  now = library_summary(shifted, year)
  if now != "" { return "  NOT EXACT: {now} in {year}" }
  for later in year + 1..year + 45 {
    summary = library_summary(shifted, later)
    if summary != "" { return "  REVISIT BEFORE {later}, when it {summary}" }
  }

  ""
}

test "each job's warning gives the year and the counts that another cron finds" (
  pastes: Pastes,
  target: Offset,
  year: Year,
) {
  set_time_limit(120s)
  report = report_for(fleet_of(pastes, target), current: year)
  var expected = List<Text>()
  for shifted in report.jobs() {
    words = library_warning(shifted, year)
    if words != "" { expected.push("# Was {shifted.pasted.timing}{words}") }
  }

  written = merged_crontab(report).lines().filter(line => line.starts_with("# Was "))
  expect written.filter(line => line.contains("  ")).map(line => Text(line)) == expected
}

test "a described job keeps its warning, below its cautions and above its first description" {
  crontab = "@monthly bill\n0 1 * 3 1 audit $(date)\n0 1 30 2 * never\n61 * * * * typo"
  report = report_for(cities([(:tokyo, crontab)]))
  expect merged_crontab(report, is_describing: true) == """
    # For a server whose clock is UTC. Checked against 2027.

    # ===== From Tokyo, which was on UTC+09:00 =====
    # REVISIT BEFORE 2028, when it gains 1 run and loses 1
    # At 15:00, on the 31st
    0 15 31 * * bill
    # At 15:00, on the 30th in Apr, Jun, Sep and Nov
    0 15 30 4,6,9,11 * bill
    # At 15:00, on the 28th in Feb
    0 15 28 2 * bill
    # CHECK: Line 2 of Tokyo calls date, which will now answer by the new clock.
    # NOT EXACT: loses 1 run in 2027
    # At 16:00, on Sun in Mar
    0 16 * 3 0 audit $(date)
    # NO RUNS IN 2027: 0 1 30 2 * never
    # NOT CONVERTED: 61 * * * * typo

    """
}

test "a described job keeps its warning even if it has no line to describe this year" {
  report = report_for(cities([(:tokyo, "0 1 29 2 */7 rare")]), current: 2033)
  expect merged_crontab(report, is_describing: true).lines()[3..]
    == ["# REVISIT BEFORE 2060, when it loses 1 run", "# NO RUNS IN 2033: 0 1 29 2 */7 rare"]
}

// Works out the described file from the text of the plain one, in which no `# Was` was pasted.
fn described_from(plain: Str) -> Text {
  var file = ""
  for line in read_crontab(plain) {
    if line.entry is :job(job) { file.add("# {describe(job.schedule)}\n") }
    if not line.text.starts_with("# Was ") {
      file.add("{line.text}\n")
    } else if line.text.cut_text("  ") is (_, some(words)) {
      file.add("# {words}\n")
    }
  }

  file
}

test "describing adds each line's words, drops what each job was, and changes nothing else" (
  pastes: Pastes,
  target: Offset,
  year: Year,
) {
  set_time_limit(120s)
  report = report_for(fleet_of(pastes, target), current: year)
  expect merged_crontab(report, is_describing: true) == described_from(merged_crontab(report))
}

test "describing lines that are joined or run once changes only their words and what they were" (
  seed: u32,
) {
  set_time_limit(120s)
  report = report_for(crowded_fleet(seed))
  expect merged_crontab(report, is_describing: true) == described_from(merged_crontab(report))
}
