import ./builders { Draft, fleet_with, report_for }
import ./clock { Offset }
import ./crontab { read_crontab }
import ./fleet { Fleet }
import ./joinable { Timing, crowded_fleet, joining }
import ./merged { merged_crontab }
import ./reference { starts_from }
import ./samples { FreeSample }

// For each job, the line that its group begins on, or why it's in none.
fn standings(tokyo: Str) -> Text {
  report = report_for(joining([(:tokyo, tokyo)]))
  report.jobs().map(job => standing(report.groups, job)).join(", ")
}

fn standing(groups: Groups, job: ShiftedJob) -> Text {
  if groups.group_of(job) is some(group) { return "{group.jobs[0].origin.line_number}" }

  match groups.why_apart(job) else return "-" {
    :not_plain_exact => "inexact"
    :has_no_runs => "no runs"
    :needs_both => "both"
    :no_partner => "alone"
    :other_settings(names) => names.join("+")
  }
}

test standings {
  "@daily a\n@weekly b\n@hourly a\n0 12 * * *\tb"          => "1, 2, 1, 2"
  "@daily a\n@daily a \n@daily A\n@reboot a\n61 * * * * a" => "-, -, -"
  "@monthly a\n0 1 * 3 1 a\n@daily a\n@weekly a"           => "inexact, inexact, 3, 3"
  "@monthly a\n@monthly b"                                 => "-, -"
  "0 12 30 2 * a\n@daily a"                                => "no runs, alone"
  "0 12 29 2 * a\n@daily a"                                => "1, 1"
  "0 12 */2 * 1 a\n0 12 1 * */2 a\n@daily a"               => "both, both, alone"
  "0 12 */2 * * a\n0 12 1 * 1 a\n0 12 1-31 * */2 a"        => "1, 1, 1"
  "A=1\n@daily a\nA=2\n@daily a\nA=1\n@daily a"            => "2, A, 2"
  "C=1\n@daily a\nB=1\n@daily a\nA=1\n@daily a"            => "A+B, A+B, A+B"
  "@daily a\nA=1\n@monthly a"                              => "alone, inexact"
}

test "while joining is off there are no groups, and Run once does nothing" {
  fleet = joining([(:tokyo, "@daily a\n@daily a\n@monthly a")], run_once: ["a"])
  expect report_for(fleet).totals().lines == 4

  report = report_for(Fleet { ..fleet, is_joining: false })
  expect report.jobs().map(job => standing(report.groups, job)) == ["-", "-", "-"]
  expect report.totals().lines == 5
}

test "a remembered join isn't used for another year, or once Run once has changed" {
  crontab = "0 0 1 1 * y\n0 0 * * 1 y"
  earlier = report_for(joining([(:london, crontab)], run_once: ["y"]))
  fleet = joining([(:london, crontab)], run_once: [each("x", "y")])
  year = Year(each(2027, 2029, 2030))
  expect report_for(fleet, current: year, memo: Memo.of([], joins: earlier.groups.joins()))
    == report_for(fleet, current: year)
}

test "a joined job keeps its place, and the group's lines come under the first" {
  fleet = joining(
    [
      (:tokyo, "# Beat\n0,5/20 * * * * beat\n0 12 * * * sync"),
      (:new_york, "0 12 * * * sync\n@hourly beat"),
      (:london, "30 * * * * beat"),
    ],
    run_once: ["beat", "sync"],
  )
  shared = "# CHECK: “sync” comes from Tokyo and New York, so one machine will now run each copy."
  expect merged_crontab(report_for(fleet)) == """
    # For a server whose clock is UTC. Checked against 2027.

    # ===== From Tokyo, which was on UTC+09:00 =====
    # Beat
    # CHECK: Line 2 of Tokyo was read with minute 5/20 as 5-59/20, though its old server may have read it differently.
    # Was 0,5/20 * * * *
    # JOINED: with line 2 of New York and line 1 of London
    # RUN ONCE: 8,760 starts dropped in 2027
    0,5,25,30,45 * * * * beat
    {shared}
    # Was 0 12 * * *
    # JOINED: with line 1 of New York
    0 3,17 * * * sync

    # ===== From New York, which was on UTC-05:00 =====
    {shared}
    # Was 0 12 * * *
    # JOINED: with line 3 of Tokyo
    # Was @hourly
    # JOINED: with line 2 of Tokyo

    # ===== From London, which was on UTC =====
    # Was 30 * * * *
    # JOINED: with line 2 of Tokyo

    """
}

test "a group that saves no line, or that starts together, is written as if joining were off" {
  fleet = joining([(:london, each("0 6 1 * * z\n0 7 * * 1 z", "0 0 1 1 * y\n0 0 * * MON y"))])
  expect merged_crontab(report_for(fleet))
    == merged_crontab(report_for(Fleet { ..fleet, is_joining: false }))
}

test "joining changes no start, command or setting, except that Run once drops the doubles" (
  seed: u32,
) {
  set_time_limit(120s)
  fleet = crowded_fleet(seed)
  (apart, joined) = (report_for(Fleet { ..fleet, is_joining: false }), report_for(fleet))

  // The starts of the jobs that may be dropped for Run once are read from a file of their own.
  var droppable = List<Text>(), others = List<Text>()
  for row in apart.sections.flat_map(section => section.rows) {
    if row is :kept(line) {
      droppable.push(line.text)
      others.push(line.text)
    }

    :shifted(it) = row else continue
    lines = it.lines().map(line => "{line.text()} {it.pasted.command}")
    may_drop = fleet.run_once.has(it.pasted.command)
      and it.conversion.verdict() == :exact
      and Timing.all.any(timing => timing.text == it.pasted.timing and timing.is_fit)
    if may_drop { droppable.extend(lines) } else { others.extend(lines) }
  }

  for year in [2027, 2028, 2036] {
    once = Set.of(starts_from(droppable.join("\n"), year)).keys()
    expect starts_from(merged_crontab(joined), year).sorted()
      == (once + starts_from(others.join("\n"), year)).sorted()
  }
}

// All that a file has in the place of the pasted lines, apart from what joining may change.
fn accounted_for(file: Str) -> List<Text> {
  changed = ["# JOINED: ", "# RUN ONCE: ", "# CHECK: “x” comes from"]
  file.lines()
    .filter(line => not line.is_empty() and line[0] is not '*' | '0'..='9')
    .filter(line => not changed.any(start => line.starts_with(start)))
    .map(line => Text(line))
}

test "joining leaves each pasted line accounted for in its place, and the count follows the file" (
  seed: u32,
) {
  set_time_limit(120s)
  fleet = crowded_fleet(seed)
  (apart, joined) = (report_for(Fleet { ..fleet, is_joining: false }), report_for(fleet))
  file = merged_crontab(joined)
  expect accounted_for(file) == accounted_for(merged_crontab(apart))
  expect joined.totals().lines == read_crontab(file).count(line => line.entry is :job(_))
  for i, line in file.lines() {
    if line.starts_with("# JOINED: ") { expect file.lines()[i - 1].starts_with("# Was ") }
  }
}

test "any schedules that the page accepts can be run once, from any clocks, fitted or not" (
  jobs: [(FreeSample, Offset, Bool); 4],
) {
  set_time_limit(120s)
  fleet = fleet_with(jobs.map(((sample, offset, is_fitted)) => {
    Draft { offset, crontab: "{sample.text()} x", is_fitted }
  }))

  running_once = Fleet { ..fleet, is_joining: true, run_once: ["x"] }
  apart = merged_crontab(report_for(fleet, current: 2028))
  joined = merged_crontab(report_for(running_once, current: 2028))
  expect Set.of(starts_from(joined, 2028)) == Set.of(starts_from(apart, 2028))
}
