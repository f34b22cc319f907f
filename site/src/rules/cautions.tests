import ./builders { Draft, cities, fleet_with, report_for }
import ./cautioned { Hosts, checks_in, expected_for, marked_fleet }
import ./clock { Offset, Year }
import ./fleet { Fleet }
import ./joinable { joining }
import ./merged { merged_crontab }
import ./pasted { Pastes, fleet_of }
import ./reference { library_runs, library_summary, starts_from }
import ./samples { FreeSample, Sample }

fn listed_for(fleet: Fleet) -> List<Text> { cautions(report_for(fleet)).all.map(it => it.text) }

fn cautions_for(tokyo: Str, london: Str) -> List<Text> {
  listed_for(cities([(:tokyo, tokyo), (:london, london)]))
}

test "a setting is only a worry for jobs that don't have their own" {
  leak = "PATH is set by Tokyo, and will now apply to jobs from London too."
  expect cautions_for("PATH=/a", "@reboot b\nPATH=/b") == [leak]
  expect cautions_for("PATH=/a", "MAILTO=b\n@daily b") == [leak]
  expect cautions_for("PATH=/a", "PATH=/b\n@daily b") == []
  expect cautions_for("@daily a", "PATH=/b\n@daily b") == []
}

test "a command on two servers is pointed out, but not one that a server repeats" {
  expect cautions_for("@daily tidy", "@weekly tidy ")
    == ["“tidy” comes from Tokyo and London, so one machine will now run each copy."]
  expect cautions_for("@daily tidy\n@weekly tidy", "") == []
}

test "a command that reads the date is pointed out if its clock changes" {
  expect cautions_for("@daily update\n@daily log $(/bin/date +\\%F)", "@daily date")
    == ["Line 2 of Tokyo calls date, which will now answer by the new clock."]
}

test "a clock that stays as it is gets no caution, even if it isn't UTC" {
  expect listed_for(cities([(:tokyo, "@daily date"), (:london, "@daily date -R")], target: 540))
    == ["Line 1 of London calls date, which will now answer by the new clock."]
}

test "TZ counts however it's written, but not in a comment or as the end of another name" {
  for line in ["TZ=UTC", " TZ = ", "'TZ'=UTC"] {
    expect cautions_for("{line}\n@daily date", "") == []
  }

  for line in ["# TZ=UTC", "MY_TZ=UTC"] {
    expect cautions_for("{line}\n@daily date", "")
      == ["Line 2 of Tokyo calls date, which will now answer by the new clock."]
  }
}

test "a setting that reaches a third server is put down to the last one that set it" {
  fleet = cities([(:tokyo, "PATH=/a"), (:london, "PATH=/b"), (:mumbai, "@daily c")])
  expect listed_for(fleet) == ["PATH is set by London, and will now apply to jobs from Mumbai too."]
}

test "an @reboot job is cautioned like any other" {
  expect cautions_for("@reboot start", "@reboot start")
    == ["“start” comes from Tokyo and London, so one machine will now run each copy."]
  expect cautions_for("# Boots\n@reboot date >> boots", "")
    == ["Line 2 of Tokyo calls date, which will now answer by the new clock."]
}

test "a command gets the same cautions, whenever it's run and however its line is spaced" {
  tokyo = each("0 3 * * 1 ", "@daily\t", "@reboot ", " @reboot\t ")
  london = each("0 3 * * 1 ", "@daily\t", "@reboot ", " @reboot\t ")
  expect cautions_for("{tokyo}A=1 one", "{london}A=1 other") == []
  expect cautions_for("{tokyo}date  -R ", "{london}date  -R") == [
    "“date  -R” comes from Tokyo and London, so one machine will now run each copy.",
    "Line 1 of Tokyo calls date, which will now answer by the new clock.",
  ]
}

test "date is seen with a redirection straight after it" {
  expect cautions_for("@daily date>>log", "")
    == ["Line 1 of Tokyo calls date, which will now answer by the new clock."]
}

// These are the shell's blanks, operators and quotes. Cron also ends a command at a %.
test "date is seen wherever the shell would take it for a word, and not inside a longer one" {
  before =
    each("", "a ", "a\t", "a;", "a|", "a&&", "(", "x=$(", "x=`", "sh -c '", "\"", "/bin/", "\\")
  after = each("", " -R", "\t-R", ";a", "|a", "&", ")", "`", "'", "\"", ">a", "<a", "%a")
  expect cautions_for("@daily {before}date{after}", "").size == 1
  for word in ["update", "dates", "--date", "date.sh", "date_of"] {
    expect cautions_for("@daily {before}{word}{after}", "") == []
  }
}

test "any fleet's cautions are listed, and placed in its file, as a plain model has them" (
  hosts: Hosts,
) {
  set_time_limit(120s)
  (report, expected) = (report_for(marked_fleet(hosts)), expected_for(hosts))
  expect cautions(report).all.map(it => it.text).sorted() == expected.tab
  expect checks_in(merged_crontab(report)) == expected.file
}

test "a job has one caution just when it has a step on a single value, and no new line has one" (
  sample: FreeSample,
  offset: Offset,
  is_fitted: Bool,
) {
  set_time_limit(120s)
  report = report_for(fleet_with([Draft { offset, crontab: "{sample.text()} run", is_fitted }]))
  expect cautions(report).all.size == Int(sample.has_lone_step())
  for line in report.jobs()[0].conversion.rewrite.lines {
    for item in line.words.join(",").split(',') {
      expect not item.has('/') or item.starts_with("*/") or item.has('-')
    }
  }
}

type YearsAhead = Int where -2 <= it <= 12

test "a caution about a year before the previewed one has the counts that another cron finds" (
  pastes: Pastes,
  target: Offset,
  current: Year,
  ahead: YearsAhead,
) {
  set_time_limit(120s)
  previewed = Year.of(current + ahead) else current
  report = report_for(fleet_of(pastes, target), current: current, previewed: previewed)
  var expected = List<Text>()
  for job in report.jobs() {
    for year in current..previewed {
      summary = library_summary(job, year)
      if summary == "" { continue }
      origin = "Line {job.origin.line_number} of {job.origin.server_title}"
      expected.push("# CHECK: {origin} goes wrong before {previewed}: it {summary} in {year}.")
      break
    }
  }

  written = merged_crontab(report).lines().filter(line => line.starts_with("# CHECK: Line "))
  expect written.map(line => Text(line)) == expected
}

// The earliest year in the comments below the first heading.
fn earliest_year_named(file: Str) -> Int? {
  comments = file.lines()[3..].filter(line => line.starts_with("# ")).join(" ")
  numbers = comments.split_in(ascii_set(" ,.:")).filter_map(word => word.to_int())
  numbers.filter(number => number >= 2000).min()
}

test "from the current year on, no job goes wrong before the earliest year that its file names" (
  sample: Sample,
  offset: Offset,
  target: Offset,
  current: Year,
  ahead: YearsAhead,
  is_fitted: Bool,
  is_describing: Bool,
) {
  set_time_limit(120s)
  previewed = Year.of(current + ahead) else current

  // Two runs a day are enough to cross midnight either way, and keep 45 years quick to list.
  timing = "30 0,23 {sample.dates.word} {sample.months.word} {sample.weekdays.word}"
  fleet = fleet_with([Draft { offset, crontab: "{timing} x", is_fitted }], target: target)
  report = report_for(fleet, current: current, previewed: previewed)
  file = merged_crontab(report, is_describing: is_describing)
  for year in current..(earliest_year_named(file) else current + 45) {
    expect starts_from(file, year).map(start => start.2).sorted()
      == library_runs(timing, offset, target, year)
  }
}

fn is_still_shared(london: Str) -> Bool {
  fleet = joining([(:tokyo, "@hourly x"), (:london, london)], run_once: ["x", "x "])
  listed_for(fleet).any(text => text.starts_with("“x” comes from"))
}

// The caution only goes when all the command's jobs are in one group that runs once.
test is_still_shared {
  "@daily x"                          => false
  "@daily x\n30 1 * * * x\n@daily y"  => false
  "30 1 * * * x"                      => true
  "@daily x\n@reboot x"               => true
  "@daily x\n@daily x "               => true
  "@daily x\n0 0 30 2 * x"            => true
  "@daily x\nA=1\n@daily x\n@daily x" => true
}
