// What to check before several crontabs become one, apart from each job's verdict.
import ./clock { Offset }
import ./conversion { Drift }
import ./crontab { SourceLine }
import ./field { Field }
import ./report { Origin, Report, Section, ShiftedJob }
import ./schedule { Schedule }
import ./wording { change_summary, with_and }

const word_breaks = ascii_set(" \t/;|&<>%\\()`'\"")

// A caution is written in the merged crontab above each of its jobs, or once for their server.
pub type Place = above_jobs | under_heading(server_id: Int)

pub type Caution { pub readonly text: Text, pub readonly place: Place }
  // A second line would be outside the caution's comment, and cron would act on it.
  claim not @text.has('\n')

// A caution, and the jobs that it concerns.
data Finding { caution: Caution, jobs: List<Origin> }

pub type Cautions { pub readonly all: List<Caution>, by_job: Map<Origin, List<Caution>> }

pub fn cautions(report: Report) -> Cautions {
  // A job is never given a caution that's missing from the list.
  claim every _, own in result.by_job {
    every caution in own { result.all.has(caution) }
  }

  // A job that goes wrong before the previewed year always has a caution that names the year.
  claim every section in report.sections {
    every job in section.jobs() {
      if job.conversion.early_drift is some(drift) {
        result.gives(early_caution(job, drift, report.year))
      }
    }
  }

  var leaks = List<Finding>(), readers = List<Finding>(), above = Setters {}
  for section in report.sections {
    leaks.append(leaked_settings(section, above))
    readers.append(clock_readers(section, above, report.target))
    above.add(section)
  }

  Cautions.of(leaks + shared_commands(report) + readers + lone_steps(report) + early_drifts(report))
}

fn Cautions.of(found: [Finding]) -> Cautions {
  claim every _, own in result.by_job {
    every caution in own { result.all.has(caution) }
  }

  claim every finding in found { result.gives(finding) }

  var all = List<Caution>(), by_job = Map<Origin, List<Caution>>()
  for finding in found {
    all.push(finding.caution)
    for job in finding.jobs { by_job.get_or_insert(job, []).push(finding.caution) }
  }

  Cautions { all, by_job }
}

spec fn Cautions.gives(self, finding: Finding) -> Bool {
  every job in finding.jobs { @by_job.get(job) is some(own) and own.has(finding.caution) }
}

pub fn Cautions.for_job(self, job: Origin) -> List<Caution> { @by_job.get(job) else [] }

// These aren't cautions, since such a line has no card, and the file has its own comment for it.
pub fn unconverted_notes(report: Report) -> List<Text> {
  report.sections.flat_map(section => section.rows.filter_map(row => {
    if row is not :skipped(_) { return none }
    sentence_about(section.origin_of(row), "wasn't converted, so cron will ignore it.")
  }))
}

// For each setting's name, the title of the last server so far to set it.
type Setters { by_name: Map<Text, Text> = Map() }
  claim every name, title in @by_name { not name.has('\n') and not title.has('\n') }

fn Setters.add(edit self, section: Section) {
  for row in section.rows {
    if row is :kept(SourceLine { entry: :setting(name), .. }) { @by_name[name] = section.title }
  }
}

// A setting such as PATH holds to the end of the file, and cron has no way to unset it.
fn leaked_settings(section: Section, above: Setters) -> List<Finding> {
  var found = List<Finding>()
  for name, setter in above.by_name {
    jobs = jobs_before_setting(section, name)
    if jobs.is_empty() { continue }
    text = "{name} is set by {setter}, and will now apply to jobs from {section.title} too."
    found.push(Finding { caution: Caution { text, place: :under_heading(section.id) }, jobs })
  }

  found
}

fn jobs_before_setting(section: Section, name: Str) -> List<Origin> {
  var jobs = List<Origin>()
  for row in section.rows {
    match row {
      :shifted(_) | :kept(SourceLine { entry: :at_boot(_), .. }) =>
        jobs.push(section.origin_of(row))
      :kept(SourceLine { entry: :setting(other), .. }) if other == name => break
      else => {}
    }
  }

  jobs
}

type Command { job: Origin, text: Text }
  claim not @text.has('\n')

// All that a server runs, whether at set times or at boot.
fn commands_of(section: Section) -> List<Command> {
  section.rows.filter_map(row => {
    job = section.origin_of(row)
    match row {
      :shifted(it) => Command { job, text: it.pasted.command }
      :kept(SourceLine { entry: :at_boot(text), .. }) => Command { job, text }
      :kept(_) | :skipped(_) => none
    }
  })
}

fn shared_commands(report: Report) -> List<Finding> {
  var copies = Map<Text, List<Origin>>()
  for command in report.sections.flat_map(section => commands_of(section)) {
    invariant every text, _ in copies { not text.has('\n') }

    copies.get_or_insert(command.text.trim(), []).push(command.job)
  }

  // A group's jobs are among their command's copies, so if it has as many, it has them all.
  var settled = Set<(Text, Int)>()
  for kind, group in report.groups.by_kind {
    if group.join.runs_once() { _ = settled.add((kind.command.trim(), group.jobs.size)) }
  }

  var found = List<Finding>()
  for command, jobs in copies {
    if settled.has((command, jobs.size)) { continue }

    titles: List<Text> = report.sections.filter_map(section => {
      if jobs.any(job => job.server_id == section.id) { section.title } else { none }
    })

    if titles.size < 2 { continue }
    text = "“{command}” comes from {with_and(titles)}, so one machine will now run each copy."
    found.push(Finding { caution: Caution { text, place: :above_jobs }, jobs })
  }

  found
}

// Commands are never altered, so one that tests the date may need its author's attention. `date`
// answers by the last TZ above it, so nothing changes for a job that's below its own server's.
fn clock_readers(section: Section, above: Setters, target: Offset) -> List<Finding> {
  setter = above.by_name.get("TZ")
  if setter is none and section.offset == target { return [] }

  clock = if setter is some(title) { "the TZ that {title} sets" } else { "the new clock" }
  exposed = Set.of(jobs_before_setting(section, "TZ"))
  commands_of(section)
    .filter(command => exposed.has(command.job) and command.text.split_in(word_breaks).has("date"))
    .map(command => about_line(command.job, "calls date, which will now answer by {clock}."))
}

// The old server may not have read "5/20" as the page does, whether or not that field moves.
fn lone_steps(report: Report) -> List<Finding> {
  report.sections.flat_map(section => section.jobs().filter_map(it => {
    readings = step_readings(it.pasted.schedule)
    if readings.is_empty() { return none }
    remark =
      "was read with {with_and(readings)}, though its old server may have read it differently."
    about_line(it.origin, remark)
  }))
}

fn step_readings(schedule: Schedule) -> List<Text> {
  claim every reading in result { not reading.has('\n') }

  var readings = List<Text>()
  for field in Field.all {
    for item in schedule.words[Int(field)].split(',').list() {
      invariant every reading in readings { not reading.has('\n') }

      range = field.with_ranges(item)
      if range != item { readings.push("{field.title} {item} as {range}") }
    }
  }

  readings
}

// A verdict names no year before the previewed one, but the file may be installed today.
fn early_drifts(report: Report) -> List<Finding> {
  claim every section in report.sections {
    every job in section.jobs() {
      if job.conversion.early_drift is some(drift) {
        result.has(early_caution(job, drift, report.year))
      }
    }
  }

  report.sections.flat_map(section => section.jobs().filter_map(job => {
    early_caution(job, try job.conversion.early_drift, report.year)
  }))
}

fn early_caution(job: ShiftedJob, drift: Drift, previewed: Int) -> Finding {
  claim result.jobs == [job.origin]
  claim result.caution.place == :above_jobs and result.caution.text.ends_with(" in {drift.year}.")

  change = change_summary(drift.differences)
  remark = "goes wrong before {previewed}: it {change} in {drift.year}."
  about_line(job.origin, remark)
}

fn about_line(job: Origin, remark: Str) -> Finding {
  proved require not remark.has('\n')

  Finding {
    caution: Caution { text: sentence_about(job, remark), place: :above_jobs },
    jobs: [job],
  }
}

fn sentence_about(line: Origin, remark: Str) -> Text {
  "Line {line.line_number} of {line.server_title} {remark}"
}
