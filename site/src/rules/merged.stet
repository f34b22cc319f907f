// Writes the one crontab that replaces all the others.
import ./cautions { Caution, Cautions, cautions }
import ./clock { offset_text }
import ./conversion { Conversion }
import ./describe { describe }
import ./groups { Groups }
import ./report { Report, Row, Section, ShiftedJob }
import ./schedule { Schedule }
import ./text_lemmas { joined_lines_read_back }
import ./wording { change_summary, dropped_text, place_text, with_and }

// All that decides how a report's sections are written.
data Writer { noted: Cautions, groups: read Groups, is_describing: Bool }

// With `is_describing`, each new line is put into words, in place of saying what its job was.
pub fn merged_crontab(report: Report, is_describing: Bool = false) -> Text {
  // After a heading come each server's lines, in order, and the last one ends.
  spec written = result.parts('\n')
  spec expected = Writer { noted: cautions(report), groups: report.groups, is_describing }
  claim is_comment(written[0])
  claim written[1..] == report.sections.flat_map(section => expected.section_lines(section)) + [""]

  // Cron acts on nothing else, whatever a server is called or a refused line says, and on the same
  // lines in the same order whether or not they're described.
  claim acted_on(written) == report.sections.flat_map(
    section => section.rows.flat_map(row => active_lines(row, report.groups))
  )

  heading =
    "# For a server whose clock is {offset_text(report.target)}. Checked against {report.year}."
  writer = Writer { noted: cautions(report), groups: report.groups, is_describing }
  lines = [heading] + report.sections.flat_map(section => writer.section_lines(section))

  proof joined_lines_read_back(lines)
  proof parts_join(lines.join("\n"), '\n', "")
  proof acted_on_each(
    report.sections,
    section => writer.section_lines(section),
    section => section.rows.flat_map(row => active_lines(row, report.groups)),
  )

  // Cron ignores a last line that doesn't end.
  lines.join("\n") + "\n"
}

fn Writer.section_lines(self, section: Section) -> List<Text> {
  claim result.size >= 2 and result[0] == "" and is_comment(result[1])
  claim result[2..]
    == @heading_checks(section) + section.rows.flat_map(row => @checked_row(section, row))
  claim every line in result { not line.has('\n') }
  claim acted_on(result) == section.rows.flat_map(row => active_lines(row, @groups))

  heading = "# ===== From {section.title}, which was on {offset_text(section.offset)} ====="
  lines = section.rows.flat_map(row => @checked_row(section, row))
  proof acted_on_each(
    section.rows,
    row => @checked_row(section, row),
    row => active_lines(row, @groups),
  )
  ["", heading] + @heading_checks(section) + lines
}

// A row's lines, below its own cautions.
fn Writer.checked_row(self, section: Section, row: Row) -> List<Text> {
  claim result == @row_checks(section, row) + @row_lines(row)
  claim every line in result { not line.has('\n') }
  claim acted_on(result) == active_lines(row, @groups)

  @row_checks(section, row) + @row_lines(row)
}

fn Writer.heading_checks(self, section: Section) -> List<Text> {
  check_lines(@noted.all.filter(it => it.place == :under_heading(section.id)))
}

fn Writer.row_checks(self, section: Section, row: Row) -> List<Text> {
  check_lines(@noted.for_job(section.origin_of(row)).filter(it => it.place == :above_jobs))
}

fn check_lines(noted: [Caution]) -> List<Text> {
  claim every line in result { is_comment(line) }

  noted.map(caution => "# CHECK: {caution.text}")
}

fn Writer.row_lines(self, row: Row) -> List<Text> {
  // Nothing that was pasted is dropped, even if it can't be converted.
  claim match row {
    :kept(line) => result == [line.text]
    :skipped(line) => result == ["# NOT CONVERTED: " + line.source]
    :shifted(job) => result == @comments_on(job) + @job_lines(job, @groups.lines_at(job))
  }

  claim every line in result { not line.has('\n') }
  claim acted_on(result) == active_lines(row, @groups)

  match row {
    :kept(line) => [line.text]
    :skipped(line) => ["# NOT CONVERTED: {line.source}"]
    :shifted(job) => @comments_on(job) + @job_lines(job, @groups.lines_at(job))
  }
}

// The lines that were checked are the ones that are written, each with the job's own command.
fn Writer.job_lines(self, job: ShiftedJob, lines: [Schedule]) -> List<Text> {
  spec plain = lines.map(line => line.text() + " " + job.pasted.command)
  claim if not @is_describing { result == plain }

  // If they're described, each comes directly below its own description.
  claim if @is_describing {
    result.size == 2 * lines.size and every i, line in lines {
      result[2 * i] == "# " + describe(line) and result[2 * i + 1] == plain[i]
    }
  }

  // No description can spill out of its comment, so cron acts on the same lines either way.
  claim every line in result { not line.has('\n') }
  claim acted_on(result) == plain

  if not @is_describing { return lines.map(line => job.pasted.line_with(line)) }
  lines.flat_map(line => ["# {describe(line)}", job.pasted.line_with(line)])
}

// A job that isn't always exact opens with its warning, whether or not its lines are described.
fn Writer.comments_on(self, job: ShiftedJob) -> List<Text> {
  claim every line in result { is_comment(line) }
  claim result
    == (if @is_describing { warning_comment(job) } else { was_comment(job) })
      + no_runs_comment(job)
      + join_comments(job, @groups)

  opening = if @is_describing { warning_comment(job) } else { was_comment(job) }
  opening + no_runs_comment(job) + join_comments(job, @groups)
}

fn warning_comment(job: ShiftedJob) -> List<Text> {
  claim result.size == Int(job.conversion.verdict() != :exact)
  claim if warning(job.conversion) is some(words) { result[0] == "# " + words }

  words = warning(job.conversion) else return []
  ["# {words}"]
}

// A job with neither a warning nor a line needs none, since its NO RUNS comment quotes it.
fn was_comment(job: ShiftedJob) -> List<Text> {
  spec has_lines = job.conversion.rewrite.lines.size > 0
  claim result.size == Int(job.conversion.verdict() != :exact or has_lines)
  claim every line in result {
    line == match warning(job.conversion) {
      none => "# Was " + job.pasted.timing
      some(words) => "# Was " + job.pasted.timing + "  " + words
    }
  }

  was = "# Was {job.pasted.timing}"
  if warning(job.conversion) is some(words) { return ["{was}  {words}"] }
  if job.conversion.rewrite.lines.is_empty() { [] } else { [was] }
}

// A job that needs no lines would otherwise vanish, along with its command.
fn no_runs_comment(job: ShiftedJob) -> List<Text> {
  claim result.size == Int(job.conversion.rewrite.lines.size == 0)
  claim every line in result {
    line == "# NO RUNS IN {job.conversion.year()}: " + job.source
  }

  if not job.conversion.rewrite.lines.is_empty() { return [] }
  ["# NO RUNS IN {job.conversion.year()}: {job.source}"]
}

fn join_comments(job: ShiftedJob, groups: Groups) -> List<Text> {
  claim every line in result { is_comment(line) }

  // A job has a comment just when its group's lines stand for its own.
  claim (result.size > 0) == (groups.group_of(job) is some(it) and it.join.lines is not none)

  group = groups.group_of(job) else return []
  if group.join.lines is none { return [] }
  if not group.is_led_by(job) { return ["# JOINED: with {place_text(group.jobs[0])}"] }

  joined = "# JOINED: with {with_and(group.jobs[1..].map(place_text))}"
  if group.join.runs_once() { [joined, "# RUN ONCE: {dropped_text(group.join)}"] } else { [joined] }
}

fn warning(conversion: Conversion) -> Text? {
  claim match conversion.verdict() {
    :exact => result is none
    :exact_this_year => conversion.later_drift is some(drift)
      and result == "REVISIT BEFORE {drift.year}, when it " + change_summary(drift.differences)
    :inexact =>
      result == "NOT EXACT: {change_summary(conversion.differences)} in {conversion.year()}"
  }

  if conversion.verdict() == :inexact {
    return "NOT EXACT: {change_summary(conversion.differences)} in {conversion.year()}"
  }

  drift = try conversion.later_drift
  "REVISIT BEFORE {drift.year}, when it {change_summary(drift.differences)}"
}

spec fn is_comment(line: [u8]) -> Bool { line.size > 0 and line[0] == '#' and not line.has('\n') }

spec fn is_ignored(line: [u8]) -> Bool { line.size == 0 or line[0] == '#' }

spec fn acted_on(lines: [[u8]]) -> [[u8]] { lines.filter(line => not is_ignored(line)) }

// The lines that cron should act on for a row.
spec fn active_lines(row: Row, groups: Groups) -> [[u8]] {
  match row {
    :kept(line) => if is_ignored(line.text) { [] } else { [line.text] }
    :skipped(_) => []
    :shifted(it) => groups.lines_at(it).map(line => line.words.join(" ") + " " + it.pasted.command)
  }
}

proof fn acted_on_each<T: Exact>(parts: [T], written: fn(T) -> [[u8]], active: fn(T) -> [[u8]]) {
  require every part in parts { acted_on(written(part)) == active(part) }
  claim acted_on(parts.flat_map(written)) == parts.flat_map(active)

  if parts.size > 0 { acted_on_each(parts[..parts.size - 1], written, active) }
}
