// Writes the one crontab that replaces all the others.
import ./cautions { Caution, Cautions, cautions }
import ./clock { offset_text }
import ./conversion { Conversion }
import ./describe { describe }
import ./groups { Groups }
import ./report { Report, Row, Section, ShiftedJob }
import ./schedule { Schedule }
import ./wording { change_summary, dropped_text, place_text, with_and }
import ./words { joined_lines_read_back }

// With `is_describing`, each new line is put into words, in place of saying what its job was.
pub fn merged_crontab(report: Report, is_describing: Bool = false) -> Text {
  // After a heading come each server's lines, in order, and the last one ends.
  spec written = result.parts('\n')
  claim is_comment(written[0])
  claim written[1..]
    == report.sections.flat_map(
      section => section_lines(section, cautions(report), report.groups, is_describing)
    ) + [""]

  // Cron acts on nothing else, whatever a server is called or a refused line says, and on the same
  // lines in the same order whether or not they're described.
  claim acted_on(written) == report.sections.flat_map(
    section => section.rows.flat_map(row => active_lines(row, report.groups))
  )

  heading =
    "# For a server whose clock is {offset_text(report.target)}. Checked against {report.year}."
  (noted, groups) = (cautions(report), report.groups)
  lines = [heading]
    + report.sections.flat_map(section => section_lines(section, noted, groups, is_describing))

  proof joined_lines_read_back(lines)
  proof parts_join(lines.join("\n"), '\n', "")
  proof acted_on_each(
    report.sections,
    section => section_lines(section, noted, groups, is_describing),
    section => section.rows.flat_map(row => active_lines(row, groups)),
  )

  // Cron ignores a last line that doesn't end.
  lines.join("\n") + "\n"
}

fn section_lines(
  section: Section,
  noted: Cautions,
  groups: Groups,
  is_describing: Bool,
) -> List<Text> {
  claim result.size >= 2 and result[0] == "" and is_comment(result[1])
  claim result[2..]
    == heading_checks(section, noted) + section.rows.flat_map(
      row => row_checks(section, row, noted) + row_lines(row, groups, is_describing)
    )
  claim every line in result { not line.has('\n') }
  claim acted_on(result) == section.rows.flat_map(row => active_lines(row, groups))

  heading = "# ===== From {section.title}, which was on {offset_text(section.offset)} ====="
  lines = section.rows.flat_map(
    row => row_checks(section, row, noted) + row_lines(row, groups, is_describing)
  )
  proof acted_on_each(
    section.rows,
    row => row_checks(section, row, noted) + row_lines(row, groups, is_describing),
    row => active_lines(row, groups),
  )
  ["", heading] + heading_checks(section, noted) + lines
}

fn heading_checks(section: Section, noted: Cautions) -> List<Text> {
  check_lines(noted.all.filter(it => it.place == :under_heading(section.id)))
}

fn row_checks(section: Section, row: Row, noted: Cautions) -> List<Text> {
  check_lines(noted.for_job(section.origin_of(row)).filter(it => it.place == :above_jobs))
}

fn check_lines(noted: [Caution]) -> List<Text> {
  claim every line in result { is_comment(line) }

  noted.map(caution => "# CHECK: {caution.text}")
}

fn row_lines(row: Row, groups: Groups, is_describing: Bool) -> List<Text> {
  // Nothing that was pasted is dropped, even if it can't be converted.
  claim match row {
    :kept(line) => result == [line.text]
    :skipped(line) => result == ["# NOT CONVERTED: " + line.source]
    :shifted(job) => result
      == comments_on(job, is_describing)
        + join_comments(job, groups)
        + if is_describing {
          described_lines(job, groups.lines_at(job))
        } else {
          job_lines(job, groups)
        }
  }

  claim every line in result { not line.has('\n') }
  claim acted_on(result) == active_lines(row, groups)

  match row {
    :kept(line) => [line.text]
    :skipped(line) => ["# NOT CONVERTED: {line.source}"]
    :shifted(job) => {
      comments = comments_on(job, is_describing) + join_comments(job, groups)
      lines = if is_describing {
        described_lines(job, groups.lines_at(job))
      } else {
        job_lines(job, groups)
      }

      // These steps keep the proof quick.
      prove acted_on(comments).size == 0
      prove if not is_describing { acted_on(lines) == lines }
      prove acted_on(lines) == active_lines(row, groups)
      comments + lines
    }
  }
}

// The lines that were checked are the ones that are written, each with the job's own command.
pub fn job_lines(shifted: ShiftedJob, groups: Groups) -> List<Text> {
  claim result == groups.lines_at(shifted).map(line => line.text() + " " + shifted.pasted.command)
  claim every line in result { not is_ignored(line) and not line.has('\n') }

  groups.lines_at(shifted).map(line => shifted.pasted.line_with(line))
}

fn described_lines(shifted: ShiftedJob, lines: [Schedule]) -> List<Text> {
  // Each line comes directly below its own description.
  spec plain = lines.map(line => line.text() + " " + shifted.pasted.command)
  claim result.size == 2 * lines.size
  claim every i, line in lines {
    result[2 * i] == "# " + describe(line) and result[2 * i + 1] == plain[i]
  }

  // No description can spill out of its comment, so cron acts on just what it would without them.
  claim every line in result { not line.has('\n') }
  claim acted_on(result) == plain

  lines.flat_map(line => ["# {describe(line)}", shifted.pasted.line_with(line)])
}

fn comments_on(shifted: ShiftedJob, is_describing: Bool) -> List<Text> {
  claim every line in result { is_comment(line) }

  // A job that isn't always exact is introduced by its warning, even if its lines are described.
  // Any other is only introduced if it has lines, and they aren't described.
  spec has_lines = shifted.conversion.rewrite.lines.size > 0
  spec is_introduced = shifted.conversion.verdict() != :exact or (has_lines and not is_describing)
  claim result.size == Int(is_introduced) + Int(not has_lines)
  claim if is_introduced {
    result[0] == match warning(shifted.conversion) {
      none => "# Was " + shifted.pasted.timing
      some(words) if is_describing => "# " + words
      some(words) => "# Was " + shifted.pasted.timing + "  " + words
    }
  }

  claim if not has_lines {
    result[result.size - 1] == "# NO RUNS IN {shifted.conversion.year()}: " + shifted.source
  }

  conversion = shifted.conversion
  was = "# Was {shifted.pasted.timing}"
  var comments = List<Text>()
  if warning(conversion) is some(words) {
    comments.push(if is_describing { "# {words}" } else { "{was}  {words}" })
  } else if not is_describing and not conversion.rewrite.lines.is_empty() {
    comments.push(was)
  }

  // A job that needs no lines would otherwise vanish, along with its command.
  if conversion.rewrite.lines.is_empty() {
    comments.push("# NO RUNS IN {conversion.year()}: {shifted.source}")
  }

  comments
}

fn join_comments(shifted: ShiftedJob, groups: Groups) -> List<Text> {
  claim every line in result { is_comment(line) }

  // A job has a comment just when its group's lines stand for its own.
  claim (result.size > 0) == (groups.group_of(shifted) is some(it) and it.join.lines is not none)

  group = groups.group_of(shifted) else return []
  if group.join.lines is none { return [] }
  if not group.is_led_by(shifted) { return ["# JOINED: with {place_text(group.jobs[0])}"] }

  joined = "# JOINED: with {with_and(group.jobs[1..].map(place_text))}"
  if group.join.runs_once() { [joined, "# RUN ONCE: {dropped_text(group.join)}"] } else { [joined] }
}

fn warning(conversion: Conversion) -> Text? {
  claim match conversion.verdict() {
    :exact => result is none
    :exact_this_year => conversion.drift is some(drift)
      and result == "REVISIT BEFORE {drift.year}, when it " + change_summary(drift.differences)
    :inexact =>
      result == "NOT EXACT: {change_summary(conversion.differences)} in {conversion.year()}"
  }

  if conversion.verdict() == :inexact {
    return "NOT EXACT: {change_summary(conversion.differences)} in {conversion.year()}"
  }

  drift = try conversion.drift
  "REVISIT BEFORE {drift.year}, when it {change_summary(drift.differences)}"
}

spec fn is_comment(line: [u8]) -> Bool { line.size > 0 and line[0] == '#' and not line.has('\n') }

spec fn is_ignored(line: [u8]) -> Bool { line.size == 0 or line[0] == '#' }

spec fn acted_on(lines: [[u8]]) -> [[u8]] { lines.filter(line => not is_ignored(line)) }

// The lines that cron should act on for a row.
spec fn active_lines(row: Row, groups: Groups) -> [[u8]] {
  match row {
    :kept(line) => if is_ignored(line.text) { [] } else { [line.text] }
    :skipped(_) => []
    :shifted(it) => groups.lines_at(it).map(line => line.words.join(" ") + " " + it.pasted.command)
  }
}

proof fn acted_on_each<T: Exact>(parts: [T], written: fn(T) -> [[u8]], active: fn(T) -> [[u8]]) {
  require every part in parts { acted_on(written(part)) == active(part) }
  claim acted_on(parts.flat_map(written)) == parts.flat_map(active)

  if parts.size > 0 { acted_on_each(parts[..parts.size - 1], written, active) }
}
