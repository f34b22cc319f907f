// Writes the one crontab that replaces all the others.
import ./clock { offset_text }
import ./conversion { Conversion }
import ./report { Report, Row, Section, ShiftedJob }
import ./wording { change_summary }

pub fn merged_crontab(report: Report) -> Text {
  heading =
    "# For a server whose clock is {offset_text(report.target)}. Checked against {report.year}."
  lines = [heading] + report.sections.flat_map(section => section_lines(section))

  // Cron ignores a last line that doesn't end.
  lines.join("\n") + "\n"
}

fn section_lines(section: Section) -> List<Text> {
  heading = "# ===== From {section.title}, which was on {offset_text(section.offset)} ====="
  ["", heading] + section.rows.flat_map(row => row_lines(row))
}

fn row_lines(row: Row) -> List<Text> {
  match row {
    :kept(line) => [line.text]
    :skipped(line) => ["# NOT CONVERTED: {line.source}"]
    :shifted(job) => comments_on(job) + job_lines(job)
  }
}

// The lines that were checked are the ones that are written, each with the job's own command.
pub fn job_lines(shifted: ShiftedJob) -> List<Text> {
  claim result
    == shifted.conversion.rewrite.lines.map(line => line.text() + " " + shifted.job.command)

  shifted.conversion.rewrite.lines.map(line => shifted.job.line_with(line))
}

fn comments_on(shifted: ShiftedJob) -> List<Text> {
  conversion = shifted.conversion
  was = "# Was {shifted.job.timing}{warning(conversion)}"
  if not conversion.rewrite.lines.is_empty() { return [was] }

  // A job that needs no lines would otherwise vanish, along with its command.
  no_runs = "# NO RUNS IN {conversion.year()}: {shifted.source}"
  if conversion.verdict() == :exact { [no_runs] } else { [was, no_runs] }
}

fn warning(conversion: Conversion) -> Text {
  if conversion.verdict() == :inexact {
    return "  NOT EXACT: {change_summary(conversion.differences)} in {conversion.year()}"
  }

  drift = conversion.drift else return ""
  "  REVISIT BEFORE {drift.year}, when it {change_summary(drift.differences)}"
}
