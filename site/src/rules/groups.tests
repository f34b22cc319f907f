import ./builders { report_for }
import ./fleet { Fleet }
import ./joinable { joining }

// For each job, the line that its group begins on, or why it's in none.
fn standings(tokyo: Str) -> Text {
  report = report_for(joining([(:tokyo, tokyo)]))
  report.jobs().map(job => standing(report.groups, job)).join(", ")
}

fn standing(groups: Groups, job: ShiftedJob) -> Text {
  if groups.group_of(job) is some(group) { return "{group.jobs[0].line_number}" }

  match groups.why_apart(job) else return "-" {
    :not_plain_exact => "inexact"
    :has_no_runs => "no runs"
    :needs_both => "both"
    :no_partner => "alone"
    :other_settings(names) => names.join("+")
  }
}

test standings {
  "@daily a\n@weekly b\n@hourly a\n0 12 * * *\tb"          => "1, 2, 1, 2"
  "@daily a\n@daily a \n@daily A\n@reboot a\n61 * * * * a" => "-, -, -"
  "@monthly a\n0 1 * 3 1 a\n@daily a\n@weekly a"           => "inexact, inexact, 3, 3"
  "@monthly a\n@monthly b"                                 => "-, -"
  "0 12 30 2 * a\n@daily a"                                => "no runs, alone"
  "0 12 29 2 * a\n@daily a"                                => "1, 1"
  "0 12 */2 * 1 a\n0 12 1 * */2 a\n@daily a"               => "both, both, alone"
  "0 12 */2 * * a\n0 12 1 * 1 a\n0 12 1-31 * */2 a"        => "1, 1, 1"
  "A=1\n@daily a\nA=2\n@daily a\nA=1\n@daily a"            => "2, A, 2"
  "C=1\n@daily a\nB=1\n@daily a\nA=1\n@daily a"            => "A+B, A+B, A+B"
  "@daily a\nA=1\n@monthly a"                              => "alone, inexact"
}

test "while joining is off there are no groups, and Run once does nothing" {
  fleet = joining([(:tokyo, "@daily a\n@daily a\n@monthly a")], run_once: ["a"])
  expect report_for(fleet).totals().lines == 4

  report = report_for(Fleet { ..fleet, is_joining: false })
  expect report.jobs().map(job => standing(report.groups, job)) == ["-", "-", "-"]
  expect report.totals().lines == 5
}

test "a remembered join isn't used for another year, or once Run once has changed" {
  crontab = "0 0 1 1 * y\n0 0 * * 1 y"
  earlier = report_for(joining([(:london, crontab)], run_once: ["y"]))
  fleet = joining([(:london, crontab)], run_once: [each("x", "y")])
  year = Year(each(2027, 2029, 2030))
  expect report_for(fleet, current: year, memo: Memo.of([], joins: earlier.groups.joins()))
    == report_for(fleet, current: year)
}
