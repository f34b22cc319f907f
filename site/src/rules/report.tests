import ./builders { report_for }
import ./pasted { Kind, Pastes, fleet_of }

fn told(row: Row) -> (Kind, Text) {
  match row {
    :kept(line) => (:copied, line.text)
    :shifted(job) => (:job, job.source)
    :skipped(line) => (:refused, line.source)
  }
}

test "each pasted line is copied, shifted or refused as its kind calls for, and counted once" (
  pastes: Pastes,
  target: Offset,
  year: Year,
) {
  set_time_limit(120s)
  report = report_for(fleet_of(pastes, target), current: year)
  var all = List<(Kind, Text)>()
  for i, paste in pastes {
    lines = List.filled_by(paste.lines.size, at => (paste.kind_at(at), Text(paste.lines[at].text)))
    expect report.sections[i].rows.map(told) == lines
    all.append(lines)
  }

  expect report.jobs().map(job => (Kind.job, job.source)) == all.filter(line => line.0 == :job)
  expect report.totals().jobs == all.count(line => line.0 == :job)
  expect report.totals().skipped == all.count(line => line.0 == :refused)
  expect Set.of(report.jobs().map(job => job.id)).size == report.jobs().size
}

test "what's remembered from one report doesn't change the next" (
  pastes: Pastes,
  target: Offset,
  year: Year,
) {
  set_time_limit(120s)
  fleet = fleet_of(pastes, target)
  earlier = report_for(fleet, current: year).jobs()
    + report_for(Fleet { ..fleet, target: 0 }, current: year).jobs()
    + report_for(fleet, current: 2028).jobs()
    + report_for(fleet, current: 2000, previewed: year).jobs()
  expect report_for(fleet, current: year, memo: Memo.of(earlier.map(job => job.conversion)))
    == report_for(fleet, current: year)
}
