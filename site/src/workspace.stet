// The page's state, and the fields that are tied to it.
import time
import ./rules/clock { Offset, Year, date_of }
import ./rules/example { example }
import ./rules/report { ShiftedJob, report_on }
import ./views/server_card { ServerCard }

pub var fleet = example
pub var year: Year = time.date(Clock.now()).year.clamp(2000, 2099)

pub live report = report_on(@fleet, @year)

pub fn set_target(offset: Offset) { @fleet.target = offset }

pub fn set_year(year: Int) {
  if Year.of(year) is some(valid) { @year = valid }
}

pub fn add_server() -> Int { @fleet.add_server() }

pub fn set_fitted(job: ShiftedJob, is_fitted: Bool) { @fleet.set_fitted(job.server_id, job.source, is_fitted) }

pub view ServerCards() {
  for i, section in @report.sections {
    <ServerCard server={edit @fleet.servers[i]} skipped={section.skipped()}/>
  }
}
