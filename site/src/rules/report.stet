// Every server's lines, with each job converted.
import ./clock { Offset, Year }
import ./conversion { Basis, Conversion, Request }
import ./crontab { Job, Problem, SourceLine, has_no_time, is_below_zone, read_crontab, sets_zone }
import ./fleet { Fleet, Server }
import ./groups { Groups }
import ./memo { Memo }
import ./schedule { Schedule }
import ./settings { Setting, Settings, no_settings, setting_on }

pub type Report {
  pub readonly target: Offset,
  pub readonly year: Year,
  pub readonly sections: List<Section>,
  // There are none while joining is off.
  pub readonly groups: Groups,
}

pub type Section {
  pub readonly key id: Int,
  pub readonly title: Text,
  pub readonly offset: Offset,
  pub readonly rows: List<Row>,
}
  claim not @title.has('\n')

pub type Row =
  | kept(SourceLine)  // It has no time in it, and is copied as it is.
  | shifted(ShiftedJob)
  | skipped(SkippedLine)

// Where a line was pasted.
pub type Origin {
  pub readonly server_id: Int,
  pub readonly server_title: Text,
  pub readonly line_number: Int,
}
  claim not @server_title.has('\n')

pub type ShiftedJob {
  pub readonly key id: Text,
  pub readonly origin: Origin,
  pub readonly source: Text,
  pub readonly pasted: Job,
  pub readonly conversion: Conversion,
  // Those at its place in the merged crontab, including any that it inherits from another server.
  pub readonly settings: Settings,
}
  claim @pasted.is_read_from(@source) and not @source.has('\n')

pub type SkippedLine {
  pub readonly key line_number: Int,
  pub readonly source: Text,
  pub readonly problem: Problem,
}
  claim not @source.has('\n')

// `year` is the previewed one.
pub fn report_on(fleet: Fleet, year: Year, current_year: Year, memo: Memo = Memo.of([])) -> Report {
  // It has every server, and every line that was pasted there, once each and in order.
  claim result.target == fleet.target and result.year == year
  claim result.sections.size == fleet.servers.size
  claim every i, section in result.sections {
    section.is_for(fleet.servers[i], Basis { target: fleet.target, year, current_year })
  }

  // Each job has the settings that the lines above it in the merged crontab leave in force.
  claim every i, section in result.sections {
    have_settings(section.rows, set_by(result.sections[..i]))
  }

  claim if fleet.is_joining {
    result.groups.are_for(result.jobs(), fleet.run_once, year)
  } else {
    result.groups.by_kind.is_empty()
  }

  basis = Basis { target: fleet.target, year, current_year }
  var sections = List<Section>(), settings = no_settings
  for done, server in fleet.servers {
    invariant sections.size == done and settings.are_left_by(set_by(sections))
    invariant every i, section in sections { section.is_for(fleet.servers[i], basis) }
    invariant every i, section in sections { have_settings(section.rows, set_by(sections[..i])) }

    var rows = List<Row>()
    for at, line in read_crontab(server.crontab) {
      invariant rows.size == at and settings.are_left_by(set_by(sections) + set_in(rows))
      invariant every i, row in rows { row.is_for(i, server, basis) }
      invariant have_settings(rows, set_by(sections))

      rows.push(row_for(line, settings, server, basis, memo))
      settings = settings.after(line)
    }

    sections.push(Section { id: server.id, title: server.title(), offset: server.offset, rows })
  }

  groups = if fleet.is_joining {
    Groups.of(jobs_in(sections), fleet.run_once, year, memo)
  } else {
    Groups.empty()
  }

  Report { target: fleet.target, year, sections, groups }
}

fn row_for(line: SourceLine, settings: Settings, server: Server, basis: Basis, memo: Memo) -> Row {
  // Each job is checked as its own schedule, on its own server's clock, against the chosen year.
  claim if line.entry is :job(job) {
    result is :shifted(it)
      and it.pasted == job
      and it.conversion.request == Request {
        original: job.schedule,
        from: server.offset,
        is_fitted: server.fitted.has(line.text),
        basis,
      }
  }

  if line.entry is :unreadable(problem) {
    return :skipped(SkippedLine { line_number: line.number, source: line.text, problem })
  }

  :job(job) = line.entry else return :kept(line)
  is_fitted = server.fitted.has(line.text)
  request = Request { original: job.schedule, from: server.offset, is_fitted, basis }
  :shifted(ShiftedJob {
    id: "{server.id}-{line.number}",
    origin: Origin { server_id: server.id, server_title: server.title(), line_number: line.number },
    source: line.text,
    pasted: job,
    conversion: memo.convert(request),
    settings,
  })
}

pub spec fn Section.is_for(self, server: Server, basis: Basis) -> Bool {
  texts = server.crontab.lines()
  @id == server.id
    and @offset == server.offset
    and @rows.size == texts.size
    and every i, row in @rows { row.is_for(i, server, basis) }
}

spec fn Row.is_for(self, i: Int, server: Server, basis: Basis) -> Bool {
  texts = server.crontab.lines()
  0 <= i < texts.size and match self {
    // A line that has a time in it is never copied to the new clock as it is.
    :kept(line) => line.text == texts[i] and has_no_time(texts[i]) and not sets_zone(texts[i])
    :skipped(line) => line.source == texts[i] and line.line_number == i + 1
    :shifted(it) => it.source == texts[i]
      and it.origin.line_number == i + 1
      and it.origin.server_id == server.id
      and it.pasted.is_read_from(texts[i])
      and not is_below_zone(texts, i)
      and it.conversion.request == Request {
        original: it.pasted.schedule,
        from: server.offset,
        is_fitted: server.fitted.has(it.source),
        basis,
      }
  }
}

spec fn set_in(rows: [Row]) -> [Setting] {
  rows.filter_map(row => if row is :kept(line) { setting_on(line) } else { none })
}

spec fn set_by(sections: [Section]) -> [Setting] {
  sections.flat_map(section => set_in(section.rows))
}

spec fn have_settings(rows: [Row], above: [Setting]) -> Bool {
  every i, row in rows {
    if row is :shifted(job) { job.settings.are_left_by(above + set_in(rows[..i])) }
  }
}

pub fn Section.origin_of(self, row: Row) -> Origin {
  line_number = match row {
    :kept(line) => line.number
    :shifted(job) => return job.origin
    :skipped(line) => line.line_number
  }

  Origin { server_id: @id, server_title: @title, line_number }
}

pub fn Section.jobs(self) -> List<ShiftedJob> {
  @rows.filter_map(row => if row is :shifted(job) { job } else { none })
}

pub fn Section.skipped(self) -> List<SkippedLine> {
  @rows.filter_map(row => if row is :skipped(line) { line } else { none })
}

fn jobs_in(sections: [Section]) -> List<ShiftedJob> { sections.flat_map(section => section.jobs()) }

pub fn Report.jobs(self) -> List<ShiftedJob> { jobs_in(@sections) }

// The new lines that it has if it isn't joined.
pub fn ShiftedJob.lines(self) -> List<Schedule> { @conversion.rewrite.lines }

pub data Totals {
  jobs: Int,
  lines: Int,
  exact: Int,
  exact_this_year: Int,
  inexact: Int,
  skipped: Int,
}

pub fn Report.totals(self) -> Totals {
  // Each job is counted once, under its own verdict.
  claim result.exact + result.exact_this_year + result.inexact == result.jobs
  claim result.jobs == @jobs().size
    and result.exact == @jobs().count(job => job.conversion.verdict() == :exact)
    and result.inexact == @jobs().count(job => job.conversion.verdict() == :inexact)

  jobs = @jobs()
  verdicts = jobs.map(job => job.conversion.verdict())
  Totals {
    jobs: jobs.size,
    lines: jobs.sum(job => @groups.lines_at(job).size),
    exact: verdicts.count(verdict => verdict == :exact),
    exact_this_year: verdicts.count(verdict => verdict == :exact_this_year),
    inexact: verdicts.count(verdict => verdict == :inexact),
    skipped: @sections.sum(section => section.skipped().size),
  }
}
