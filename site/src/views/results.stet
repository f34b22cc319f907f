// The totals, and the tabs that hold the details.
import widgets/tabs
import ../rules/cautions { Cautions, cautions, unconverted_notes }
import ../rules/report { Report, ShiftedJob, Totals }
import ../rules/standing { Standing, standings }
import ../workspace
import ./crontab_panel { CrontabPanel }
import ./job_card { JobCard }
import ./year_panel { YearPanel }

table Tab | title: Str {
  jobs    | "Jobs"
  year    | "Year of runs"
  crontab | "New crontab"
}

pub view Results(report: Report) {
  var tab = Tab.jobs
  var previewed_job = ""
  var is_filtered = false
  live totals = report.totals()

  fn preview(job_id: Str) {
    (@tab, @previewed_job) = (:year, job_id)
    Window.focus("previewed-job")
  }

  <section aria-labelledby="results-title">
    <Summary totals={@totals} year={report.year}/>
    <label>
      <input
        type="checkbox"
        role="switch"
        checked={workspace.fleet.is_joining}
        on.change={workspace.set_joining(checked)}
      />
      "Join lines with the same command"
    </label>
    <tabs.Tabs
      id="results"
      aria-label="Results"
      items={Tab.all}
      selected={@tab}
      on.select={@tab = value}
    >
      view label(item) { {item.title} }
    </tabs.Tabs>
    <tabs.Panel id="results">
      match @tab {
        :jobs => <Jobs report={report} is_filtered={edit @is_filtered} on.preview={preview(value)}/>
        :year => <YearPanel report={report} job_id={edit @previewed_job}/>
        :crontab => <CrontabPanel report={report}/>
      }
    </tabs.Panel>
  </section>
}

view Summary(totals: Totals, year: Int) {
  <header>
    <h2 id="results-title">
      "{totals.jobs.with_noun("job")} in {totals.lines.with_noun("new line")}"
    </h2>
    <ul class="totals">
      if totals.exact > 0 { <li class="verdict-exact">"{totals.exact} exact"</li> }
      if totals.exact_this_year > 0 {
        <li class="verdict-exact_this_year">
          "{totals.exact_this_year} exact in {year} but not always"
        </li>
      }
      if totals.inexact > 0 {
        <li class="verdict-inexact">"{totals.inexact} not exact"</li>
      }
      if totals.skipped > 0 {
        <li class="verdict-inexact">"{totals.skipped.with_noun("line")} not converted"</li>
      }
    </ul>
  </header>
}

view Jobs(report: Report, edit is_filtered: Bool, on.preview: Text) {
  var unfolded = Set<Text>()
  live jobs = report.jobs()
  live noted = cautions(report)
  live unconverted = unconverted_notes(report)
  live standing = standings(@jobs, report.groups, @unfolded)
  live shown =
    @jobs.filter(job => not @is_filtered or needs_attention(job, @noted, @standing[job.id]))

  if not @jobs.is_empty() or not @unconverted.is_empty() {
    <div class="filter">
      <label>
        <input type="checkbox" role="switch" checked={edit @is_filtered}/>
        "Show only jobs that need attention"
      </label>
      <small role="status">
        if @is_filtered { "Showing {@shown.size} of {@jobs.size.with_noun("job")}" }
      </small>
    </div>
  }
  if @is_filtered and not @unconverted.is_empty() {
    <ul class="unconverted" aria-label="Lines that weren't converted">
      for i, note in @unconverted key i { <li>{note}</li> }
    </ul>
  }
  <div class="jobs">
    for job in @shown {
      <JobCard
        shifted={job}
        cautions={@noted.for_job(job.origin)}
        standing={@standing[job.id]}
        on.fold={if not @unfolded.add(job.id) { @unfolded.swap_remove(job.id) }}
        on.preview={on.preview(job.id)}
      />
    }
    if @jobs.is_empty() {
      <div class="empty">
        <h3>"No jobs yet"</h3>
        <p>
          "Paste a line such as "
          <code>"30 2 * * 1 /opt/backup"</code>
          " into a server, and choose its clock."
        </p>
      </div>
    } else if @shown.is_empty() and @unconverted.is_empty() {
      <div class="empty"><h3>"No job needs attention"</h3></div>
    }
  </div>
}

fn needs_attention(job: ShiftedJob, noted: Cautions, standing: Standing) -> Bool {
  job.conversion.verdict() != :exact
    or not noted.for_job(job.origin).is_empty()
    or standing.offers_run_once()
}
