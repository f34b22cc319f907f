// A year of the new lines' runs, for all the jobs or for one.
import ../rules/clock { offset_text }
import ../rules/groups { Groups }
import ../rules/preview { DayTotal, daily_totals, notable_day }
import ../rules/report { Report }
import ../rules/wording { origin_text, total_text }
import ./calendar { Calendar }
import ./day_detail { DayDetail }
import ./hues { hue_of }

// `job_id` is the job to show. If it's empty, or that job has gone, they're all shown.
pub view YearPanel(report: Report, edit job_id: Text) {
  var picked_day: Int? = none

  live all_jobs = report.jobs()
  live chosen = @all_jobs.first_where(job => job.id == @job_id)
  live jobs = @all_jobs.filter(job => @chosen is none or job.id == @job_id)
  live groups = if @chosen is none { report.groups } else { Groups.empty() }
  live totals = daily_totals(@jobs, report.year, groups: @groups)
  live day = @totals.first_where(total => @picked_day == total.day)?.day else notable_day(@totals)
  live whole_year = DayTotal {
    day: 0,
    runs: @totals.sum(total => total.runs),
    gained: @totals.sum(total => total.gained),
    lost: @totals.sum(total => total.lost),
  }

  <div class="year-panel hue-of-{@chosen.map(job => hue_of(job.origin.server_id)) else 0}">
    <header>
      <h3>"{report.year} on {offset_text(report.target)}: {total_text(@whole_year)}"</h3>
      <select
        id="previewed-job"
        aria-label="Job to preview"
        value={@chosen?.id else ""}
        on.change={
          @job_id = value
          @picked_day = none
        }
      >
        <option value="">"All jobs"</option>
        for job in @all_jobs {
          <option value={job.id}>
            "{origin_text(job.origin)}: {job.pasted.command.first_chars(60)}"
          </option>
        }
      </select>
    </header>
    <Calendar totals={@totals} selected={@day} on.select={@picked_day = value}/>
    <DayDetail jobs={@jobs} groups={@groups} day={@day}/>
  </div>
}
