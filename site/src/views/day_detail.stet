// One day's runs: a lane for each job, and then every run in order.
import fields
import extra/data_table
import ../rules/clock { minute_of, time_text }
import ../rules/groups { Groups }
import ../rules/preview { Change, Run, runs_on }
import ../rules/report { Origin, ShiftedJob }
import ../rules/wording { day_text, moment_text }
import ./day_ruler { Scale, Ticks }
import ./differences { ChangeMark }
import ./hues { hue_of }

const page_size = 10

data Lane {
  key id: Text,
  command: Text,
  origin: Origin,
  hue: Int,
  shift: Int,
  runs: List<Run>,
  // If its group runs once, this is the id of that group's first job.
  leader: Text?,
}

// `lane` is a position in the day's lanes. A shared start is listed under the first lane that has
// it.
data ListedRun { time: Int, lane: Int, is_gained: Bool, is_lost: Bool }
ListedRun is fields.Fields

pub view DayDetail(jobs: [ShiftedJob], groups: Groups, day: Int) {
  live lanes = jobs.map(job => lane_for(job, groups, day)).filter(lane => not lane.runs.is_empty())

  <section aria-labelledby="day-title">
    <h3 id="day-title">{day_text(day)}</h3>
    if @lanes.is_empty() {
      <p class="muted">"Nothing runs on this day."</p>
    } else {
      <Lanes lanes={@lanes}/>
      <RunTable key={day} lanes={@lanes}/>
    }
  </section>
}

fn lane_for(shifted: ShiftedJob, groups: Groups, day: Int) -> Lane {
  rewrite = shifted.conversion.rewrite
  Lane {
    id: shifted.id,
    command: shifted.pasted.command,
    origin: shifted.origin,
    hue: hue_of(shifted.origin.server_id),
    shift: Int(rewrite.to) - rewrite.from,
    runs: runs_on(shifted.conversion, day),
    leader: if groups.group_of(shifted) is some(group) and group.join.runs_once() {
      group.jobs[0].id
    } else {
      none
    },
  }
}

view Lanes(lanes: [Lane]) {
  <div class="lanes" aria-hidden="true">
    <span></span>
    <Scale shift={0}/>
    for lane in lanes {
      <code>{lane.command}</code>
      <div class="lane hue-of-{lane.hue}">
        for change in Change.all {
          <Ticks
            class="ticks-{change.name}"
            minutes={lane.runs.filter(run => run.change == change).map(run => minute_of(run.time))}
          />
        }
      </div>
    }
  </div>
}

view RunTable(lanes: [Lane]) {
  var query = data_table.Query { page_size }
  live runs = listed_runs(lanes)
  live columns = [
    data_table.column("new", "New clock", has_data: false),
    data_table.column("command", "Command", has_data: false),
    data_table.column("old", "On its old server", has_data: false),
  ]
  live table = data_table.table(
    @runs,
    run => "{run.time} {run.lane}",
    @columns,
    @query,
    on.query: @query = value,
  )

  <data_table.Table table={@table} label="The day's runs" class="runs" cards={false}>
    view cell(run, field) {
      lane = lanes.get(run.lane) else return
      match field {
        "new" => {
          "{time_text(run.time)} "
          if run.is_gained or run.is_lost { <ChangeMark is_lost={run.is_lost}/> }
        }
        "command" => <code>{lane.command}</code>
        else => <Origins time={run.time} lanes={sharers(lanes, lane, run.time)}/>
      }
    }
  </data_table.Table>
  if @runs.size > page_size { <data_table.Footer table={@table}/> }
}

// Jobs that share a start may be from one server, so they're told apart by their lines.
view Origins(time: Int, lanes: [Lane]) {
  for lane in lanes {
    <div>
      "{moment_text(time - lane.shift)} on {lane.origin.server_title}"
      if lanes.size > 1 { ", line {lane.origin.line_number}" }
    </div>
  }
}

// The lanes whose runs at this time are the same start as `lane`'s, including itself.
fn sharers(lanes: [Lane], lane: Lane, time: Int) -> List<Lane> {
  if lane.leader is none { return [lane] }
  lanes.filter(other => other.leader == lane.leader and other.runs.any(run => run.time == time))
}

fn listed_runs(lanes: [Lane]) -> List<ListedRun> {
  var listed = List<ListedRun>(), started = Map<Text, Set<Int>>()
  for i, lane in lanes {
    for run in lane.runs {
      if lane.leader is some(id) and not started.get_or_insert(id, Set()).add(run.time) { continue }

      listed.push(ListedRun {
        time: run.time,
        lane: i,
        is_gained: run.change == :gained,
        is_lost: run.change == :lost,
      })
    }
  }

  listed.sorted_by(run => run.time)
}
