// The runs that a rewrite gains or loses.
import fields
import extra/data_table
import ../rules/audit { Difference, Rewrite }
import ../rules/clock { offset_text }
import ../rules/wording { moment_text }

const page_size = 10

data ChangedRun { time: Int, is_lost: Bool }
ChangedRun is fields.Fields

pub view DifferenceTable(differences: [Difference], rewrite: Rewrite) {
  var query = data_table.Query { page_size }
  live runs = differences.map(it => ChangedRun { time: it.time, is_lost: it.lost() > 0 })
  live columns = [
    data_table.column("change", "Run", has_data: false),
    data_table.column("new", "New clock ({offset_text(rewrite.to)})", has_data: false),
    data_table.column("old", "Old clock ({offset_text(rewrite.from)})", has_data: false),
  ]
  live table =
    data_table.table(@runs, run => "{run.time}", @columns, @query, on.query: @query = value)

  <data_table.Table table={@table} label="Runs gained or lost" class="runs" cards={false}>
    view cell(run, field) {
      match field {
        "change" => <ChangeMark is_lost={run.is_lost}/>
        "new" => "{moment_text(run.time)}"
        else => "{moment_text(run.time - rewrite.to + rewrite.from)}"
      }
    }
  </data_table.Table>
  if @runs.size > page_size { <data_table.Footer table={@table}/> }
}

pub view ChangeMark(is_lost: Bool) {
  if is_lost { <b class="lost">"− Lost"</b> } else { <b class="gained">"+ Gained"</b> }
}
