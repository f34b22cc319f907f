// What a job's card says about joining.
import ../rules/clock { day_of, time_text }
import ../rules/groups { Group, Reason }
import ../rules/report { ShiftedJob }
import ../rules/wording { day_text, dropped_text, places_text, with_and }
import ../workspace

pub view GroupNote(shifted: ShiftedJob, group: Group) {
  join = group.join
  others = places_text(group.jobs.filter(job => job.id != shifted.id))

  <div class="joining">
    if join.lines is not none {
      <p><b>"Joined"</b>" with {others}."</p>
    } else if join.together is none {
      <p><b>"Not joined"</b>" with {others}, since that would save no line."</p>
    } else {
      <p><b>"Not joined"</b>" with {others}, since two copies may be deliberate."</p>
    }
    if join.together is some(time) {
      <p>
        "Jobs in this group first start together on {day_text(day_of(time))} at {time_text(time)}."
      </p>
      <div class="once">
        <label>
          <input
            type="checkbox"
            role="switch"
            checked={join.runs_once()}
            on.change={workspace.set_run_once(shifted, checked)}
          />
          "Run once"
        </label>
        <small>
          if join.runs_once() {
            {dropped_text(join)}
          } else {
            "This joins them, and starts the command once in such a minute."
          }
        </small>
      </div>
    }
  </div>
}

pub view ApartNote(reason: Reason) {
  <div class="joining">
    <p><b>"Not joined"</b>", since {reason_text(reason)}."</p>
  </div>
}

fn reason_text(reason: Reason) -> Text {
  match reason {
    :not_plain_exact => "it isn't exact in every year"
    :has_no_runs => "it never runs"
    :needs_both => "it needs both a date and a weekday"
    :no_partner => "no other job with this command can be joined"
    :other_settings([name]) => "{name} differs between the jobs with this command"
    :other_settings(names) => "{with_and(names)} differ between the jobs with this command"
  }
}
