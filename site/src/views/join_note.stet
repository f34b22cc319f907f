// What a job's card says about joining.
import ../rules/clock { day_of, time_text }
import ../rules/groups { Reason }
import ../rules/report { ShiftedJob }
import ../rules/standing { Membership }
import ../rules/wording { day_text, with_and }
import ../workspace

pub view GroupNote(shifted: ShiftedJob, group: Membership, on.fold) {
  <div class="joining">
    if not group.lines.is_empty() {
      <p><b>"Joined"</b>" with {group.others}."</p>
    } else if group.together is none {
      <p><b>"Not joined"</b>" with {group.others}, since that would save no line."</p>
    } else {
      <p><b>"Not joined"</b>" with {group.others}, since two copies may be deliberate."</p>
    }
    if group.is_long {
      <button class="link" aria-expanded={group.is_unfolded} on.click={on.fold()}>
        if group.is_unfolded { "Show less of the group" } else { "Show the whole group" }
      </button>
    }
    if group.together is some(time) {
      <p>
        "Jobs in this group first start together on {day_text(day_of(time))} at {time_text(time)}."
      </p>
      <div class="once">
        <label>
          <input
            type="checkbox"
            role="switch"
            checked={group.dropped is not none}
            on.change={workspace.set_run_once(shifted, checked)}
          />
          "Run once"
        </label>
        <small>
          {group.dropped else "This joins them, and starts the command once in such a minute."}
        </small>
      </div>
    }
  </div>
}

pub view ApartNote(reason: Reason) {
  <div class="joining">
    <p><b>"Not joined"</b>", since {reason_text(reason)}."</p>
  </div>
}

fn reason_text(reason: Reason) -> Text {
  match reason {
    :not_plain_exact => "it isn't exact in every year"
    :has_no_runs => "it never runs"
    :needs_both => "it needs both a date and a weekday"
    :no_partner => "no other job with this command can be joined"
    :other_settings([name]) => "{name} differs between the jobs with this command"
    :other_settings(names) => "{with_and(names)} differ between the jobs with this command"
  }
}
