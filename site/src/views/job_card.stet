// One job: what it was, what it becomes, and how well the two agree.
import icons { Icon }
import ../rules/cautions { Caution }
import ../rules/clock { offset_text }
import ../rules/conversion { Conversion, Verdict }
import ../rules/describe { Described, describe, with_reading }
import ../rules/obstacle { obstacle }
import ../rules/report { ShiftedJob }
import ../rules/standing { Standing }
import ../rules/wording { change_summary, origin_text }
import ../workspace
import ./day_ruler { DayRuler }
import ./differences { DifferenceTable }
import ./hues { hue_of }
import ./join_note { ApartNote, GroupNote }

pub view JobCard(
  shifted: ShiftedJob,
  cautions: [Caution],
  standing: Standing,
  on.fold,
  on.preview,
) {
  conversion = shifted.conversion

  <article class="job hue-of-{hue_of(shifted.origin.server_id)} verdict-{conversion.verdict().name}">
    <header>
      <div>
        <h3><code>{shifted.pasted.command}</code></h3>
        <p class="origin">{origin_text(shifted.origin)}</p>
      </div>
      <button
        class="ghost small"
        aria-label="Preview {origin_text(shifted.origin)}"
        on.click={on.preview()}
      >
        <Icon name={icons.calendar_days}/>"Preview"
      </button>
      <Badge conversion={conversion}/>
    </header>
    if not cautions.is_empty() { <Cautions cautions={cautions}/> }
    <BeforeAndAfter shifted={shifted} standing={standing}/>
    match standing {
      :alone => {}
      :apart(reason) => <ApartNote reason={reason}/>
      :grouped(group) => <GroupNote shifted={shifted} group={group} on.fold={on.fold()}/>
    }
    <DayRuler rewrite={conversion.rewrite}/>
    if conversion.verdict() != :exact { <Flag shifted={shifted}/> }
  </article>
}

view Badge(conversion: Conversion) {
  <span class="verdict" tabindex="0" data-tip={meaning(conversion.verdict())}>
    match conversion.verdict() {
      :exact => { <Icon name={icons.check}/> "Exact" }
      :exact_this_year => {
        <Icon name={icons.calendar_clock}/> "Exact in {conversion.year()}"
      }
      :inexact => { <Icon name={icons.triangle_alert}/> "Not exact" }
    }
  </span>
}

table meaning(verdict: Verdict) -> Str {
  :exact           => "It fires at the same instants as the original, once each, in every year."
  :exact_this_year => "It fires at the same instants as the original, once each, in the previewed year."
  :inexact         => "It gains or loses the runs that are listed below."
}

view Cautions(cautions: [Caution]) {
  <ul class="cautions" aria-label="Cautions">
    for i, caution in cautions key i {
      <li><Icon name={icons.circle_alert}/><span>{caution.text}</span></li>
    }
  </ul>
}

view BeforeAndAfter(shifted: ShiftedJob, standing: Standing) {
  rewrite = shifted.conversion.rewrite

  <dl>
    <div class="before">
      <dt>"Was, on {offset_text(rewrite.from)}"</dt>
      <dd><code>{shifted.pasted.timing}</code><small>{describe(rewrite.original)}</small></dd>
    </div>
    <div class="after">
      <dt>"Becomes, on {offset_text(rewrite.to)}"</dt>
      if standing is :grouped(group) and not group.lines.is_empty() {
        <NewLines lines={group.lines}/>
        if group.more_lines > 0 {
          <dd><small>"and {group.more_lines.with_noun("more line")}"</small></dd>
        }
      } else {
        <NewLines lines={rewrite.lines.map(with_reading)}/>
      }
      if rewrite.lines.is_empty() {
        <dd><small>"No lines, since it never runs in {shifted.conversion.year()}"</small></dd>
      }
    </div>
  </dl>
}

view NewLines(lines: [Described]) {
  for i, line in lines key i {
    <dd><code>{line.text}</code><small>{line.reading}</small></dd>
  }
}

view Flag(shifted: ShiftedJob) {
  conversion = shifted.conversion
  reason = obstacle(conversion.rewrite.original)

  <div class="flag">
    if conversion.later_drift is some(drift) {
      <p>
        <b>"It goes wrong in {drift.year}, when it {change_summary(drift.differences)}."</b>
        " {reason}"
      </p>
      <DifferenceTable differences={drift.differences} rewrite={conversion.rewrite}/>
    } else {
      <p><b>"It {change_summary(conversion.differences)} in {conversion.year()}."</b>" {reason}"</p>
      <DifferenceTable differences={conversion.differences} rewrite={conversion.rewrite}/>
    }
    if conversion.request.is_fitted or conversion.verdict() == :inexact {
      <div class="fit">
        <label>
          <input
            type="checkbox"
            role="switch"
            checked={conversion.request.is_fitted}
            on.change={workspace.set_fitted(shifted, checked)}
          />
          "Fit to {conversion.year()}'s dates"
        </label>
        <small>
          "This makes it exact for the year, and you'll need to convert it again for later ones."
        </small>
      </div>
    }
  </div>
}
