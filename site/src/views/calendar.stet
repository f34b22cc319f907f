// The year as a row of days for each month, shaded by how many runs each day has.
import ../rules/clock { cron_day, date_of }
import ../rules/preview { DayTotal, Shading, shades, shading_of }
import ../rules/wording { day_text, month_name, total_text }

pub view Calendar(totals: [DayTotal], selected: Int, on.select: Int) {
  live shading = shading_of(totals)

  fn move_to(day: Int) {
    if not totals.any(total => total.day == day) { return }
    on.select(day)
    Window.focus("day-{day}")
  }

  <div
    class="calendar"
    role="group"
    aria-label="Days of the year"
    on.keydown.left.prevent={move_to(selected - 1)}
    on.keydown.right.prevent={move_to(selected + 1)}
    on.keydown.up.prevent={move_to(months_on(selected, -1))}
    on.keydown.down.prevent={move_to(months_on(selected, 1))}
  >
    <div class="month" aria-hidden="true">
      <span></span>
      for date in 1..=31 { <span>{date}</span> }
    </div>
    for month in 1..=12 {
      <div class="month">
        <span class="month-name">{month_name(month)}</span>
        for total in totals.filter(it => cron_day(it.day).month == month) {
          <DayCell
            total={total}
            shade={@shading.shade(total.runs)}
            is_selected={total.day == selected}
            on.click={on.select(total.day)}
          />
        }
      </div>
    }
  </div>
  <Legend shading={@shading}/>
}

view DayCell(total: DayTotal, shade: Int, is_selected: Bool, ...button) {
  label = "{day_text(total.day)}: {total_text(total)}"

  <button
    id="day-{total.day}"
    class="plain day shade-{shade}"
    class.gains={total.gained > 0}
    class.loses={total.lost > 0}
    aria-label={label}
    aria-pressed={is_selected}
    data-tip={label}
    tabindex={if is_selected { 0 } else { -1 }}
    ...
  >
    if total.gained > 0 and total.lost > 0 {
      "±"
    } else if total.gained > 0 {
      "+"
    } else if total.lost > 0 {
      "−"
    }
  </button>
}

view Legend(shading: Shading) {
  <p class="legend">
    <span><i class="day shade-0"></i>"no runs"</span>
    if shading.busiest > 0 {
      <span>
        if shading.quietest < shading.busiest {
          {shading.quietest.with_commas()}
          for level in 1..shades { <i class="day shade-{level}"></i> }
        }
        <i class="day shade-{shades}"></i>
        "{shading.busiest.with_noun("run")} a day"
      </span>
    }
    <span><i class="day gains">"+"</i>"gains a run"</span>
    <span><i class="day loses">"−"</i>"loses a run"</span>
  </p>
}

fn months_on(day: Int, months: Int) -> Int {
  date_of(day).plus_months(months)?.day_number() else day
}
