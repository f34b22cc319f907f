// One server: its name, its clock and its crontab.
import browser
import icons { Icon }
import extra/code_view { CodeField, Mark }
import ../rules/fleet { Server }
import ../rules/report { SkippedLine }
import ./hues { hue_of }
import ./offset_select { OffsetSelect }

pub view ServerCard(edit server: Server, skipped: [SkippedLine], on.remove) {
  live title = @server.title()
  live marks = skipped.map(line => Mark {
    line: Size(line.line_number),
    start: line.problem.start,
    end: line.problem.end,
  })

  <article
    class="server hue-of-{hue_of(@server.id)}"
    aria-label={@title}
    on.mount={let_tab_through(element)}
  >
    <header>
      <input
        class="name"
        id="name-{@server.id}"
        aria-label="Name of server {@server.id}"
        placeholder="Server {@server.id}"
        spellcheck="false"
        value={edit @server.name}
      />
      <OffsetSelect
        aria-label="Clock of {@title}"
        offset={@server.offset}
        on.choose={@server.offset = value}
      />
      <button
        class="ghost icon"
        aria-label="Remove {@title}"
        data-tip="Remove"
        on.click={on.remove()}
      >
        <Icon name={icons.trash_2}/>
      </button>
    </header>
    <CodeField
      aria-label="Crontab of {@title}"
      placeholder="Paste what crontab -l prints"
      marks={@marks}
      value={edit @server.crontab}
    />
    if not skipped.is_empty() {
      <ul class="problems">
        for line in skipped {
          <li>
            <Icon name={icons.circle_alert}/>
            <span><b>"Line {line.line_number}: "</b>{line.problem.reason}</span>
          </li>
        }
      </ul>
    }
  </article>
}

// A CodeField takes Tab to mean an indent, so just passing through one would change a command.
// The key is stopped on its way down to the field, and the browser moves the focus as usual.
fn let_tab_through(card: HTMLElement) {
  card.on_keydown(event => {
    if event.key == "Tab" { event.stop_propagation() }
  }, capture: true)
}
