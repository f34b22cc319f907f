// The merged crontab, to copy or download.
import browser
import extra/code_view
import extra/viewer_parts
import ../rules/cautions { cautions, unconverted_notes }
import ../rules/merged { merged_crontab }
import ../rules/report { Report }
import ../workspace

pub view CrontabPanel(report: Report) {
  live text = merged_crontab(report, is_describing: workspace.fleet.is_describing)
  live notes = unconverted_notes(report) + cautions(report).all.map(caution => caution.text)

  if not @notes.is_empty() {
    <aside class="cautions" aria-labelledby="cautions-title">
      <h3 id="cautions-title">"Before you install this"</h3>
      <ul>
        for i, note in @notes key i { <li>{note}</li> }
      </ul>
    </aside>
  }
  <label>
    <input
      type="checkbox"
      role="switch"
      checked={workspace.fleet.is_describing}
      on.change={workspace.set_describing(checked)}
    />
    "Describe each line in words"
  </label>
  <code_view.Code text={@text} title="merged.crontab" language="bash" wrap>
    view buttons() {
      <viewer_parts.Button on.click={Files.download(File([@text], "merged.crontab"))}>
        "Download"
      </viewer_parts.Button>
    }
  </code_view.Code>
}
