// The merged crontab, to copy or download.
import browser
import extra/code_view
import extra/viewer_parts
import ../rules/merged { merged_crontab }
import ../rules/report { Report }

pub view CrontabPanel(report: Report) {
  live text = merged_crontab(report)

  <code_view.Code text={@text} title="merged.crontab" language="bash" wrap>
    view buttons() {
      <viewer_parts.Button on.click={Files.download(File([@text], "merged.crontab"))}>
        "Download"
      </viewer_parts.Button>
    }
  </code_view.Code>
}
