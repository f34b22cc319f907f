// Puts schedules and their differences into English.
import ./audit { Difference }

// Such as "gains 1 run and loses 2".
pub fn change_summary(differences: [Difference]) -> Text {
  gained = differences.sum(it => max(it.fired - it.wanted, 0))
  lost = differences.sum(it => max(it.wanted - it.fired, 0))
  if lost == 0 { return "gains {runs_text(gained)}" }
  if gained == 0 { return "loses {runs_text(lost)}" }
  "gains {runs_text(gained)} and loses {lost.with_commas()}"
}

pub fn runs_text(count: Int) -> Text {
  "{count.with_commas()} {if count == 1 { "run" } else { "runs" }}"
}
