import random
import test_tabs { css }
import ../pages { cautions_on_tab, downloaded, flip_run_once, open_cities, open_joining }
import ../rules/pasted { Line, Paste }

with test_tabs

const filter = "Show only jobs that need attention"

test "hiding the jobs that need no attention changes neither the totals nor the file" {
  set_time_limit(120s)
  tab = open_cities([(:tokyo, "*/5 * * * * beat\n0 12 * * mon a\n0 1 1 * * bill")])
  before = downloaded(tab)
  tab.click("Jobs")
  expect tab.texts(css(".job h3")) == ["beat", "a", "bill"]

  tab.click(filter)
  expect tab.texts(css(".job h3")) == ["bill"]
  expect tab.texts(css(".filter small")) == ["Showing 1 of 3 jobs"]
  expect tab.texts(css("#results-title")) == ["3 jobs in 5 new lines"]
  expect tab.texts(css(".totals li")) == ["2 exact", "1 exact in 2027 but not always"]
  expect downloaded(tab) == before

  tab.click("Jobs")
  expect tab.texts(css(".job h3")) == ["bill"]
  tab.click(filter)
  expect tab.texts(css(".job h3")) == ["beat", "a", "bill"]
}

test "a job that isn't exact needs attention, and so does an exact one with a caution" {
  set_time_limit(120s)
  tab = open_cities([(:tokyo, "0 1 * 3 1 audit\n@daily tidy\n@daily date")])
  tab.click(filter)
  expect tab.texts(css(".job h3")) == ["audit", "date"]
  expect not tab.is_visible("No job needs attention")

  tab.type("Crontab of Tokyo", "@daily tidy")
  expect tab.count(css(".job")) == 0 and tab.is_visible("No job needs attention")
}

test "a caution about a job at boot is on New crontab, though no card needs attention" {
  set_time_limit(120s)
  tab = open_cities([(:tokyo, "@reboot date >> boots\n0 4 * * * sync")])
  tab.click(filter)
  expect tab.is_visible("No job needs attention")
  expect cautions_on_tab(tab)
    == ["Line 1 of Tokyo calls date, which will now answer by the new clock."]
}

test "a card that offers Run once needs attention, whether that's on or off" {
  set_time_limit(120s)
  tab = open_joining([(:london, "@daily a\n@hourly a\n0 1 * * * b\n0 2 * * * b")])
  tab.click(filter)
  expect tab.texts(css(".job h3")) == ["a", "a"]
  flip_run_once(tab)
  expect tab.texts(css(".job h3")) == ["a", "a"] and tab.count(css(".once input:checked")) == 2
}

test "a line that isn't converted needs attention, until it's mended" {
  set_time_limit(120s)
  sentence = "Line 1 of Tokyo wasn't converted, so cron will ignore it."
  tab = open_cities([(:tokyo, "0 3 * * sat-sun backup\n0 4 * * * sync")])
  expect not tab.is_visible(sentence)
  tab.click(filter)
  expect tab.is_visible(sentence) and tab.count(css(".job")) == 0
  expect not tab.is_visible("No job needs attention")
  expect cautions_on_tab(tab) == [sentence]
  expect downloaded(tab).lines()[3..6]
    == ["# NOT CONVERTED: 0 3 * * sat-sun backup", "# Was 0 4 * * *", "0 19 * * * sync"]

  tab.type("Crontab of Tokyo", "0 3 * * 6,0 backup\n0 4 * * * sync")
  expect not tab.is_visible("Before you install this")
  tab.click("Jobs")
  expect tab.is_visible("No job needs attention") and not tab.is_visible(sentence)
}

test "the filter is offered even if no line was converted" {
  set_time_limit(120s)
  tab = open_cities([(:tokyo, "0 3 * * sat-sun backup")])
  tab.click(filter)
  expect tab.is_visible("Line 1 of Tokyo wasn't converted, so cron will ignore it.")
}

test "whatever is pasted, each line that cron will ignore is named in both places, in order" {
  set_time_limit(120s)
  tab = open_cities([(:tokyo, "@daily a"), (:new_york, "")])
  tab.click(filter)

  // Tokyo has each kind of line in turn. The rest are few, so that some fleets have no job at all.
  var rng = random.new(1)
  for first in Line.all[..] + Line.all {
    var sentences = List<Text>()
    for name in ["Tokyo", "New York"] {
      drawn = List.filled_by(rng.below(3), _ => Line.all[rng.below(Line.all.size)])
      lines = if name == "Tokyo" { [first] + drawn } else { drawn }
      paste = Paste { name, offset: 0, lines, is_fitted: false, has_crlf: false }
      tab.type("Crontab of {name}", lines.map(line => line.text).join("\n"))
      for at in 0..lines.size {
        if paste.kind_at(at) != :refused { continue }
        sentences.push("Line {at + 1} of {name} wasn't converted, so cron will ignore it.")
      }
    }

    expect tab.texts(css(".unconverted li")) == sentences
    expect sentences.is_empty() or not tab.is_visible("No job needs attention")
    listed = cautions_on_tab(tab)
    expect listed.count(it => it.contains("converted")) == sentences.size
    expect listed[..sentences.size] == sentences
    tab.click("Jobs")
  }
}
