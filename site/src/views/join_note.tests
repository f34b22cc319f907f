import test_tabs { BrowserTab, css }
import ../pages {
  cautions_on_cards, cautions_on_tab, downloaded, downloaded_jobs, flip_run_once, join_switch,
  open_cities, open_joining, year_heading,
}

with test_tabs

// What each card says about joining.
fn notes(tab: BrowserTab) -> List<Text> {
  tab.click("Jobs")
  List.filled_by(tab.count(css(".job")), i => {
    tab.texts(css(".job:nth-child({i + 1}) .joining p")).join(" ")
  })
}

test "four lines for one command become two, and are four again when joining is off" {
  set_time_limit(120s)
  tab = open_cities([
    (:tokyo, "0 8 * * 1-5 restock\n0 20 * * 1-5 restock\n0 8 * * 6 restock\n0 8 * * 0 restock"),
    (:new_york, ""),
  ])
  expect not tab.is_checked(join_switch) and notes(tab) == ["", "", "", ""]
  unjoined = downloaded(tab)
  expect unjoined.lines()[3..11] == [
    "# Was 0 8 * * 1-5", "0 23 * * 0-4 restock",
    "# Was 0 20 * * 1-5", "0 11 * * 1-5 restock",
    "# Was 0 8 * * 6", "0 23 * * 5 restock",
    "# Was 0 8 * * 0", "0 23 * * 6 restock",
  ]

  tab.click(join_switch)
  expect tab.texts(css("#results-title")) == ["4 jobs in 2 new lines"]
  expect downloaded(tab).lines()[3..14] == [
    "# Was 0 8 * * 1-5",
    "# JOINED: with line 2 of Tokyo, line 3 of Tokyo and line 4 of Tokyo",
    "0 23 * * * restock",
    "0 11 * * 1-5 restock",
    "# Was 0 20 * * 1-5",
    "# JOINED: with line 1 of Tokyo",
    "# Was 0 8 * * 6",
    "# JOINED: with line 1 of Tokyo",
    "# Was 0 8 * * 0",
    "# JOINED: with line 1 of Tokyo",
    "",
  ]
  expect year_heading(tab) == "2027 on UTC: 626 runs"
  expect notes(tab)[2] == "Joined with line 1 of Tokyo, line 2 of Tokyo and line 4 of Tokyo."
  expect tab.texts(css(".verdict")) == ["Exact", "Exact", "Exact", "Exact"]
  for card in 1..=4 {
    expect tab.texts(css(".job:nth-child({card}) .after code")) == ["0 23 * * *", "0 11 * * 1-5"]
  }

  tab.click(join_switch)
  expect downloaded(tab) == unjoined
}

test "jobs from two servers are joined in the first one's part, and keep their caution" {
  set_time_limit(120s)
  tab = open_joining([(:tokyo, "0 12 * * * sync"), (:new_york, "0 12 * * * sync")])
  caution = "“sync” comes from Tokyo and New York, so one machine will now run each copy."
  expect cautions_on_cards(tab) == [[caution], [caution]]
  expect notes(tab) == ["Joined with line 1 of New York.", "Joined with line 1 of Tokyo."]
  expect not tab.is_visible("Run once")
  expect downloaded(tab).lines()[2..] == [
    "# ===== From Tokyo, which was on UTC+09:00 =====",
    "# CHECK: {caution}",
    "# Was 0 12 * * *",
    "# JOINED: with line 1 of New York",
    "0 3,17 * * * sync",
    "",
    "# ===== From New York, which was on UTC-05:00 =====",
    "# CHECK: {caution}",
    "# Was 0 12 * * *",
    "# JOINED: with line 1 of Tokyo",
  ]
}

test "a heartbeat from three servers stays three lines until Run once is on, which is saved" {
  set_time_limit(120s)
  beat = "*/5 * * * * beat"
  tab = open_joining([(:tokyo, beat), (:mumbai, beat), (:new_york, beat)])
  expect notes(tab)[1]
    == "Not joined with line 1 of Tokyo and line 1 of New York, since two copies may be deliberate. Jobs in this group first start together on Fri 1 Jan 2027 at 00:00."
  expect tab.is_visible("Run once") and tab.count(css(".once input:not(:checked)")) == 3
  expect downloaded_jobs(tab) == [beat, beat, beat]
  unjoined = downloaded(tab)

  flip_run_once(tab)
  expect tab.count(css(".once input:checked")) == 3 and tab.count(css(".once input:focus")) == 1
  expect tab.texts(css(".once small")) == List.filled(3, "210,240 starts dropped in 2027")
  expect cautions_on_cards(tab) == [[], [], []] and cautions_on_tab(tab) == []
  expect downloaded_jobs(tab) == [beat]
  joined = downloaded(tab)
  expect joined.lines()[5..7] == ["# RUN ONCE: 210,240 starts dropped in 2027", beat]
  tab.reload()
  expect downloaded(tab) == joined

  tab.click(join_switch)
  expect downloaded(tab) == unjoined
  expect cautions_on_cards(tab).map(card => card.size) == [1, 1, 1]
  tab.click(join_switch)
  expect downloaded(tab) == joined
  flip_run_once(tab)
  expect downloaded(tab) == unjoined
}

test "a date and a weekday that meet once in the year are joined by Run once" {
  set_time_limit(120s)
  tab = open_joining([(:london, "0 0,12 13 * * x\n0 0 * * 5 x")])
  expect notes(tab).all(note => note.ends_with("together on Fri 13 Aug 2027 at 00:00."))
  flip_run_once(tab)
  expect tab.texts(css(".once small")) == List.filled(2, "1 start dropped in 2027")
  expect downloaded_jobs(tab) == ["0 0 13 * 5 x", "0 12 13 * * x"]
}

test "jobs that only start together in a later year aren't joined until Run once is on" {
  set_time_limit(120s)
  tab = open_joining([(:london, "0 0 1 1 * y\n0 0 * * 1 y")])
  expect notes(tab).all(note => note.ends_with("together on Mon 1 Jan 2029 at 00:00."))
  expect downloaded_jobs(tab) == ["0 0 1 1 * y", "0 0 * * 1 y"]
  flip_run_once(tab)
  expect tab.texts(css(".once small")) == List.filled(2, "0 starts dropped in 2027")
  expect downloaded_jobs(tab) == ["0 0 1 1 1 y", "0 0 * 2-12 1 y"]
}

test "a job with another setting stays in its place, and its card names the setting" {
  set_time_limit(120s)
  tab = open_joining([
    (:tokyo, "MAILTO=a\n0 12 * * * r\nMAILTO=b\n0 13 * * * r\nMAILTO=a\n0 14 * * * r"),
    (:new_york, "0 12 * * * r"),
  ])
  expect downloaded_jobs(tab)
    == ["MAILTO=a", "0 3,5,17 * * * r", "MAILTO=b", "0 4 * * * r", "MAILTO=a"]
  expect notes(tab)[1] == "Not joined, since MAILTO differs between the jobs with this command."
  expect cautions_on_cards(tab)[3][0]
    == "MAILTO is set by Tokyo, and will now apply to jobs from New York too."
}

test "a job that isn't plain Exact stays as it is, and so does a group that saves no line" {
  set_time_limit(120s)
  tab = open_joining([
    (:tokyo, "0 1 1 * * bill\n0 12 15 * * bill\n0 12 20 * * bill"),
    (:london, "0 6 1 * * z\n0 7 * * 1 z"),
  ])
  expect notes(tab) == [
    "Not joined, since it isn't exact in every year.",
    "Joined with line 3 of Tokyo.",
    "Joined with line 2 of Tokyo.",
    "Not joined with line 2 of London, since that would save no line.",
    "Not joined with line 1 of London, since that would save no line.",
  ]
  expect downloaded(tab).lines()[3..] == [
    "# Was 0 1 1 * *  REVISIT BEFORE 2028, when it gains 1 run and loses 1",
    "0 16 31 * * bill",
    "0 16 30 4,6,9,11 * bill",
    "0 16 28 2 * bill",
    "# Was 0 12 15 * *",
    "# JOINED: with line 3 of Tokyo",
    "0 3 15,20 * * bill",
    "# Was 0 12 20 * *",
    "# JOINED: with line 2 of Tokyo",
    "",
    "# ===== From London, which was on UTC =====",
    "# Was 0 6 1 * *",
    "0 6 1 * * z",
    "# Was 0 7 * * 1",
    "0 7 * * 1 z",
  ]
}

test "each other reason for being in no group is put into words" {
  set_time_limit(120s)
  tab = open_joining([
    (:london, "0 0 30 2 * a\n0 0 */2 * 1 a\n@daily a\n@daily b\nB=1\nA=1\n@daily b\n@daily c"),
  ])
  expect notes(tab) == [
    "Not joined, since it never runs.",
    "Not joined, since it needs both a date and a weekday.",
    "Not joined, since no other job with this command can be joined.",
    "Not joined, since A and B differ between the jobs with this command.",
    "Not joined, since A and B differ between the jobs with this command.",
    "",
  ]
}

test "a long group is folded on each card, and any card can show all its jobs and lines" {
  set_time_limit(120s)
  timings = List.filled_by(12, i => "{i} {i} * * *") + ["0 20 * * *"]
  tab = open_joining([(:london, timings.map(timing => "{timing} x").join("\n"))])
  (first, last) = (".job:nth-child(1)", ".job:nth-child(13)")
  expect notes(tab)[0].ends_with("line 10 of London, line 11 of London and 2 more jobs.")
  expect notes(tab)[12].ends_with("line 9 of London, line 10 of London and 2 more jobs.")
  expect tab.count(css("{last} .after code")) == 10
  expect tab.texts(css("{last} .after small")).last() == "and 2 more lines"

  tab.click(css("{last} .joining button"))
  others = List.filled_by(11, i => "line {i + 1} of London").join(", ")
  expect notes(tab)[12] == "Joined with {others} and line 12 of London."
  expect tab.texts(css("{last} .after code")) == ["0 0,20 * * *"] + timings[1..12]
  expect tab.count(css("{first} .after code")) == 10

  tab.click("Show less of the group")
  expect tab.count(css("{last} .after code")) == 10
  tab.type("Crontab of London", "0 1 * * * x\n0 2 * * * x")
  expect tab.count(css(".joining button")) == 0
}
