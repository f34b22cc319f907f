import json
import test_tabs { BrowserTab, css }
import ../pages {
  cautions_on_cards, cautions_on_tab, describe_switch, downloaded, downloaded_jobs, flip_describing,
  flip_run_once, open_cities, open_example, open_joining, open_with_saved, set_year,
}
import ../rules/builders { City }
import ../rules/cautioned { checks_in, expected_for, full_hosts, marked_fleet }

with test_tabs

test "a call of date is cautioned on its card and above its lines, unless its clock stays" {
  set_time_limit(120s)
  command = `[ $(date +\%u) = 1 ] && bill`
  caution = "Line 1 of Tokyo calls date, which will now answer by the new clock."
  tab = open_cities([(:tokyo, "0 1 8-14 * * {command}")])
  expect tab.texts(css(".verdict")) == ["Exact"]
  expect cautions_on_cards(tab) == [[caution]]
  expect downloaded(tab).lines()[3..6]
    == ["# CHECK: {caution}", "# Was 0 1 8-14 * *", "0 16 7-13 * * {command}"]

  tab.type("Clock of Tokyo", "UTC · London in winter")
  expect cautions_on_cards(tab) == [[]] and cautions_on_tab(tab) == []
  expect not downloaded(tab).contains("CHECK")
}

test "the caution about date goes by the TZ above the job, and whose that is" {
  set_time_limit(120s)
  tokyo = "0 1 * * * echo $(date)\nTZ=Asia/Tokyo\n0 1 8-14 * * [ $(date +\\%u) = 1 ] && bill"
  tab = open_cities([(:tokyo, tokyo), (:london, "0 4 * * * stamp $(date)")])
  leak = "TZ is set by Tokyo, and will now apply to jobs from London too."
  by_clock = "Line 1 of Tokyo calls date, which will now answer by the new clock."
  by_zone = "Line 1 of London calls date, which will now answer by the TZ that Tokyo sets."
  expect cautions_on_cards(tab) == [[by_clock], [], [leak, by_zone]]
  expect cautions_on_tab(tab) == [leak, by_clock, by_zone]
  expect checks_in(downloaded(tab)) == [[by_clock], [leak, by_zone]]
}

test "a TZ that two servers set is put down to the later one, in both of its cautions" {
  set_time_limit(120s)
  tab = open_cities([
    (:tokyo, "TZ=Asia/Tokyo"),
    (:mumbai, "TZ=Asia/Kolkata"),
    (:london, "0 4 * * * stamp $(date)"),
  ])
  expect cautions_on_tab(tab) == [
    "TZ is set by Mumbai, and will now apply to jobs from London too.",
    "Line 1 of London calls date, which will now answer by the TZ that Mumbai sets.",
  ]
}

test "an inherited setting is under the heading, and on the cards until it's set again" {
  set_time_limit(120s)
  caution = "PATH is set by Tokyo, and will now apply to jobs from New York too."
  tab = open_cities([
    (:tokyo, "PATH=/opt/t\n0 12 * * * a"),
    (:new_york, "0 12 * * * b\nPATH=/opt/n\n0 13 * * * c"),
  ])
  expect cautions_on_cards(tab) == [[], [caution], []]
  expect downloaded(tab) == """
    # For a server whose clock is UTC. Checked against 2027.

    # ===== From Tokyo, which was on UTC+09:00 =====
    PATH=/opt/t
    # Was 0 12 * * *
    0 3 * * * a

    # ===== From New York, which was on UTC-05:00 =====
    # CHECK: {caution}
    # Was 0 12 * * *
    0 17 * * * b
    PATH=/opt/n
    # Was 0 13 * * *
    0 18 * * * c

    """
}

test "a shared command is cautioned at each of its jobs, including those at boot" {
  set_time_limit(120s)
  shared = "comes from Tokyo and New York, so one machine will now run each copy."
  tab = open_cities([
    (:tokyo, "@reboot warm\n0 12 * * * sync"),
    (:new_york, "@reboot warm\n0 12 * * * sync"),
  ])
  expect cautions_on_cards(tab) == [["“sync” {shared}"], ["“sync” {shared}"]]
  expect cautions_on_tab(tab) == ["“warm” {shared}", "“sync” {shared}"]
  expect downloaded(tab) == """
    # For a server whose clock is UTC. Checked against 2027.

    # ===== From Tokyo, which was on UTC+09:00 =====
    # CHECK: “warm” {shared}
    @reboot warm
    # CHECK: “sync” {shared}
    # Was 0 12 * * *
    0 3 * * * sync

    # ===== From New York, which was on UTC-05:00 =====
    # CHECK: “warm” {shared}
    @reboot warm
    # CHECK: “sync” {shared}
    # Was 0 12 * * *
    0 17 * * * sync

    """
}

test "a step on a single value is written as a range, with one caution that says how it was read" {
  set_time_limit(120s)
  caution = "Line 1 of Tokyo was read with minute 5/20 as 5-59/20 and day of month 1/10 as 1-31/10, though its old server may have read it differently."
  tab = open_cities([(:tokyo, "5/20 12 1/10 * mon poll")])
  expect downloaded(tab).lines()[3..6]
    == ["# CHECK: {caution}", "# Was 5/20 12 1/10 * mon", "5-59/20 3 1-31/10 * mon poll"]
  expect cautions_on_tab(tab) == [caution] and cautions_on_cards(tab) == [[caution]]
  expect tab.texts(css(".verdict")) == ["Exact"]
  expect tab.texts(css("dd code")) == ["5/20 12 1/10 * mon", "5-59/20 3 1-31/10 * mon"]
  expect tab.texts(css(".after small"))
    == ["At 03:05, 03:25 and 03:45, on the 1st, 11th, 21st and 31st and also on Mon"]
}

test "a step on a single value becomes a range even if nothing moves, but one on a star doesn't" {
  set_time_limit(120s)
  tab = open_cities([(:tokyo, "0,5/20 * * * * poll\n*/20 * * * * ping")])
  tab.type("Clock of Tokyo", "UTC · London in winter")
  expect downloaded_jobs(tab) == ["0,5-59/20 * * * * poll", "*/20 * * * * ping"]
  expect cautions_on_cards(tab).map(card => card.size) == [1, 0]
}

test "a job that's fitted to a later year is cautioned for the run that it loses before then" {
  set_time_limit(120s)
  caution = "Line 1 of Tokyo goes wrong before 2028: it loses 1 run in 2027."
  tab = open_cities([(:tokyo, "0 1 1 * * invoice")])
  set_year(tab, 2028)
  tab.click("Fit to 2028's dates")
  expect tab.texts(css(".verdict")) == ["Exact in 2028"]
  expect cautions_on_cards(tab) == [[caution]] and cautions_on_tab(tab) == [caution]
  expect below_heading(tab) == [
    "# CHECK: {caution}",
    "# Was 0 1 1 * *  REVISIT BEFORE 2029, when it loses 1 run",
    "0 16 31 * * invoice",
    "0 16 30 4,6,9,11 * invoice",
    "0 16 29 2 * invoice",
  ]

  flip_describing(tab)
  expect below_heading(tab)[..2]
    == ["# CHECK: {caution}", "# REVISIT BEFORE 2029, when it loses 1 run"]
}

test "a caution names the first wrong year from the current one, if that's before the previewed" {
  set_time_limit(120s)
  tab = open_cities([(:tokyo, "0 1 1 * * invoice\n0 3 * * 1 backup")])
  for year in [2026, 2027, 2028] {
    set_year(tab, year)
    expect cautions_on_cards(tab) == [[], []]
  }

  for (year, verdict) in [(2029, "Exact in 2029"), (2032, "Not exact")] {
    set_year(tab, year)
    caution = "Line 1 of Tokyo goes wrong before {year}: it gains 1 run and loses 1 in 2028."
    expect cautions_on_cards(tab) == [[caution], []]
    expect tab.texts(css(".verdict")) == [verdict, "Exact"]
  }
}

test "the tab, the cards and the file agree on any fleet's cautions" {
  set_time_limit(120s)
  hosts = full_hosts(u8(each(0..12)))
  (tab, expected) = (open_with_saved(json.encode(marked_fleet(hosts))), expected_for(hosts))
  expect cautions_on_cards(tab) == expected.cards
  (listed, count) = (cautions_on_tab(tab), expected.unconverted.size)
  expect listed[..count] == expected.unconverted and listed[count..].sorted() == expected.tab
  expect checks_in(downloaded(tab)) == expected.file
}

fn open_describing(crontabs: [(City, Str)]) -> BrowserTab {
  tab = open_cities(crontabs)
  flip_describing(tab)
  tab
}

// All that's below the first server's heading.
fn below_heading(tab: BrowserTab) -> List<Text> {
  downloaded(tab).lines()[3..].map(line => Text(line))
}

test "a line is described in place of what it was, after a reload too, until that's switched off" {
  set_time_limit(120s)
  tab = open_describing([(:tokyo, "0 3 * * 1 backup")])
  expect below_heading(tab) == ["# At 18:00, on Sun", "0 18 * * 0 backup"]
  tab.reload()
  expect below_heading(tab) == ["# At 18:00, on Sun", "0 18 * * 0 backup"]
  expect tab.is_checked(describe_switch)

  flip_describing(tab)
  expect below_heading(tab) == ["# Was 0 3 * * 1", "0 18 * * 0 backup"]
}

test "a description follows the new clock" {
  set_time_limit(120s)
  tab = open_describing([(:tokyo, "0 3 * * 1 backup")])
  tab.type("New clock", "UTC-05:00 · New York in winter")
  expect below_heading(tab) == ["# At 13:00, on Sun", "0 13 * * 0 backup"]
}

test "each of a job's lines has its own description" {
  set_time_limit(120s)
  expect below_heading(open_describing([(:mumbai, "*/15 9-17 * * 1-5 sync")])) == [
    "# At :30 and :45 from 03:30 to 11:45, on Mon–Fri",
    "30,45 3-11 * * 1-5 sync",
    "# At :00 and :15 from 04:00 to 12:15, on Mon–Fri",
    "0,15 4-12 * * 1-5 sync",
  ]
}

test "the card and the file both say which months a date is in, and where a step starts" {
  set_time_limit(120s)
  words: List<Text> = [
    "At 00:00, in Mar, on the 13th and also on Fri",
    "Every 10 minutes from :05 around the clock, every day",
  ]
  tab = open_describing([(:london, "0 0 13 3 5 a\n5-55/10 * * * * b")])
  expect below_heading(tab) == ["# {words[0]}", "0 0 13 3 5 a", "# {words[1]}", "5-55/10 * * * * b"]
  tab.click("Jobs")
  expect tab.texts(css(".before small")) == words and tab.texts(css(".after small")) == words
}

test "a pasted comment, a setting, a job at boot and a caution stay as they are" {
  set_time_limit(120s)
  crontab = "# Was weekly until May\nMAILTO=ops\n@reboot warm\n@daily stamp $(date)"
  expect below_heading(open_describing([(:tokyo, crontab)])) == [
    "# Was weekly until May",
    "MAILTO=ops",
    "@reboot warm",
    "# CHECK: Line 4 of Tokyo calls date, which will now answer by the new clock.",
    "# At 15:00, every day",
    "0 15 * * * stamp $(date)",
  ]
}

test "a described job with no runs in a later year has its caution, its warning and its line" {
  set_time_limit(120s)
  tab = open_describing([(:tokyo, "0 1 29 2 */7 rare")])
  set_year(tab, 2033)
  expect below_heading(tab) == [
    "# CHECK: Line 1 of Tokyo goes wrong before 2033: it loses 1 run in 2032.",
    "# REVISIT BEFORE 2060, when it loses 1 run",
    "# NO RUNS IN 2033: 0 1 29 2 */7 rare",
  ]
}

test "a joined line is described once, where it's written" {
  set_time_limit(120s)
  tab = open_joining([(:tokyo, "0 12 * * * sync"), (:new_york, "0 12 * * * sync")])
  flip_describing(tab)
  shared = "# CHECK: “sync” comes from Tokyo and New York, so one machine will now run each copy."
  expect below_heading(tab) == [
    shared,
    "# JOINED: with line 1 of New York",
    "# At 03:00 and 17:00, every day",
    "0 3,17 * * * sync",
    "",
    "# ===== From New York, which was on UTC-05:00 =====",
    shared,
    "# JOINED: with line 1 of Tokyo",
  ]
}

test "Run once is noted above a group's first description" {
  set_time_limit(120s)
  tab = open_joining([(:london, "0 0,12 13 * * x\n0 0 * * 5 x")])
  flip_run_once(tab)
  flip_describing(tab)
  expect below_heading(tab) == [
    "# JOINED: with line 2 of London",
    "# RUN ONCE: 1 start dropped in 2027",
    "# At 00:00, on the 13th and also on Fri",
    "0 0 13 * 5 x",
    "# At 12:00, on the 13th",
    "0 12 13 * * x",
    "# JOINED: with line 1 of London",
  ]
}

test "the file has each card's words, even for the lines that a long group's card folds away" {
  set_time_limit(120s)

  // Every other job has its own command. The last saves the rest a line, so that they're joined.
  jobs = List.filled_by(12, i => "{i} {i} * * * x\n{i} {i} * * 1 y{i}") + ["30 0 * * * x"]
  tab = open_joining([(:london, jobs.join("\n"))])
  tab.click(css(".job:nth-child(1) .joining button"))
  cards = [".job:nth-child(1)", ".job:nth-child(even)"]
  (lines, words) = (
    cards.flat_map(card => tab.texts(css("{card} .after code"))),
    cards.flat_map(card => tab.texts(css("{card} .after small"))),
  )
  expect lines.size == 24

  tab.reload()
  expect tab.count(css(".job:nth-child(1) .after code")) == 10
  flip_describing(tab)
  written = below_heading(tab).filter(line => not line.starts_with("# JOINED: "))
  expect written.size == 48
  for i, line in lines {
    expect written[2 * i] == "# {words[i]}" and written[2 * i + 1].starts_with("{line} ")
  }
}

fn other_tabs(tab: BrowserTab) -> List<Text> {
  ["Jobs", "Year of runs"].map(title => {
    tab.click(title)
    tab.screen()
  })
}

test "describing is off at first, and changes what's shown and copied, but no other tab" {
  set_time_limit(120s)
  tab = open_example()
  (others, plain, jobs) = (other_tabs(tab), downloaded(tab), downloaded_jobs(tab))
  expect not tab.is_checked(describe_switch) and tab.screen().contains("# Was ")

  flip_describing(tab)
  described = downloaded(tab)
  expect not tab.screen().contains("# Was ")
  for line in described.lines() { expect tab.screen().contains(line) }
  tab.click("Copy code")
  expect tab.copied() == described
  expect downloaded_jobs(tab) == jobs and other_tabs(tab) == others

  flip_describing(tab)
  expect downloaded(tab) == plain
}
