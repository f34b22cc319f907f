import json
import test_tabs { css }
import ../pages {
  cautions_on_cards, cautions_on_tab, downloaded, downloaded_jobs, open_with_both, open_with_saved,
}
import ../rules/cautioned { checks_in, expected_for, full_hosts, marked_fleet }

with test_tabs

test "a call of date is cautioned on its card and above its lines, unless its clock stays" {
  set_time_limit(120s)
  command = `[ $(date +\%u) = 1 ] && bill`
  caution = "Line 1 of Tokyo calls date, which will now answer by the new clock."
  tab = open_with_both("0 1 8-14 * * {command}", "")
  expect tab.texts(css(".verdict")) == ["Exact"]
  expect cautions_on_cards(tab) == [[caution]]
  expect downloaded(tab).lines()[3..6]
    == ["# CHECK: {caution}", "# Was 0 1 8-14 * *", "0 16 7-13 * * {command}"]

  tab.type("Clock of Tokyo", "UTC · London in winter")
  expect cautions_on_cards(tab) == [[]] and cautions_on_tab(tab) == []
  expect not downloaded(tab).contains("CHECK")
}

test "an inherited setting is under the heading, and on the cards until it's set again" {
  set_time_limit(120s)
  caution = "PATH is set by Tokyo, and will now apply to jobs from New York too."
  tab = open_with_both("PATH=/opt/t\n0 12 * * * a", "0 12 * * * b\nPATH=/opt/n\n0 13 * * * c")
  expect cautions_on_cards(tab) == [[], [caution], []]
  expect downloaded(tab) == """
    # For a server whose clock is UTC. Checked against 2027.

    # ===== From Tokyo, which was on UTC+09:00 =====
    PATH=/opt/t
    # Was 0 12 * * *
    0 3 * * * a

    # ===== From New York, which was on UTC-05:00 =====
    # CHECK: {caution}
    # Was 0 12 * * *
    0 17 * * * b
    PATH=/opt/n
    # Was 0 13 * * *
    0 18 * * * c

    """
}

test "a shared command is cautioned at each of its jobs, including those at boot" {
  set_time_limit(120s)
  shared = "comes from Tokyo and New York, so one machine will now run each copy."
  tab = open_with_both("@reboot warm\n0 12 * * * sync", "@reboot warm\n0 12 * * * sync")
  expect cautions_on_cards(tab) == [["“sync” {shared}"], ["“sync” {shared}"]]
  expect cautions_on_tab(tab) == ["“warm” {shared}", "“sync” {shared}"]
  expect downloaded(tab) == """
    # For a server whose clock is UTC. Checked against 2027.

    # ===== From Tokyo, which was on UTC+09:00 =====
    # CHECK: “warm” {shared}
    @reboot warm
    # CHECK: “sync” {shared}
    # Was 0 12 * * *
    0 3 * * * sync

    # ===== From New York, which was on UTC-05:00 =====
    # CHECK: “warm” {shared}
    @reboot warm
    # CHECK: “sync” {shared}
    # Was 0 12 * * *
    0 17 * * * sync

    """
}

test "a step on a single value is written as a range, with one caution that says how it was read" {
  set_time_limit(120s)
  caution = "Line 1 of Tokyo was read with minute 5/20 as 5-59/20 and day of month 1/10 as 1-31/10, though its old server may have read it differently."
  tab = open_with_both("5/20 12 1/10 * mon poll", "")
  expect downloaded(tab).lines()[3..6]
    == ["# CHECK: {caution}", "# Was 5/20 12 1/10 * mon", "5-59/20 3 1-31/10 * mon poll"]
  expect cautions_on_tab(tab) == [caution] and cautions_on_cards(tab) == [[caution]]
  expect tab.texts(css(".verdict")) == ["Exact"]
  expect tab.texts(css("dd code")) == ["5/20 12 1/10 * mon", "5-59/20 3 1-31/10 * mon"]
  expect tab.texts(css(".after small"))
    == ["At 03:05, 03:25 and 03:45, on the 1st, 11th, 21st and 31st and also on Mon"]
}

test "so is one in a list that doesn't move, but a step on a star is left alone" {
  set_time_limit(120s)
  tab = open_with_both("0,5/20 * * * * poll\n*/20 * * * * ping", "")
  tab.type("Clock of Tokyo", "UTC · London in winter")
  expect downloaded_jobs(tab) == ["0,5-59/20 * * * * poll", "*/20 * * * * ping"]
  expect cautions_on_cards(tab).map(card => card.size) == [1, 0]
}

test "the tab, the cards and the file agree on any fleet's cautions" {
  set_time_limit(120s)
  hosts = full_hosts(u8(each(0..12)))
  (tab, expected) = (open_with_saved(json.encode(marked_fleet(hosts))), expected_for(hosts))
  expect cautions_on_cards(tab) == expected.cards
  expect cautions_on_tab(tab).sorted() == expected.tab
  expect checks_in(downloaded(tab)) == expected.file
}
