import test_tabs { BrowserTab, css, role }
import ../pages { flip_run_once, open_cities, open_example, open_joining, set_year, year_heading }

with test_tabs

fn selected_day(tab: BrowserTab) -> Text { tab.name_of(css(".day[aria-pressed=true]")) }

test "the example's year is counted, and opens on the run that's lost" {
  tab = open_example()

  // 12 invoices, 52 × 7 restocks, 26 mails, 261 × 36 syncs, 365 dumps, 52 reports and 19 payrolls
  expect year_heading(tab) == "2027 on UTC: 10,234 runs, and 1 lost"
  expect tab.count(css("button.day")) == 365
  expect selected_day(tab) == "Sun 28 Feb 2027: 5 runs, and 1 lost"
  expect tab.count(css("button.loses")) == 1
}

test "a job's own preview shades just its days, and follows the year" {
  tab = open_example()
  tab.click("Preview tokyo-shop, line 1")
  expect tab.is_focused("Job to preview")
  expect year_heading(tab) == "2027 on UTC: 12 runs"
  expect tab.count(css("button.shade-4:last-child")) == 12
    and tab.count(css("button.shade-0")) == 353
  tab.click("Wed 30 Jun 2027: 1 run")

  set_year(tab, 2028)
  expect year_heading(tab) == "2028 on UTC: 12 runs, 1 of them gained, and 1 lost"
  expect selected_day(tab) == "Mon 28 Feb 2028: 1 run, 1 of them gained"
  expect tab.name_of(css("button.loses")) == "Tue 29 Feb 2028: 0 runs, and 1 lost"
}

test "when the previewed job is deleted, all the others are shown" {
  tab = open_cities([(:tokyo, "@daily a\n@weekly b")])
  tab.click("Preview Tokyo, line 2")
  expect year_heading(tab) == "2027 on UTC: 52 runs"
  tab.type("Crontab of Tokyo", "@daily a")
  expect year_heading(tab) == "2027 on UTC: 365 runs" and tab.value("Job to preview") == ""
  tab.type("Crontab of Tokyo", "")
  expect year_heading(tab) == "2027 on UTC: 0 runs"
}

test "the arrow keys move through the days, and stop at the year's ends" {
  tab = open_cities([(:tokyo, "@daily a")])
  tab.click("Year of runs")
  tab.click("Sun 31 Jan 2027: 1 run")
  tab.press("up")
  tab.press("down")
  expect tab.is_focused(role(:button, "Sun 28 Feb 2027: 1 run"))
  tab.press("right")
  expect selected_day(tab) == "Mon 1 Mar 2027: 1 run"
  tab.click("Fri 1 Jan 2027: 1 run")
  tab.press("left")
  expect selected_day(tab) == "Fri 1 Jan 2027: 1 run"
}

test "a day lists its runs in order, on both clocks, with the lost one marked" {
  tab = open_cities([
    (:tokyo, "0 8,10 * * * tidy\n30 2 * 3 mon mail\n@weekly idle"),
    (:new_york, "0 22 * * sat report"),
  ])
  tab.click("Year of runs")
  expect tab.texts(css("#day-title")) == ["Sun 28 Feb 2027"]
  expect tab.texts(css(".runs td")) == [
    "01:00", "tidy", "Sun 28 Feb 2027, 10:00 on Tokyo",
    "03:00", "report", "Sat 27 Feb 2027, 22:00 on New York",
    "17:30 − Lost", "mail", "Mon 1 Mar 2027, 02:30 on Tokyo",
    "23:00", "tidy", "Mon 1 Mar 2027, 08:00 on Tokyo",
  ]
  expect tab.texts(css(".lanes code")) == ["tidy", "mail", "report"]
  expect tab.attribute(css(".lane:nth-child(4) .ticks-same path"), "d") == "M60 0v1M1380 0v1"
  expect tab.attribute(css(".lane:nth-child(6) .ticks-lost path"), "d") == "M1050 0v1"
}

test "a day with no runs says so" {
  tab = open_cities([(:tokyo, "@weekly idle")])
  tab.click("Year of runs")
  expect tab.texts(css("#day-title")) == ["Sat 2 Jan 2027"]
  tab.click("Mon 4 Jan 2027: 0 runs")
  expect tab.is_visible("Nothing runs on this day.")
}

test "a quiet day is still shaded, and its runs are timed on a new clock that isn't UTC" {
  tab = open_cities([(:tokyo, "0 12 * * * lunch\n* 13 * * mon poll")])
  tab.type("New clock", "UTC+01:00 · Lagos, Berlin in winter")
  tab.click("Year of runs")
  expect tab.count(css("button.shade-4")) == 52 and tab.count(css("button.shade-1")) == 313
  expect tab.has_text(css(".legend"), "61 runs a day")
  expect tab.texts(css(".runs td")) == ["04:00", "lunch", "Fri 1 Jan 2027, 12:00 on Tokyo"]
}

test "a day that gains one job's run and loses another's shows both, and each can be picked" {
  set_time_limit(120s)
  tab = open_cities([(:tokyo, "30 2 * 3 mon march\n30 3 * 2 mon february")])
  tab.click("Year of runs")
  tab.click("Sun 28 Feb 2027: 1 run, 1 of them gained, and 1 lost")
  expect tab.texts(css("button.gains.loses")) == ["±"]
  expect tab.texts(css(".runs td:first-child")) == ["17:30 − Lost", "18:30 + Gained"]

  tab.type("Job to preview", "Tokyo, line 2: february")
  expect year_heading(tab) == "2027 on UTC: 4 runs, 1 of them gained, and 1 lost"
  expect selected_day(tab) == "Sun 31 Jan 2027: 0 runs, and 1 lost"
  expect tab.texts(css("button.gains")) == ["+"] and tab.texts(css("button.loses")) == ["−"]
}

test "a frequent job doesn't hide the others, since the shades start from the quietest day" {
  set_time_limit(120s)
  tab = open_cities([(:tokyo, "*/5 * * * * beat\n0 12 * * mon a\n0 1 1 * * bill")])
  tab.click("Year of runs")
  expect tab.name_of(css("button.shade-4")) == "Mon 31 May 2027: 290 runs"
  expect tab.count(css("button.shade-1[aria-label='Fri 1 Jan 2027: 288 runs']")) == 1

  // There are 51 other Mondays, and 11 other ends of months.
  expect tab.count(css("button.shade-3")) == 62 and tab.count(css("button.shade-1")) == 302
  expect tab.texts(css(".legend span:nth-child(2)"))[0].replace(" ", "") == "288290runsaday"
}

test "the year follows the file, and a start that three jobs share is one row" {
  set_time_limit(120s)
  beat = "*/5 * * * * beat"
  tab = open_joining([(:tokyo, beat), (:mumbai, beat), (:new_york, beat)])
  expect year_heading(tab) == "2027 on UTC: 315,360 runs"
  expect tab.has_text(css(".year-panel section"), "of 864")

  flip_run_once(tab)
  expect year_heading(tab) == "2027 on UTC: 105,120 runs"
  expect selected_day(tab) == "Fri 1 Jan 2027: 288 runs"
  expect tab.has_text(css(".year-panel section"), "of 288")
  expect tab.texts(css(".runs td:first-child"))[..3] == ["00:00", "00:05", "00:10"]
  expect tab.texts(css(".runs tr:nth-child(2) td:last-child div")) == [
    "Fri 1 Jan 2027, 09:05 on Tokyo, line 1",
    "Fri 1 Jan 2027, 05:35 on Mumbai, line 1",
    "Thu 31 Dec 2026, 19:05 on New York, line 1",
  ]
}

test "a row names only the jobs that share its start, and one job's preview has all its runs" {
  set_time_limit(120s)
  tab = open_joining([(:london, "0 0,12 13 * * x\n0 0 * * 5 x\nA=1\n0 0 13 8 * x")])
  flip_run_once(tab)
  expect year_heading(tab) == "2027 on UTC: 77 runs"
  tab.click("Fri 13 Aug 2027: 3 runs")
  expect tab.texts(css(".runs td:first-child")) == ["00:00", "00:00", "12:00"]
  expect tab.texts(css(".runs td:last-child div")) == [
    "Fri 13 Aug 2027, 00:00 on London, line 1",
    "Fri 13 Aug 2027, 00:00 on London, line 2",
    "Fri 13 Aug 2027, 00:00 on London",
    "Fri 13 Aug 2027, 12:00 on London",
  ]

  tab.type("Job to preview", "London, line 2: x")
  expect year_heading(tab) == "2027 on UTC: 53 runs"
  tab.click("Fri 13 Aug 2027: 1 run")
  expect tab.texts(css(".runs td")) == ["00:00", "x", "Fri 13 Aug 2027, 00:00 on London"]
  tab.type("Job to preview", "London, line 1: x")
  expect year_heading(tab) == "2027 on UTC: 24 runs"

  tab.type("Job to preview", "All jobs")
  tab.type("Crontab of London", "0 0,12 13 * * x\n0 0 * * 5 x")
  expect year_heading(tab) == "2027 on UTC: 76 runs"
}
