import test_tabs { css }
import ./pages {
  cautions_on_cards, downloaded, downloaded_jobs, open_cities, open_example, set_year,
}

with test_tabs

test "the example is rewritten for UTC" {
  set_time_limit(120s)
  expect downloaded_jobs(open_example()) == [
    "0 16 31 * * /opt/billing/invoice --all",
    "0 16 30 4,6,9,11 * /opt/billing/invoice --all",
    "0 16 28 2 * /opt/billing/invoice --all",
    "0 21-23 * * 0 /opt/shop/restock",
    "0 0-3 * * mon /opt/shop/restock",
    "30 17 * 3-8 0 /opt/shop/season-mail",
    "MAILTO=crm@example.com",
    "30,45 3-11 * * 1-5 /opt/crm/sync",
    "0,15 4-12 * * 1-5 /opt/crm/sync",
    "30 18 * * * pg_dump crm > /backup/crm.sql",
    "30 3 * * 6 /opt/reports/weekly",
    "0 2 1,16 1,2,4,6,8,9,11 * /opt/payroll/run",
    "0 2 16 3,5,7,10,12 * /opt/payroll/run",
  ]
}

test "the steps in README.md give the file that it shows" {
  set_time_limit(120s)
  tab = open_example()
  tab.click("Clear all")
  tab.type("Name of server 1", "Tokyo")
  tab.type("Clock of Tokyo", "UTC+09:00 · Tokyo, Seoul")
  tab.type("Crontab of Tokyo", "0 3 * * 1 backup\n0 1 1 * * invoice")
  tab.click("Add a server")
  tab.type("Name of server 2", "New York")
  tab.type("Clock of New York", "UTC-05:00 · New York in winter")
  tab.type("Crontab of New York", "30 22 * * fri report")
  tab.type("New clock", "UTC · London in winter")
  expect downloaded(tab) == """
    # For a server whose clock is UTC. Checked against 2027.

    # ===== From Tokyo, which was on UTC+09:00 =====
    # Was 0 3 * * 1
    0 18 * * 0 backup
    # Was 0 1 1 * *  REVISIT BEFORE 2028, when it gains 1 run and loses 1
    0 16 31 * * invoice
    0 16 30 4,6,9,11 * invoice
    0 16 28 2 * invoice

    # ===== From New York, which was on UTC-05:00 =====
    # Was 30 22 * * fri
    30 3 * * 6 report

    """
}

test "changing either clock moves the job" {
  set_time_limit(120s)
  tab = open_cities([(:tokyo, "0 12 * * * lunch")])
  expect downloaded_jobs(tab) == ["0 3 * * * lunch"]
  tab.type("Clock of Tokyo", "UTC+05:45 · Kathmandu")
  expect downloaded_jobs(tab) == ["15 6 * * * lunch"]
  tab.type("New clock", "UTC-08:00 · Los Angeles in winter")
  expect downloaded_jobs(tab) == ["15 22 * * * lunch"]
}

test "every offset is offered, and one that isn't a whole hour moves the minutes" {
  set_time_limit(120s)
  tab = open_cities([(:tokyo, "0 12 * * * lunch")])
  expect tab.count(css(".masthead option")) == 40
  tab.type("Clock of Tokyo", "UTC+09:30 · Darwin")
  expect downloaded_jobs(tab) == ["30 2 * * * lunch"]
}

test "the previewed year goes from 2000 to 2099, and only a later one has the caution" {
  set_time_limit(120s)
  tab = open_cities([(:tokyo, "0 1 1 * * invoice")])
  set_year(tab, 2000)
  expect tab.is_disabled("Previous year") and not tab.is_disabled("Next year")
  expect tab.texts(css(".verdict")) == ["Not exact"] and cautions_on_cards(tab) == [[]]

  set_year(tab, 2099)
  expect tab.is_disabled("Next year") and not tab.is_disabled("Previous year")
  expect tab.texts(css(".verdict")) == ["Exact in 2099"]
  expect downloaded(tab).lines()[3..6] == [
    "# CHECK: Line 1 of Tokyo goes wrong before 2099: it gains 1 run and loses 1 in 2028.",
    "# Was 0 1 1 * *  REVISIT BEFORE 2104, when it gains 1 run and loses 1",
    "0 16 31 * * invoice",
  ]
}

test "a line that can't be read is explained and left out, until it's mended" {
  set_time_limit(120s)
  tab = open_cities([(:tokyo, "0 9 * * * good\n0 25 * * * bad")])
  expect tab.texts(css(".problems li")) == ["Line 2: The hour has to be from 0 to 23, not 25."]
  expect downloaded_jobs(tab) == ["0 0 * * * good"]
  tab.type("Crontab of Tokyo", "0 9 * * * good\n0 23 * * * bad")
  expect tab.count(css(".problems li")) == 0
  expect downloaded_jobs(tab) == ["0 0 * * * good", "0 14 * * * bad"]
}

test "a new server is ready to be named and filled in" {
  set_time_limit(120s)
  tab = open_cities([(:tokyo, "")])
  tab.click("Add a server")
  expect tab.is_focused("Name of server 10")
  tab.type("Name of server 10", "berlin")
  tab.type("Clock of berlin", "UTC+02:00 · Berlin in summer")
  tab.type("Crontab of berlin", "@weekly tidy")
  expect downloaded_jobs(tab) == ["0 22 * * 6 tidy"]
}

test "the crontab comes with its cautions, and is copied just as it's downloaded" {
  set_time_limit(120s)
  tab = open_example()
  _ = downloaded_jobs(tab)
  expect tab.texts(css(".cautions li"))
    == ["MAILTO is set by mumbai-crm, and will now apply to jobs from nyc-office too."]
  tab.click("Copy code")
  expect tab.copied() == tab.downloads()[0].text()

  tab.type("Crontab of nyc-office", "")
  expect tab.count(css(".cautions")) == 0
}

test "every tab fits a phone, even with a long command" {
  set_time_limit(120s)
  tab = open_example()
  tab.resize(360, 800)
  tab.type("Crontab of nyc-office", "0 22 28 * * {"/very/long/path".repeat(12)}")
  for name in ["Jobs", "Year of runs", "New crontab"] {
    tab.click(name)
    expect not tab.overflows_horizontally(css("html"))
  }
}

test "the keyboard gets across the whole page in both directions, and changes nothing on its way" {
  set_time_limit(120s)
  name = each("Jobs", "Year of runs", "New crontab")
  tab = open_example()
  tab.type("Crontab of tokyo-shop", "  30 2 * 3 mon mail")
  tab.click(name)
  saved = tab.stored(:local, "fleet")
  expect saved is not none

  tab.focus("New clock")
  for (key, end) in [("tab", "[role=tabpanel] :focus"), ("shift+tab", ".masthead select:focus")] {
    for _ in 0..40 {
      if tab.count(css(end)) == 0 { tab.press(key) }
    }

    expect tab.stored(:local, "fleet") == saved
    expect tab.count(css(end)) == 1
  }
}

test "whatever has a tip can take the focus" {
  set_time_limit(120s)
  tab = open_example()
  for name in ["Jobs", "Year of runs", "New crontab"] {
    tab.click(name)
    expect tab.count(css("[data-tip]")) > 0
    expect tab.texts(css("[data-tip]:not(button, [tabindex='0'])")) == []
  }
}

test "clicking and typing at random breaks nothing" {
  set_time_limit(120s)
  open_example().run_random_steps(80)
}
