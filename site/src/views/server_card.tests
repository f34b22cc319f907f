import test_tabs
import ../pages { downloaded_jobs, open_cities }

with test_tabs

test "Tab leaves a crontab, with its command and its fit as they were" {
  set_time_limit(120s)
  tab = open_cities([(:tokyo, "30 2 * 3 mon mail"), (:mumbai, "")])
  tab.click("Fit to 2027's dates")
  tab.press_in("Crontab of Tokyo", "tab")
  expect tab.value("Crontab of Tokyo") == "30 2 * 3 mon mail"
  expect tab.is_focused("Name of server 8")
  expect downloaded_jobs(tab) == ["30 17 * 3 0 mail", "30 17 28 2 * mail"]
}
