import test_tabs
import ../pages { downloaded_jobs, open_with_tokyo }

with test_tabs

test "Tab leaves a crontab, with its command and its fit as they were" {
  set_time_limit(120s)
  tab = open_with_tokyo("30 2 * 3 mon mail")
  tab.click("Fit to 2027's dates")
  tab.press_in("Crontab of tokyo-shop", "tab")
  expect tab.value("Crontab of tokyo-shop") == "30 2 * 3 mon mail"
  expect tab.is_focused("Name of server 2")
  expect downloaded_jobs(tab) == ["30 17 * 3 0 mail", "30 17 28 2 * mail"]
}
