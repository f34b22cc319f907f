import test_tabs { becomes_true, css, role }
import ../pages { downloaded_jobs, open_cities, open_example, set_year }

with test_tabs

test "each job in the example has its verdict, and the totals add up" {
  tab = open_example()
  expect tab.texts(css(".verdict"))
    == ["Exact in 2027", "Exact", "Not exact", "Exact", "Exact", "Exact", "Exact"]
  expect tab.texts(css("#results-title")) == ["7 jobs in 12 new lines"]
  expect tab.texts(css(".totals li"))
    == ["5 exact", "1 exact in 2027 but not always", "1 not exact"]
}

test "a verdict's meaning can be read with the keyboard" {
  set_time_limit(120s)
  tab = open_cities([(:tokyo, "@daily tidy")])
  tab.press_in("Preview Tokyo, line 1", "tab")
  expect becomes_true(1s, () => tab.texts(role(:tooltip)) == [meaning(:exact)])
}

test "a card shows the job before and after" {
  tab = open_cities([(:tokyo, "# Shop\n0 6-12 * * mon <b>restock</b> 100\\%\nnonsense")])
  expect tab.texts(css(".job h3")) == ["<b>restock</b> 100\\%"]
  expect tab.texts(css(".origin")) == ["Tokyo, line 2"]
  expect tab.texts(css("dd code")) == ["0 6-12 * * mon", "0 21-23 * * 0", "0 0-3 * * mon"]
  expect tab.texts(css(".after small"))
    == ["At 21:00, 22:00 and 23:00, on Sun", "At 00:00, 01:00, 02:00 and 03:00, on Mon"]
  expect tab.texts(css(".totals li")) == ["1 exact", "1 line not converted"]
  expect tab.count(css(".flag")) == 0
}

test "a month-end job lists the runs that it will get wrong in the leap year" {
  tab = open_cities([(:tokyo, "@monthly bill")])
  runs: List<Text> = [
    "+ Gained", "Mon 28 Feb 2028, 15:00", "Tue 29 Feb 2028, 00:00",
    "− Lost", "Tue 29 Feb 2028, 15:00", "Wed 1 Mar 2028, 00:00",
  ]
  expect tab.texts(css(".before code")) == ["@monthly"]
  expect tab.texts(css(".flag p b")) == ["It goes wrong in 2028, when it gains 1 run and loses 1."]
  expect tab.texts(css(".flag td")) == runs

  set_year(tab, 2028)
  expect tab.texts(css(".verdict")) == ["Not exact"]
  expect tab.texts(css(".flag p b")) == ["It gains 1 run and loses 1 in 2028."]
  expect tab.texts(css(".flag td")) == runs
}

test "a long list of lost runs is in pages, and a short one that replaces it is shown whole" {
  tab = open_cities([(:tokyo, "*/30 * * 3 mon poll")])
  expect tab.texts(css(".flag p b")) == ["It loses 18 runs in 2027."]
  tab.click("Next page")
  expect tab.texts(css(".flag td:nth-child(2)")).size == 8
  expect tab.texts(css(".flag td:nth-child(2)")).last() == "Sun 28 Feb 2027, 23:30"

  tab.type("Crontab of Tokyo", "0 0 * 3 mon poll")
  expect tab.texts(css(".flag td:nth-child(2)")) == ["Sun 28 Feb 2027, 15:00"]
}

test "with no jobs, the page says what to do" {
  tab = open_cities([(:tokyo, "")])
  expect tab.is_visible("No jobs yet")
  expect tab.texts(css("#results-title")) == ["0 jobs in 0 new lines"]
}

test "fitting a job to the year makes it exact, and can be taken back" {
  tab = open_cities([(:tokyo, "30 2 * 3-8 mon mail")])
  expect tab.has_text(css(".flag p"), "cross into another month")
  tab.click("Fit to 2027's dates")
  expect tab.texts(css(".verdict")) == ["Exact in 2027"]
  expect tab.has_text(css(".flag p"), "It goes wrong in 2028, when it gains 1 run.")
  expect downloaded_jobs(tab) == ["30 17 * 3-8 0 mail", "30 17 28 2 * mail"]

  tab.click("Jobs")
  tab.click("Fit to 2027's dates")
  expect tab.texts(css(".after code")) == ["30 17 * 3-8 0"]
  expect tab.texts(css(".verdict")) == ["Not exact"]
}

test "a fit stays with its line when others are added, and follows the previewed year" {
  tab = open_cities([(:tokyo, "@monthly bill")])
  expect tab.has_text(css(".flag p"), "can't tell a leap year")
  set_year(tab, 2028)
  tab.click("Fit to 2028's dates")
  tab.type("Crontab of Tokyo", "@monthly other\n@monthly bill")
  expect tab.texts(css(".verdict")) == ["Not exact", "Exact in 2028"]
  expect tab.texts(css(".after code")).last() == "0 15 29 2 *"
  set_year(tab, 2029)
  expect tab.texts(css(".after code")).last() == "0 15 28 2 *"
}

test "a card names both clocks, and times a lost run on each, when neither is UTC" {
  tab = open_cities([(:tokyo, "30 2 * 3 mon mail")])
  tab.type("New clock", "UTC-05:00 · New York in winter")
  expect tab.has_text(css(".before dt"), "UTC+09:00")
    and tab.has_text(css(".after dt"), "UTC-05:00")
  expect tab.texts(css(".flag th")) == ["Run", "New clock (UTC-05:00)", "Old clock (UTC+09:00)"]
  expect tab.texts(css(".flag td")) == ["− Lost", "Sun 28 Feb 2027, 12:30", "Mon 1 Mar 2027, 02:30"]
}

test "a job with no runs this year says so, and lists the run that it will lose" {
  set_time_limit(120s)
  tab = open_cities([(:tokyo, "0 1 29 2 */7 rare")])
  expect tab.texts(css(".after small")) == ["No lines, since it never runs in 2027"]
  expect tab.texts(css(".verdict")) == ["Exact in 2027"]
  expect tab.texts(css(".flag td"))
    == ["− Lost", "Sat 28 Feb 2032, 16:00", "Sun 29 Feb 2032, 01:00"]
}

test "a fit is for one line of one server, though another has the same text" {
  set_time_limit(120s)
  tab = open_cities([
    (:tokyo, "30 2 * 3 mon mail\n30 3 * 3 mon post"),
    (:mumbai, "30 2 * 3 mon mail"),
  ])
  tab.click(css(".job:nth-child(1) .fit input"))
  tab.click(css(".job:nth-child(2) .fit input"))
  expect tab.texts(css(".verdict")) == ["Exact in 2027", "Exact in 2027", "Not exact"]
  expect tab.texts(css(".totals li")) == ["2 exact in 2027 but not always", "1 not exact"]
}

test "the first Saturday is exact for good once it's moved to a Sunday" {
  set_time_limit(120s)
  tab = open_cities([(:new_york, "0 22 */100,1-7 * sat patch\n0 18,22 */100,1-7 * sat twice")])
  expect tab.texts(css(".verdict")) == ["Exact", "Exact"]
  expect downloaded_jobs(tab)
    == ["0 3 2-8 * */7 patch", "0 23 */100,1-7 * sat twice", "0 3 2-8 * */7 twice"]
}

test "a Sunday is exact for good once its dates are moved to begin on the 1st" {
  set_time_limit(120s)
  tab = open_cities([(:tokyo, "0 3 2-8 * */7 scrub")])
  expect tab.texts(css(".verdict")) == ["Exact"]
  expect downloaded_jobs(tab) == ["0 18 */31,2-7 * 6 scrub"]
}

test "with neither a Sunday nor a 1st, the card says that no lasting lines were found" {
  set_time_limit(120s)
  tab = open_cities([(:tokyo, "0 3 8-14 * */7 scrub")])
  expect tab.texts(css(".verdict")) == ["Exact in 2027"] and tab.count(css(".after code")) == 7
  expect tab.texts(css(".flag p b"))
    == ["It goes wrong in 2028, when it gains 12 runs and loses 12."]
  expect tab.has_text(css(".flag p"), "no lasting lines were found")
}
