// Helpers for the page tests.
import test_tabs { BrowserTab, css, open_tab }

// Opens the page on its example, with the year set, whatever the test's clock says.
pub fn open_example(year: Int = 2027) -> BrowserTab {
  tab = open_tab("/")
  set_year(tab, year)
  tab
}

pub fn set_year(tab: BrowserTab, year: Int) {
  shown = tab.texts(css("output"))[0].to_int() else panic("the year isn't a number")
  for _ in 0..(year - shown).abs() {
    tab.click(if year > shown { "Next year" } else { "Previous year" })
  }
}

// Opens the page with these jobs on the Tokyo server, and none on the others.
pub fn open_with_tokyo(crontab: Str) -> BrowserTab {
  tab = open_example()
  tab.type("Crontab of mumbai-crm", "")
  tab.type("Crontab of nyc-office", "")
  tab.type("Crontab of tokyo-shop", crontab)
  tab
}

// The lines that cron would act on, from the downloaded crontab.
pub fn downloaded_jobs(tab: BrowserTab) -> List<Text> {
  tab.click("New crontab")
  tab.click("Download")
  file = tab.downloads().last() else panic("nothing was downloaded")
  file.text()
    .lines()
    .filter(line => not line.is_empty() and not line.starts_with("#"))
    .map(line => Text(line))
}
