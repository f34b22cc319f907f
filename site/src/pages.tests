// Helpers for the page tests.
import json
import test_tabs { BrowserTab, css, open_blank_tab, open_tab }
import ./rules/builders { City, cities }

// Opens the page on its example, with the year set, whatever the test's clock says.
pub fn open_example(year: Int = 2027) -> BrowserTab {
  tab = open_tab("/")
  set_year(tab, year)
  tab
}

pub fn shown_year(tab: BrowserTab) -> Int {
  tab.texts(css("output"))[0].to_int() else panic("the year isn't a number")
}

pub fn set_year(tab: BrowserTab, year: Int) {
  shown = shown_year(tab)
  for _ in 0..(year - shown).abs() {
    tab.click(if year > shown { "Next year" } else { "Previous year" })
  }
}

pub fn open_with_saved(text: Str) -> BrowserTab {
  tab = open_blank_tab()
  tab.store(:local, "fleet", text)
  tab.visit("/")
  tab
}

// Opens the page with a server in each of these cities.
pub fn open_cities(crontabs: [(City, Str)]) -> BrowserTab {
  open_with_saved(json.encode(cities(crontabs)))
}

pub const join_switch = "Join lines with the same command"

// Opens the page with these servers, and turns joining on.
pub fn open_joining(crontabs: [(City, Str)]) -> BrowserTab {
  tab = open_cities(crontabs)
  tab.click(join_switch)
  tab
}

pub const describe_switch = "Describe each line in words"

pub fn flip_describing(tab: BrowserTab) {
  tab.click("New crontab")
  tab.click(describe_switch)
}

// Flips the switch on the first card.
pub fn flip_run_once(tab: BrowserTab) {
  tab.click("Jobs")
  tab.click(css(".job:nth-child(1) .once input"))
}

pub fn year_heading(tab: BrowserTab) -> Text {
  tab.click("Year of runs")
  tab.texts(css(".year-panel > header h3"))[0]
}

pub fn downloaded(tab: BrowserTab) -> Text {
  tab.click("New crontab")
  tab.click("Download")
  file = tab.downloads().last() else panic("nothing was downloaded")
  file.text()
}

// The lines that cron would act on, from the downloaded crontab.
pub fn downloaded_jobs(tab: BrowserTab) -> List<Text> {
  downloaded(tab)
    .lines()
    .filter(line => not line.is_empty() and not line.starts_with("#"))
    .map(line => Text(line))
}

pub fn cautions_on_tab(tab: BrowserTab) -> List<Text> {
  tab.click("New crontab")
  tab.texts(css(".cautions li"))
}

// The cautions that show on each card.
pub fn cautions_on_cards(tab: BrowserTab) -> List<List<Text>> {
  tab.click("Jobs")
  List.filled_by(
    tab.count(css(".job")),
    i => tab.texts(css(".job:nth-child({i + 1}) .cautions li")),
  )
}
