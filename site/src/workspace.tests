import json
import random
import test_tabs { BrowserTab, becomes_true, css, open_tab, wait }
import ./pages {
  downloaded, downloaded_jobs, open_cities, open_example, open_with_saved, shown_year,
}
import ./rules/fleet { Server }

with test_tabs

fn origins(tab: BrowserTab) -> List<Text> { tab.texts(css(".origin")) }

fn server_titles(tab: BrowserTab) -> List<Text> {
  List.filled_by(tab.count(css(".server")), i => tab.name_of(css(".server:nth-of-type({i + 1})")))
}

test "servers, clocks and fits outlast a reload, and reach another tab" {
  tab = open_cities([(:tokyo, ""), (:new_york, "")])
  tab.type("Crontab of Tokyo", "30 2 * 3 mon mail")
  tab.type("New clock", "UTC+01:00 · Lagos, Berlin in winter")
  tab.click("Fit to 2027's dates")
  tab.reload()
  expect tab.value("Crontab of Tokyo") == "30 2 * 3 mon mail" and tab.value("New clock") == "60"
  expect tab.is_checked(css(".fit input"))

  other = open_tab("/")
  other.type("Crontab of New York", "@daily tidy")
  expect becomes_true(1s, () => tab.value("Crontab of New York") == "@daily tidy")
}

test "a fit that an edit dropped comes back with its line's text, after a reload too" {
  set_time_limit(120s)
  tab = open_cities([(:tokyo, "0 1 * 3 1 x")])
  tab.click("Fit to 2027's dates")
  expect tab.texts(css(".verdict")) == ["Exact in 2027"]
  tab.type("Crontab of Tokyo", "0 1 * 3 1 y")
  expect tab.texts(css(".verdict")) == ["Not exact"]
  tab.reload()
  tab.type("Crontab of Tokyo", "0 1 * 3 1 x")
  expect tab.texts(css(".verdict")) == ["Exact in 2027"]
  expect downloaded_jobs(tab) == ["0 16 * 3 0 x", "0 16 28 2 * x"]
}

test "a chosen year outlasts a reload, until that year has ended" {
  set_time_limit(120s)
  tab = open_cities([(:tokyo, "0 1 * 3 1 audit")])
  tab.click("Fit to 2027's dates")
  pages.set_year(tab, 2028)
  expect downloaded_jobs(tab) == ["0 16 * 3 0 audit"]
  before = downloaded(tab)
  tab.reload()
  expect shown_year(tab) == 2028
  expect downloaded(tab) == before

  tab.close()
  wait(24h * 730)
  expect shown_year(open_tab("/")) == 2029
}

type Choice =
  | year
  | new_clock
  | old_clock
  | name
  | crontab
  | fit
  | add
  | remove
  | clear
  | joining
  | run_once
  | describing

fn choose(tab: BrowserTab, choice: Choice) {
  match choice {
    :year => tab.click("Next year")
    :new_clock => tab.type("New clock", "UTC+04:00 · Dubai")
    :old_clock => tab.type("Clock of tokyo-shop", "UTC+04:00 · Dubai")
    :name => tab.type("Name of server 1", "osaka")
    :crontab => tab.type("Crontab of tokyo-shop", "@daily a")
    :fit => tab.click(css(".job:nth-child(1) .fit input"))
    :add => tab.click("Add a server")
    :remove => tab.click("Remove tokyo-shop")
    :clear => tab.click("Clear all")
    :describing => pages.flip_describing(tab)
    :joining | :run_once => {
      tab.type("Crontab of tokyo-shop", "0 1 * * * a\n0 2 * * * a\n@daily b\n@hourly b")
      tab.click(pages.join_switch)
      if choice == :run_once { tab.click(css(".job:nth-child(3) .once input")) }
    }
  }
}

test "whatever has been chosen, a reload and another tab give the same crontab" {
  set_time_limit(120s)
  choice = each(Choice.all)
  (other, tab) = (open_tab("/"), open_example(year: 2028))
  choose(tab, choice)
  before = downloaded(tab)
  tab.reload()
  expect downloaded(tab) == before
  expect downloaded(other) == before
}

test "the page opens on the chosen year, or on the current one if that's later or none was chosen" {
  set_time_limit(120s)
  (chosen, now) = (each(2026, 2027, 2028, 2029), each(2027, 2028, 2029))
  open_example(year: chosen).close()
  wait(24h * 365 * (now - 2027))
  expect shown_year(open_tab("/")) == if now > chosen { now } else { chosen }
}

test "a page that's left open over New Year stops cautioning about the year that has ended" {
  set_time_limit(120s)

  // This waits from 09:00 on 1 March until 23:30 on 31 December. A tab is opened first, since the
  // page's clock gets ahead of the test's if a wait comes before any.
  open_tab("/").close()
  wait(24h * 305 + 14h + 30m)
  tab = open_cities([(:tokyo, "0 1 1 * * invoice")])
  pages.set_year(tab, 2028)
  tab.click("Fit to 2028's dates")
  wait(25m)
  expect pages.cautions_on_tab(tab).size == 1
  wait(6m)
  expect pages.cautions_on_tab(tab) == []
}

test "a past year can be previewed, and stays while another tab is opened and edited" {
  set_time_limit(120s)
  tab = open_example(year: 2026)
  other = open_tab("/")
  other.type("Crontab of nyc-office", "@daily a")
  expect becomes_true(1s, () => tab.value("Crontab of nyc-office") == "@daily a")
  tab.type("Crontab of nyc-office", "@daily b")
  expect becomes_true(1s, () => other.value("Crontab of nyc-office") == "@daily b")
  expect (shown_year(tab), shown_year(other)) == (2026, 2027)
}

test "what was saved with no year opens on the current one" {
  set_time_limit(120s)
  tab = open_with_saved(
    `{"servers":[{"id":1,"name":"a","offset":540,"crontab":"0 1 * 3 1 b","fitted":["0 1 * 3 1 b"]}],"target":60}`
  )
  expect shown_year(tab) == 2027 and not tab.is_checked(pages.join_switch)
  expect downloaded_jobs(tab) == ["0 17 * 3 0 b", "0 17 28 2 * b"]
}

test "what was saved before lines could be described opens with that off" {
  set_time_limit(120s)
  tab = open_with_saved(
    `{"servers":[{"id":1,"name":"a","offset":0,"crontab":"0 1 * * * b","fitted":[]}],"target":0,"is_joining":true,"run_once":["b"]}`
  )
  expect downloaded(tab).lines()[3..] == ["# Was 0 1 * * *", "0 1 * * * b"]
  expect tab.is_checked(pages.join_switch) and not tab.is_checked(pages.describe_switch)
}

test "the page still works when nothing can be saved, or what's saved is damaged" {
  tab = open_example()
  tab.store(:local, "fleet", `{"servers": [{"id": 1, "name": "a", "offset": 9999, "crontab": ""}]}`)
  tab.reload()
  expect tab.count(css(".server")) == 3

  tab.set_storage_full(true)
  tab.type("Crontab of tokyo-shop", "0 12 * * * lunch")
  expect downloaded_jobs(tab)[0] == "0 3 * * * lunch"
}

test "Undo puts a server back in its place, and keeps what was done meanwhile" {
  tab = open_example()
  tab.type("Crontab of tokyo-shop", "@daily a")
  tab.type("Crontab of mumbai-crm", "")
  tab.type("Crontab of nyc-office", "@daily b")
  tab.click("Remove nyc-office")
  expect origins(tab) == ["tokyo-shop, line 1"]

  // The new server takes the id that was freed.
  tab.click("Add a server")
  tab.type("Crontab of Server 3", "@daily c")
  tab.click("Undo")
  expect origins(tab) == ["tokyo-shop, line 1", "nyc-office, line 1", "Server 3, line 1"]
  expect downloaded_jobs(tab) == ["0 15 * * * a", "0 5 * * * b", "0 0 * * * c"]
}

fn toasts_shown(tab: BrowserTab) -> List<Text> { tab.texts(css("[data-kind]")) }

fn press_undo_at(tab: BrowserTab, at: Int) {
  tab.click(css("[data-kind]:nth-child({at + 1}) button", text: "Undo"))
}

fn press_undo(tab: BrowserTab, notice: Str) {
  press_undo_at(
    tab,
    toasts_shown(tab).find_where(it => it.starts_with(notice)) else panic("no {notice}"),
  )
}

test "two removed servers come back in their order, though the first is undone first" {
  set_time_limit(120s)
  tab = open_cities([(:tokyo, "0 3 * * * backup"), (:london, "MAILTO=\"\"\n0 4 * * * sync")])
  before = downloaded(tab)
  tab.click("Remove Tokyo")
  tab.click("Remove London")
  press_undo(tab, "Removed Tokyo")
  press_undo(tab, "Removed London")
  expect downloaded(tab) == before and not before.contains("CHECK")
  tab.reload()
  expect origins(tab) == ["Tokyo, line 1", "London, line 2"]
}

test "a server that's put back before Clear all is undone still comes back in its order" {
  set_time_limit(120s)
  tab = open_cities([(:tokyo, "@daily a"), (:london, "@daily b"), (:mumbai, "@daily c")])
  tab.click("Remove London")
  tab.click("Clear all")
  press_undo(tab, "Removed London")
  press_undo(tab, "Cleared all")
  expect origins(tab) == ["Tokyo, line 1", "London, line 1", "Mumbai, line 1"]
  expect tab.count(css(".server")) == 3
}

test "servers come back in order when each was removed in another tab, and one was added since" {
  set_time_limit(120s)
  tab = open_cities([(:tokyo, "@daily a"), (:london, "@daily b")])
  other = open_tab("/")
  tab.click("Remove Tokyo")
  expect becomes_true(1s, () => origins(other) == ["London, line 1"])
  other.click("Remove London")
  other.click("Add a server")
  other.type("Crontab of Server 1", "@daily c")
  expect becomes_true(1s, () => origins(tab) == ["Server 1, line 1"])
  press_undo(tab, "Removed Tokyo")
  expect becomes_true(1s, () => origins(other).size == 2)
  press_undo(other, "Removed London")
  expect origins(other) == ["Tokyo, line 1", "London, line 1", "Server 1, line 1"]
}

// The file has a heading for a blank server too, and calls one that has no name by its id.
test "undoing every removal, in any order and with no other edit, gives back the same file" {
  set_time_limit(120s)
  var rng = random.new(u8(each(0..4))), ids: List<Int> = [1, 2, 3, 4]
  rng.shuffle(edit ids)
  var servers: List<Server> = [
    Server { id: ids[0], name: "Tokyo", offset: 540, crontab: "@daily a" },
    Server { id: ids[1], name: "", offset: 0, crontab: "@daily b" },
    Server { id: ids[2], name: "", offset: 330, crontab: "@daily c" },
    Server { id: ids[3], name: "", offset: 60, crontab: "" },
  ]
  rng.shuffle(edit servers)
  tab = open_with_saved(json.encode(Fleet { servers }))
  (file, order) = (downloaded(tab), servers.filter(it => not it.is_blank()).map(it => it.title()))

  for _ in 0..4 {
    tab.click("Jobs")
    var steps = 0
    while steps < 6 or not toasts_shown(tab).is_empty() {
      shown = origins(tab).map(it => Text(it.cut(',').0))
      expect shown == order.filter(title => shown.has(title))

      on_offer = toasts_shown(tab).size
      if on_offer > 0 and (steps >= 6 or shown.is_empty() or rng.below(3) == 0) {
        press_undo_at(tab, rng.below(on_offer))
      } else if rng.below(3) == 0 {
        tab.click("Clear all")
      } else {
        tab.click("Remove {shown[rng.below(shown.size)]}")
      }

      steps += 1
    }

    expect downloaded(tab) == file
  }
}

test "removing the first server leaves the others with their own text" {
  tab = open_example()
  tab.click("Remove tokyo-shop")
  tab.type("Crontab of mumbai-crm", "@daily a")
  expect origins(tab) == ["mumbai-crm, line 1", "nyc-office, line 1", "nyc-office, line 2"]
}

test "clearing leaves one blank server, and can be undone" {
  tab = open_example()
  tab.click("Clear all")
  expect tab.count(css(".server")) == 1 and tab.is_focused("Name of server 1")
  tab.type("Crontab of Server 1", "@daily mine")
  tab.click("Undo")
  expect origins(tab).size == 8 and origins(tab).last() == "Server 1, line 1"
}

test "undoing Clear all keeps a newer server that has only a name, and takes away a blank one" {
  set_time_limit(120s)
  tab = open_cities([(:tokyo, "@daily a"), (:london, "@daily b")])
  tab.click("Clear all")
  tab.click("Add a server")
  tab.type("Name of server 2", "Berlin")
  tab.click("Undo")
  expect server_titles(tab) == ["Tokyo", "London", "Berlin"]
}

test "servers that were saved with ranks keep their order, and Undo gives one its number back" {
  set_time_limit(120s)
  tab = open_with_saved(
    `{"servers":[{"id":2,"name":"","offset":540,"crontab":"0 3 * * * a","fitted":[],"rank":1},{"id":1,"name":"London","offset":0,"crontab":"0 4 * * * b","fitted":[],"rank":4}],"target":0,"next_rank":5}`
  )
  expect server_titles(tab) == ["Server 2", "London"]
  expect downloaded_jobs(tab) == ["0 18 * * * a", "0 4 * * * b"]

  tab.click("Remove Server 2")
  tab.click("Add a server")
  tab.click("Undo")
  expect server_titles(tab) == ["Server 2", "London", "Server 3"]
  expect tab.value("Name of server 3") == "" and tab.value("Crontab of Server 3") == ""
}

test "what an older page saved with only some servers ranked keeps its order through Undo" {
  set_time_limit(120s)
  older = `{"servers":[{"id":3,"name":"a","offset":0,"crontab":"","rank":2},{"id":2,"name":"b","offset":0,"crontab":""},{"id":1,"name":"c","offset":0,"crontab":""}],"next_rank":4}`
  tab = open_with_saved(older)
  expect tab.stored(:local, "fleet") == older
  for name in ["a", "b", "c"] { tab.click("Remove {name}") }
  for name in ["b", "a", "c"] { press_undo(tab, "Removed {name}") }
  expect server_titles(tab) == ["a", "b", "c"]
}

test "undoing Clear all puts its servers above an example that was loaded since" {
  set_time_limit(120s)
  tab = open_cities([(:tokyo, "@daily a"), (:london, "@daily b")])
  tab.click("Clear all")
  tab.click("Load the example")
  tab.click("Undo")
  expect server_titles(tab) == ["Tokyo", "London", "tokyo-shop", "mumbai-crm", "nyc-office"]
}

test "a blank server has no Undo, and any other stays away once its Undo has lapsed" {
  set_time_limit(120s)
  tab = open_cities([(:tokyo, "@daily a"), (:london, "@daily b")])
  tab.click("Add a server")
  tab.click("Remove Server 10")
  tab.click("Remove Tokyo")
  expect toasts_shown(tab).size == 1
  wait(11s)
  expect toasts_shown(tab) == [] and server_titles(tab) == ["London"]
}

test "the example can be brought back" {
  tab = open_example()
  tab.click("Clear all")
  tab.click("Remove Server 1")
  expect tab.count(css(".server")) == 0
  tab.click("Load the example")
  expect origins(tab).size == 7
}
