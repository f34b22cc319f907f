// Builds the fleets and reports that tests start from.
import ./clock { Offset, Year }
import ./fleet { Fleet, Server }
import ./memo { Memo }
import ./report { Report, report_on }

// What's entered for a server. With `is_fitted`, each of its lines is fitted.
pub data Draft { name: Text = "", offset: Offset = 0, crontab: Text, is_fitted: Bool = false }

// The ids count down from 9, so that code can't pass by taking a position for an id.
pub fn fleet_with(drafts: [Draft], target: Offset = 0) -> Fleet {
  var servers = List<Server>()
  for i, draft in drafts {
    Draft { name, offset, crontab, is_fitted } = draft
    fitted: List<Text> = if is_fitted { crontab.lines().map(line => Text(line)) } else { [] }
    servers.push(Server { id: 9 - i, name, offset, crontab, fitted })
  }

  Fleet { servers, target }
}

pub table City | title: Str | offset: Offset {
  tokyo        | "Tokyo"    | 540
  mumbai       | "Mumbai"   | 330
  new_york     | "New York" | -300
  london       | "London"   | 0
}

pub fn cities(crontabs: [(City, Str)], target: Offset = 0) -> Fleet {
  drafts = crontabs.map(it => Draft { name: it.0.title, offset: it.0.offset, crontab: it.1 })
  fleet_with(drafts, target: target)
}

// As on the page, the current year is previewed unless another is chosen.
pub fn report_for(
  fleet: Fleet,
  current: Year = 2027,
  previewed: Year? = none,
  memo: Memo = Memo.of([]),
) -> Report {
  report_on(fleet, previewed else current, current, memo)
}
