// Fleets for the tests of joining.
import ./clock { Offset }
import ./fleet { Fleet, Server }

pub table City | title: Str | offset: Offset {
  tokyo | "Tokyo" | 540
  mumbai | "Mumbai" | 330
  new_york | "New York" | -300
  london | "London" | 0
}

pub fn joining(crontabs: [(City, Str)], run_once: [Text] = []) -> Fleet {
  var servers = List<Server>()
  for i, (city, crontab) in crontabs {
    servers.push(Server { id: 9 - i, name: city.title, offset: city.offset, crontab })
  }

  Fleet { servers, is_joining: true, run_once }
}
