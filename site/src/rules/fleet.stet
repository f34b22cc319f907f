// What the engineer enters: the servers, the clock that they're moving to, and a year to preview.
import json { Json }
import ./clock { Offset, Year }

// The example has no ranks, and nor has what an older page saved, until `with_ranks` gives them.
const unranked = -1

pub data Server {
  key id: Int,
  name: Text,
  offset: Offset,
  crontab: Text,
  // The text of each line that's to be fitted to the previewed year's dates.
  fitted: List<Text> = [],
  // Servers are ranked as they're added, and listed in that order. Unlike an id, a rank is never
  // reused, so it still gives a server's place after others have come and gone.
  rank: Int = unranked,
}

pub data Fleet {
  servers: List<Server>,
  target: Offset = 0,
  chosen_year: Year? = none,
  is_joining: Bool = false,
  // The commands for which Run once is on.
  run_once: List<Text> = [],
  // Whether the merged crontab says in words when each line runs.
  is_describing: Bool = false,
  next_rank: Int = 0,
}

// An older page saved an optional "rank". The list has the same order, so that isn't read.
pub Server is Json {
  rank as "order"
  removed = ["rank"]
}

pub Fleet is Json

// A name that's fit to show, and to put in a comment.
pub fn Server.title(self) -> Text {
  claim not result.has('\n')

  if @name.is_blank() { "Server {@id}" } else { @name.words().list().join(" ") }
}

// The year to preview when the page is opened. A choice lapses once its year has ended.
pub fn Fleet.opening_year(self, current: Year) -> Year {
  if @chosen_year is some(chosen) and chosen >= current { chosen } else { current }
}

pub fn Fleet.unused_id(self) -> Int { (@servers.map(server => server.id).max() else 0) + 1 }

fn Fleet.new_rank(edit self) -> Int {
  @next_rank += 1
  @next_rank - 1
}

// Each tab that loads the same fleet gives it the same ranks.
pub fn Fleet.with_ranks(take self) -> Fleet {
  for i in 0..@servers.size {
    if @servers[i].rank == unranked { @servers[i].rank = @new_rank() }
  }

  self
}

// Adds a server with no jobs, and returns its id.
pub fn Fleet.add_server(edit self) -> Int {
  claim if (old self).has_own_ids() { @has_own_ids() }
  claim @servers
    == old @servers
      + [Server { id: result, name: "", offset: 0, crontab: "", rank: old @next_rank }]

  (id, rank) = (@unused_id(), @new_rank())
  @servers.push(Server { id, name: "", offset: 0, crontab: "", rank })
  id
}

pub fn Fleet.set_fitted(edit self, server_id: Int, line: Str, is_fitted: Bool) {
  // The switch changes that line of that server, and nothing else.
  claim @target == old @target and @chosen_year == old @chosen_year
  claim @is_joining == old @is_joining and @run_once == old @run_once
  claim @is_describing == old @is_describing
  claim @servers.size == old @servers.size
  claim every i, before in old @servers {
    @servers[i] == Server { ..before, fitted: @servers[i].fitted } and every text: Text {
      @servers[i].fitted.has(text)
        == if before.id == server_id and text == line { is_fitted } else { before.fitted.has(text) }
    }
  }

  for edit server in @servers {
    if server.id != server_id { continue }
    server.fitted.retain(other => other != line)
    if is_fitted { server.fitted.push(line) }
  }
}

pub fn Fleet.set_run_once(edit self, command: Str, is_on: Bool) {
  // The switch changes that command, and nothing else.
  claim self == Fleet { ..old self, run_once: @run_once }
  claim every text: Text {
    @run_once.has(text) == if text == command { is_on } else { old @run_once.has(text) }
  }

  @run_once.retain(other => other != command)
  if is_on { @run_once.push(command) }
}

// Whether nothing has been typed into it.
pub fn Server.is_blank(self) -> Bool { @name.is_blank() and @crontab.is_blank() }

// Puts servers in by their ranks.
pub fn Fleet.insert(edit self, servers: [Server]) {
  claim if (old self).has_own_ids() { @has_own_ids() }
  claim if (old self).is_in_order() { @is_in_order() }
  claim @servers.size == old @servers.size + servers.size
  claim every server in old @servers {
    if server.is_blank() { @has_copy_of(server) } else { @servers.has(server) }
  }

  claim every server in servers { @has_copy_of(server) }

  for server in servers {
    id = @free_id_for(server)
    position = @servers.find_where(other => other.rank > server.rank) else @servers.size
    @servers.insert(position, Server { ..server, id })
  }
}

// A server whose id is taken gets another, unless it was taken by a newer one that's blank. That
// gives it up, since the file calls a server that has no name by its id.
fn Fleet.free_id_for(edit self, server: Server) -> Int {
  at = @servers.find_where(other => other.id == server.id) else return server.id
  gives_way = @servers[at].is_blank() and @servers[at].rank > server.rank
  if not gives_way { return @unused_id() }
  @servers[at].id = @unused_id()
  server.id
}

// Adds these as new servers, in place of any that are blank.
pub fn Fleet.fill_with(edit self, servers: [Server]) {
  claim if (old self).has_own_ids() { @has_own_ids() }
  claim every server in old @servers { server.is_blank() or @servers.has(server) }
  claim every i, server in servers { @has_copy_of(Server { ..server, rank: old @next_rank + i }) }

  ranked = List.filled_by(servers.size, i => Server { ..servers[i], rank: @next_rank + i })
  @next_rank += servers.size
  @servers.retain(server => not server.is_blank())
  @insert(ranked)
}

// The order decides which settings a job inherits.
pub spec fn Fleet.is_in_order(self) -> Bool {
  every later in 0..@servers.size {
    every earlier in 0..later { @servers[earlier].rank <= @servers[later].rank }
  }
}

// A server is removed or fitted by its id, so one that shared an id could be hit by mistake.
pub spec fn Fleet.has_own_ids(self) -> Bool {
  every later in 0..@servers.size {
    every earlier in 0..later { @servers[earlier].id != @servers[later].id }
  }
}

// Whether it has this server as it was typed, under any id.
pub spec fn Fleet.has_copy_of(self, server: Server) -> Bool {
  any other in @servers { other == Server { ..server, id: other.id } }
}
