// Each step picks among the servers on the page, or among the Undos that are on offer.
type Step = add | type_into(u8) | erase(u8) | remove(u8) | clear | undo(u8) | expire(u8)
type Undo = of_removal(Server) | of_clear(since: Int)
type Steps = List<Step> where it.size <= 24

type Desk { fleet: Fleet, undos: List<Undo> = [], clearings: Clearings = Map(), added: Int = 0 }

// Each server has a clock that's later than those of all before it, by which its age can be told.
fn Desk.mark_newest(edit self) {
  @added += 1
  @fleet.servers[@fleet.servers.size - 1].offset = Offset(@added)
}

// Like the page, it has no Undo for a blank server, and no Clear all while they're all blank.
fn Desk.take_step(edit self, step: Step) {
  size = @fleet.servers.size
  match step {
    :add => {
      _ = @fleet.add_server()
      @mark_newest()
    }
    :type_into(pick) if size > 0 => @fleet.servers[pick % size].crontab = "# Typed"
    :erase(pick) if size > 0 => @fleet.servers[pick % size].crontab = ""
    :remove(pick) if size > 0 => {
      removed = @fleet.remove(@fleet.servers[pick % size].id) else panic("it wasn't removed")
      if not removed.is_blank() { @undos.push(:of_removal(removed)) }
    }
    :clear if @fleet.servers.any(server => not server.is_blank()) => {
      @undos.push(:of_clear(@fleet.clear(edit @clearings)))
      @mark_newest()
    }
    :undo(pick) if not @undos.is_empty() => match @undos.remove(pick % @undos.size) {
      :of_removal(server) => @fleet.insert([server])
      :of_clear(since) => @fleet.undo_clear(edit @clearings, since)
    }
    :expire(pick) if not @undos.is_empty() => _ = @undos.remove(pick % @undos.size)
    else => {}
  }
}

fn desk_after(steps: [Step]) -> Desk {
  var desk = Desk { fleet: Fleet { servers: [] } }
  for step in [Step.add, :add, :add, :type_into(0), :type_into(2)] { desk.take_step(step) }
  for step in steps { desk.take_step(step) }
  desk
}

test "whatever is added, removed and put back, the servers stay in the order that they came in" (
  steps: Steps,
) {
  var desk = desk_after([])
  for step in steps {
    desk.take_step(step)
    ages = desk.fleet.servers.map(server => server.offset)
    expect ages == Set.of(ages).keys().sorted()
  }
}

test "after any history, undoing every removal gives back the same servers, with the same ids" (
  history: Steps,
  steps: Steps,
  picks: [u8; 24],
) {
  var desk = desk_after(history)
  desk.undos.clear()
  before = copy desk.fleet.servers
  for step in steps {
    servers = desk.fleet.servers
    is_undoable = match step {
      :remove(pick) => not servers.is_empty() and not servers[pick % servers.size].is_blank()
      :clear | :undo(_) => true
      :add | :type_into(_) | :erase(_) | :expire(_) => false
    }

    if is_undoable { desk.take_step(step) }
  }

  for pick in picks { desk.take_step(:undo(pick)) }
  expect desk.fleet.servers == before
}

test "the blank server that Clear all left doesn't come back with a later Clear all" {
  desk = desk_after([:remove(0), :clear, :undo(0), :clear, :undo(u8(each(0, 1))), :undo(0)])
  expect desk.fleet.servers == desk_after([]).fleet.servers
}
