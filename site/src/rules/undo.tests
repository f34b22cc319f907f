import ./clock { Offset }

// Each step picks among the servers on the page, or among the Undos that are on offer.
type Step = add | type_into(u8) | erase(u8) | remove(u8) | clear | undo(u8) | expire(u8)
type Steps = List<Step> where it.size <= 24

type Desk { fleet: Fleet, undos: Undos = Undos {}, tickets: List<Int> = [], added: Int = 0 }

// Each server has a clock that's later than those of all before it, by which its age can be told.
fn Desk.mark_newest(edit self) {
  @added += 1
  @fleet.servers[@fleet.servers.size - 1].offset = Offset(@added)
}

// Like the page, it has no Clear all while the servers are all blank.
fn Desk.take_step(edit self, step: Step) {
  size = @fleet.servers.size
  match step {
    :add => {
      _ = @fleet.add_server()
      @mark_newest()
    }
    :type_into(pick) if size > 0 => @fleet.servers[pick % size].crontab = "# Typed"
    :erase(pick) if size > 0 => @fleet.servers[pick % size].crontab = ""
    :remove(pick) if size > 0 => {
      removal = remove(edit @fleet, @fleet.servers[pick % size].id)
      if @fleet.servers.size != size - 1 { panic("it wasn't removed") }
      if removal is some(it) { @tickets.push(@undos.offer(it)) }
    }
    :clear if @fleet.servers.any(server => not server.is_blank()) => {
      @tickets.push(@undos.offer(clear_all(edit @fleet)))
      @mark_newest()
    }
    :undo(pick) | :expire(pick) if not @tickets.is_empty() =>
      @undos.settle(@tickets.remove(pick % @tickets.size), step is :undo(_), edit @fleet)
    else => {}
  }
}

fn desk_after(steps: [Step]) -> Desk {
  var desk = Desk { fleet: Fleet { servers: [] } }
  for step in [Step.add, :add, :add, :type_into(0), :type_into(2)] { desk.take_step(step) }
  for step in steps { desk.take_step(step) }
  desk
}

test "whatever is added, removed and put back, the servers stay in the order that they came in" (
  steps: Steps,
) {
  var desk = desk_after([])
  for step in steps {
    desk.take_step(step)
    ages = desk.fleet.servers.map(server => server.offset)
    expect ages == Set.of(ages).keys().sorted()
  }
}

test "after any history, undoing every removal gives back the same servers, with the same ids" (
  history: Steps,
  steps: Steps,
  picks: [u8; 24],
) {
  var desk = desk_after(history)
  desk.tickets.clear()
  before = copy desk.fleet.servers
  for step in steps {
    servers = desk.fleet.servers
    is_undoable = match step {
      :remove(pick) => not servers.is_empty() and not servers[pick % servers.size].is_blank()
      :clear | :undo(_) => true
      :add | :type_into(_) | :erase(_) | :expire(_) => false
    }

    if is_undoable { desk.take_step(step) }
  }

  for pick in picks { desk.take_step(:undo(pick)) }
  expect desk.fleet.servers == before
}

test "the blank server that Clear all left doesn't come back with a later Clear all" {
  desk = desk_after([:remove(0), :clear, :undo(0), :clear, :undo(u8(each(0, 1))), :undo(0)])
  expect desk.fleet.servers == desk_after([]).fleet.servers
}
