// Remove and Clear all, and the Undos that are on offer for them.
import ./fleet { Fleet, Server }

pub type Removal {
  pub readonly servers: List<Server>,
  // For Clear all, the last rank that was given before it. Its Undo takes away any blank server
  // that's newer, such as the one that it left.
  last_rank: Int? = none,
}

// It's none if there's nothing to undo, as for a blank server.
pub fn remove(edit fleet: Fleet, id: Int) -> Removal? {
  position = try fleet.servers.find_where(server => server.id == id)
  server = fleet.servers.remove(position)
  if server.is_blank() { none } else { Removal { servers: [server] } }
}

// Leaves one blank server.
pub fn clear_all(edit fleet: Fleet) -> Removal {
  removal = Removal { servers: replace(edit fleet.servers, []), last_rank: fleet.next_rank - 1 }
  _ = fleet.add_server()
  removal
}

// They're kept together because undoing one Clear all can change what a later one puts back.
pub type Undos { on_offer: Map<Int, Removal> = Map(), next_ticket: Int = 0 }

pub fn Undos.new() -> Undos { Undos {} }

// Returns the ticket by which to settle it.
pub fn Undos.offer(edit self, take removal: Removal) -> Int {
  @on_offer[@next_ticket] = removal
  @next_ticket += 1
  @next_ticket - 1
}

// Ends an offer, and puts its servers back if Undo was pressed.
pub fn Undos.settle(edit self, ticket: Int, is_pressed: Bool, edit fleet: Fleet) {
  claim if (old fleet).has_own_ids() { fleet.has_own_ids() }
  claim if (old fleet).is_in_order() { fleet.is_in_order() }
  claim every server in old fleet.servers { server.is_blank() or fleet.servers.has(server) }
  claim if is_pressed and (old @on_offer).get(ticket) is some(undone) {
    every server in undone.servers { fleet.has_copy_of(server) }
  }

  // Nor does it take anything that was typed from another Undo.
  claim every other, held in old @on_offer {
    other == ticket or every server in held.servers {
      server.is_blank() or (@on_offer.get(other) is some(left) and left.servers.has(server))
    }
  }

  removal = @on_offer.swap_remove(ticket) else panic("this Undo isn't on offer")
  if not is_pressed { return }

  if removal.last_rank is some(rank) {
    drop_blanks_after(rank, edit fleet.servers)
    for _, edit held in @on_offer { drop_blanks_after(rank, edit held.servers) }
  }

  fleet.insert(removal.servers)
}

fn drop_blanks_after(rank: Int, edit servers: List<Server>) {
  servers.retain(server => not server.is_blank() or server.rank <= rank)
}
