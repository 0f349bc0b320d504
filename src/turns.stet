// Which cells have a turn in the work queue.
//
// The queue gives every other turn to its oldest entry, and an entry can't be taken back. So a cell
// with many entries would get half of all turns. With one each, the cells simply go round.

// The queue knows a cell by `tenant`, which isn't 0, since that would mean no tenant.
pub data Turn { cell: Text, tenant: Int, ticket: Int }

pub type Turns {
  tenants: Map<Text, Int> = Map(),
  queued_ticket: Map<Text, Int> = Map(),
  last_ticket: Int = 0,
}

pub fn Turns.new() -> Turns { Turns {} }

// Returns a turn to put in the queue, unless the cell has one there.
pub fn Turns.ask(edit self, cell: Text) -> Turn? {
  if @queued_ticket.has(cell) { return none }

  next_tenant = @tenants.size + 1
  @last_ticket += 1
  @queued_ticket[cell] = @last_ticket
  Turn { cell, tenant: @tenants.get_or_insert(cell, next_tenant), ticket: @last_ticket }
}

// The turn has reached a worker, so its cell may ask for another. A turn that had been forgotten
// has been replaced already.
pub fn Turns.arrive(edit self, turn: Turn) {
  if @queued_ticket.get(turn.cell) == turn.ticket { _ = @queued_ticket.swap_remove(turn.cell) }
}

// A turn is lost if memory runs out on its way to a worker, and its cell would then wait for good.
// The queue's size doesn't say whose it was, so every cell may ask again.
pub fn Turns.forget_if_any_lost(edit self, queue_size: Int) {
  if queue_size < @queued_ticket.size { @queued_ticket.clear() }
}
