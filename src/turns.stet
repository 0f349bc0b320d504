// Which cells have a turn in the work queue.
//
// Half of the time the queue hands out its oldest turn, and a turn can't be taken back. So a cell
// that queued many would get half of all turns. With one each, the cells simply go round.

// The queue knows a cell by `tenant`, which isn't 0, since that would mean no tenant.
pub data Turn { cell: Text, tenant: Int, id: Int }

pub type Turns {
  tenants: Map<Text, Int> = Map(),
  queued_ids: Map<Text, Int> = Map(),
  last_id: Int = 0,
}

pub fn Turns.new() -> Turns { Turns {} }

// Returns a turn to put in the queue, unless the cell has one there.
pub fn Turns.ask(edit self, cell: Text) -> Turn? {
  if @queued_ids.has(cell) { return none }

  next_tenant = @tenants.size + 1
  @last_id += 1
  @queued_ids[cell] = @last_id
  Turn { cell, tenant: @tenants.get_or_insert(cell, next_tenant), id: @last_id }
}

// The turn has reached a worker, so its cell may ask for another. A turn that had been forgotten
// has been replaced already.
pub fn Turns.arrive(edit self, turn: Turn) {
  if @queued_ids.get(turn.cell) == turn.id { _ = @queued_ids.swap_remove(turn.cell) }
}

// A turn is lost if memory runs out on its way to a worker, and its cell would then wait for good.
// The queue's size doesn't say whose it was, so every cell may ask again.
pub fn Turns.forget_if_any_lost(edit self, queue_size: Int) {
  if queue_size < @queued_ids.size { @queued_ids.clear() }
}
