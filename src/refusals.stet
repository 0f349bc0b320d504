// A scene that's turned away for lack of room has still been received. Its bin's items have moved,
// so its number is saved, which withdraws the bin's older scene or ranking.
import error
import serving
import tasks
import server/http { Response }
import server/rules
import server/work_queue
import ./scenes { SceneNumber }
import ./state { BinId, database }

// Returns once the bin is at this number or a higher one, on disk.
pub fn save(bin: BinId, number: SceneNumber) {
  database.change(rules.no_caller(), (state, tx) => {
    // New bins mustn't use up the last of the room, which rankings and withdrawals need.
    if state.bins.has(bin) { tx.allow_when_full() }
    state.refuse(bin, number)
  })

  // The cell should still send its scene again. If this change counted as part of its upload, the
  // refusal would lose its Retry-After.
  serving.restart_side_effects()
}

// Answers an upload, and if there's no room for it, saves its number before the cell is told.
//
// A request that runs out of memory is stopped without running any `catch`, often before its
// handler has begun. Only a cleanup runs then, and it isn't allowed to save, so it asks `run` to.
pub fn save_if_out_of_room(
  bin: BinId,
  number: SceneNumber,
  answer: fn() -> Response fails error.Error,
) -> Response {
  unanswered = Unanswered { bin, number }
  response = answer() catch e {
    // A canceled request wasn't turned away. At a shutdown, `run` may not be there to ask either.
    if not is_lack_of_room(e) or tasks.is_canceled() { unanswered.cancel_cleanup() }
    fail e
  }

  unanswered.cancel_cleanup()
  response
}

// The library has several statuses and causes for low memory, so this leaves out only what's known
// to be something else: a failed write's cause is `:other`, and a failed sync's is `:unknown`.
fn is_lack_of_room(failure: error.Error) -> Bool {
  is_disk_error = failure.status == 503 and failure.cause is :other | :unknown
  failure.status >= 500 and not is_disk_error
}

unique type Unanswered { bin: BinId, number: SceneNumber } cleanup ask_to_save(bin, number)

pub locked port ToSave = work_queue.Queue<(BinId, SceneNumber), ()>

// A request only needs one place.
pub const queue_capacity = 1_000_000

fn ask_to_save(bin: BinId, number: SceneNumber) {
  if not database.state().bins.has(bin) { return }
  work_queue.call(ToSave, (bin, number)) catch e {
    Log.line("couldn't record that scene {number} of bin {bin} was refused: {e}")
  }
}

// Runs until the server stops. With several workers, refusals that come together share a sync.
pub fn run() {
  tasks.each_index(8, _ => work_queue.worker(ToSave, ((bin, number)) => save(bin, number)))
}
