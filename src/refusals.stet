// A scene that's turned away for lack of room has still been received. Its bin's items have moved,
// so its number is saved before the cell is told, which withdraws the bin's older scene or ranking.
//
// There are two kinds of refusal, and both end in `save`:
// - The cell is full, and gets 429. The request saves the number, in `record_if_cell_is_full`.
// - The server is short of memory or disk, and the cell gets a 5xx. The request may not be able to
//   go on, so `RecordingOrder` has the number saved by `run`, in the background.
import error
import runtime
import serving
import system
import tasks
import server/http { Order, Response }
import server/rules
import server/work_queue
import ./queries { Declared, declared_layout }
import ./scenes { SceneNumber }
import ./state { BinId, database }

// Returns once the bin is at this number or a higher one, on disk.
fn save(bin: BinId, number: SceneNumber) {
  database.change(rules.no_caller(), (state, tx) => {
    // New bins mustn't use up the last of the room, which rankings and withdrawals need.
    if state.bins.has(bin) { tx.allow_when_full() }
    state.refuse(bin, number)
  })

  // The cell should still send its scene again. If this change counted as part of its upload, the
  // refusal would lose its Retry-After.
  serving.restart_side_effects()
}

// A write that's refused saves nothing, so the number takes a change of its own. If that fails, the
// cell gets its error and not the 429.
pub fn record_if_cell_is_full(
  bin: BinId,
  number: SceneNumber,
  write: fn() -> Response fails error.Error,
) -> Response {
  write() catch e {
    if e.status == 429 { save(bin, number) }
    fail e
  }
}

// Answers each request in the usual order, and records each upload that the server has no room for.
//
// A request that runs out of memory is stopped without running any `catch`, often before its
// handler has begun. Only a cleanup runs then, and it isn't allowed to save, so it asks `run` to.
pub data RecordingOrder {}

unique type Unanswered { bin: BinId, number: SceneNumber } cleanup ask_to_save(bin, number)

pub RecordingOrder is Order<Text> {
  fn answer(self, edit arrived: http.Arrived<Text>, steps: http.OrderSteps<Text>) -> Response {
    usual = http.UsualOrder {}
    (bin, number) = announced_scene(edit arrived) else return usual.answer(edit arrived, steps)

    unanswered = Unanswered { bin, number }
    response = usual.answer(edit arrived, steps) catch e {
      // One that ran out of time may have been waiting for room, but these weren't turned away.
      is_cut_off = tasks.cancel_reason() is some(reason) and reason is not :timed_out
      if is_cut_off or not is_lack_of_room(e) { unanswered.cancel_cleanup() }
      fail e
    }

    unanswered.cancel_cleanup()
    response
  }
}

// Returns none unless this is a cell's upload, and all that comes before its body is well formed.
fn announced_scene(edit arrived: http.Arrived<Text>) -> (BinId, SceneNumber)? {
  if arrived.request().method != "PUT" { return none }

  {
    arrived.require_path()
    route = arrived.require_route()
    arrived.require_caller()
    request = arrived.request()
    layout = declared_layout(request, request.any_sent().read<http.Later<Declared>>())

    // A body that's sent in chunks has no length, and is taken to have the right one.
    size = 2 * layout.width * layout.height
    if size > scenes.max_bytes { return none }
    if request.header("content-length") is some(length) and length.to_int() != size { return none }

    [("bin", bin), ("number", number)] = arrived.values(route) else return none
    (try BinId.of(bin), try SceneNumber.of(try number.to_int()))
  } catch _ {
    none  // The usual order finds the same fault, and answers it.
  }
}

// The library has several statuses and causes for low memory, so this leaves out only what's known
// to be something else.
fn is_lack_of_room(failure: error.Error) -> Bool {
  failure.status >= 500 and not is_disk_error(failure)
}

// A failed write's cause is `:other`, and a failed sync's is `:unknown`.
fn is_disk_error(failure: error.Error) -> Bool {
  failure.status == 503 and failure.cause is :other | :unknown
}

pub locked port ToSave = work_queue.Queue<(BinId, SceneNumber), ()>

// Each upload waits for one number at a time, and the server limits how many uploads run at once.
// So the queue needs no limit of its own.
pub const queue_capacity = system.no_limit

// Memory that has had no room for a number for this long is taken to stay full.
const patience = 30s

// Even so small a change may be stopped while a large scene is being saved, or be left waiting
// behind one. So each try is short, and a pause before the next lets that scene finish.
const try_limit = 2s
const pause = 100ms

// The request may have been canceled by now, which would end any wait that isn't in `uncanceled`.
fn ask_to_save(bin: BinId, number: SceneNumber) {
  give_up_at = Clock.monotonic() + patience
  while is_worth_saving(bin, number) {
    tasks.uncanceled(try_limit, () => work_queue.call(ToSave, (bin, number))) catch e {
      if is_disk_error(e)
          or e.cause is :full
          or is_about_to_stop()
          or Clock.monotonic() > give_up_at {
        return Log.line("couldn't record that scene {number} of bin {bin} was refused: {e}")
      }

      _ = tasks.uncanceled(forever, () => tasks.sleep(pause))  // The sleep is its own time limit.
    }
  }
}

fn is_worth_saving(bin: BinId, number: SceneNumber) -> Bool {
  newest = database.state().newest_number(bin) else return not is_memory_full_of_bins()
  newest < number
}

// The store takes no new bin once 75% of the memory is in use. This is a little under that, since
// requests and jobs always need some too.
const full_percent = 70

const page_bytes = 4096  // `serving.lasts_past` counts in pages of this size.

// Whether the long-lived memory would still be full without the waiting scenes. They'll give theirs
// back, but bins never do, so a cell isn't kept waiting for that.
fn is_memory_full_of_bins() -> Bool {
  waiting_pages = database.state().waiting_bytes() / page_bytes
  serving.lasts_past(full_percent, pages: -waiting_pages)
}

// `run` is canceled about 8 seconds after SIGTERM, and there's then nobody to ask.
fn is_about_to_stop() -> Bool { runtime.read(:since_sigterm_ms) is some(ms) and ms > 5000 }

// Runs until the server stops. With several workers, refusals that come together share a sync.
pub fn run() {
  tasks.each_index(8, _ => work_queue.worker(ToSave, ((bin, number)) => save(bin, number)))
}
