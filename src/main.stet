// Scores the depth scenes that picking cells upload, and keeps each bin's ranked grasp points.
// uploads.stet takes scenes, and refusals.stet records those that there's no room for. state.stet
// has the data, and bins.stet shows it. workers.stet runs the background jobs, which call
// rankings.stet, scoring.stet and items.stet. NOTES.md lists what must always hold.

import cores
import error
import runtime
import settings
import system
import server/auth
import server/config
import server/http
import server/saved_state
import server/work_queue
import ./bins
import ./places { Places }
import ./rankings { Ranking }
import ./refusals
import ./scenes { Scene }
import ./state { database }
import ./tokens
import ./turns { Turns }
import ./uploads
import ./workers

// CELL_TOKENS lists the cells, as name:token pairs, and WORKERS is how many scenes are scored at
// once. HOSTS lists the names that the server answers to, and DATA is the folder for its data.
fn main() {
  memory_limit = runtime.read(:memory_limit) else system.no_limit
  serve(memory_limit, workers.rank_on_helper_thread)
}

// These are parameters so that tests can set a limit, and make scoring take simulated time or fail.
pub fn serve(
  memory_limit: Size = system.no_limit,
  rank: concurrent fn(Frozen<Scene>) -> Ranking fails error.Error,
) {
  system.private_file_modes()  // so that this machine's other users can't read what it saves
  host = settings.host("HOST") else "127.0.0.1"
  port = settings.port("PORT") else 8080
  cells = tokens.from_env()
  worker_count = settings.int("WORKERS", 1, 1024) else cores.count()
  http_config = http.Config { max_body: 65_536, logged_params: ["bin", "number"] }

  // Scene numbers make repeats harmless, so this has the store ignore the Idempotency-Key header.
  store_options = saved_state.Options { idempotency_key_ttl: 0s }

  // Check the settings first, since opening the data may upgrade it, and that can't be undone.
  http_config.validate(host)
  with saved_state.Store = database.open(store_options),
      settings.Given = settings.give(uploads.MemoryLimit { bytes: memory_limit }),
      refusals.ToSave = work_queue.new(refusals.queue_capacity),
      workers.TurnQueue = work_queue.new(workers.queue_capacity),
      workers.CellTurns = Turns.new(),
      workers.BinPlaces = Places.new() {
    cores.each(config.core_count(port), _ => {
      http.serve(
        host,
        port,
        http_config,
        request => auth.by_token(request.bearer(), cells),
        http.coded_errors,
        router => {
          uploads.add_routes(edit router)
          bins.add_routes(edit router)
          router.health("/healthz", () => true)
          router.background(() => refusals.run())
          router.background(() => workers.feed_queue())
          router.background(() => workers.recover_lost_turns())
          router.background(() => workers.run(worker_count, rank))
        },
        store: database.upkeep(),
        order: refusals.RecordingOrder {},
      )
    })
  }
}
