// Scores waiting scenes in the background.
//
// A job scores one scene. A turn is a cell's chance to start one job, and turns.stet gives each
// busy cell one at a time. A place is where a bin stands in line for its cell's turns
// (places.stet).
//
// The work queue shares the workers between cells, but it's only in memory. So uploads don't add to
// it. It's fed from the store's waiting scenes, and a restart or a failed job loses nothing.
import cores
import error
import runtime
import system
import tasks
import server/rules
import server/work_queue
import ./places { Places }
import ./rankings { Ranking }
import ./scenes { Scene }
import ./state { Job, database }
import ./turns { Turn, Turns }

pub locked port TurnQueue = work_queue.Queue<Turn, ()>
pub locked port CellTurns = Turns { ask, arrive, forget_if_any_lost }
pub locked port BinPlaces = Places { is_due, start_job, leave_line, forget_unless_waiting }

// `CellTurns` holds each cell to one turn at a time, so the queue needs no limit of its own.
pub const queue_capacity = system.no_limit

// Runs until the server stops.
pub fn feed_queue() {
  while not tasks.is_canceled() {
    waiting = database.state().waiting_jobs()
    now = Clock.monotonic()
    BinPlaces.forget_unless_waiting(waiting, now)
    for job in waiting {
      if BinPlaces.is_due(job, now) { queue_turn(job.cell) }
    }

    news = database.watch(state => state.waiting_jobs() != waiting)
    _ = news.key.wait_until(1s, () => news.is_due())
  }
}

// Runs until the server stops. A turn that's just reaching a worker looks lost too, which gives
// each cell a spare one, so this doesn't look often.
pub fn recover_lost_turns() {
  while tasks.sleep(10s) is :woke { CellTurns.forget_if_any_lost(TurnQueue.waiting()) }
}

fn queue_turn(cell: Text) {
  turn = CellTurns.ask(cell) else return
  runtime.set_tenant(turn.tenant)
  work_queue.add(TurnQueue, turn)
}

// Runs `count` workers until the server stops.
pub fn run(count: Int, rank: concurrent fn(Frozen<Scene>) -> Ranking fails error.Error) {
  tasks.each_index(count, _ => work_queue.worker(TurnQueue, turn => {
    CellTurns.arrive(turn)
    waiting = database.state().waiting_jobs_of(turn.cell)
    job = BinPlaces.start_job(waiting, Clock.monotonic()) else return
    queue_turn(turn.cell)  // Another worker may be free for the cell's next scene.
    scene = database.state().waiting_scene(job.bin, job.scene_number) else return
    if save(job, rank(scene)) { BinPlaces.leave_line(job) }
  }))
}

// This leaves the core free to serve requests.
pub fn rank_on_helper_thread(scene: Frozen<Scene>) -> Ranking {
  cores.compute(() => rankings.rank(scene)) else fail error.unavailable("scoring was canceled")
}

// Returns false if the bin has moved on.
fn save(job: Job, ranking: Ranking) -> Bool {
  database.change(rules.no_caller(), (state, tx) => {
    tx.allow_when_full()  // A ranking replaces its scene, which is larger unless it's tiny.
    if state.finish(job.bin, ranking) { return true }
    tx.log_after_commit("discarded a ranking of scene {job.scene_number} of bin {job.bin}")
    false
  })
}
