// Scores waiting scenes in the background.
//
// The work queue shares the workers between cells, but it's only in memory. So uploads don't add to
// it. It's fed from the store's waiting scenes, and a restart or a failed job loses nothing.
import cores
import error
import runtime
import tasks
import server/rules
import server/work_queue
import ./rankings { Ranking }
import ./scenes { Scene }
import ./starts { Starts }
import ./state { Job, database }

pub locked port Jobs = work_queue.Queue<Job, ()>
pub locked port Started = Starts { is_due, take_turn, forget_ended }

// A job is small, and doesn't hold its scene.
pub const queue_capacity = 1_000_000

// A scene that's still waiting this long after it was queued is queued again, in case its job
// failed. If it was only in a long line, the extra job is a spare turn for its cell.
const requeue_after = 10s

// Runs until the server stops.
pub fn feed_queue() {
  var queued_at = Map<Job, MonotonicTime>(), tenants = Map<Text, Int>()
  while not tasks.is_canceled() {
    waiting = database.state().waiting_jobs()
    still_waiting = Set.of(waiting)
    now = Clock.monotonic()
    queued_at.retain((job, time) => still_waiting.has(job) and now - time < requeue_after)
    Started.forget_ended(still_waiting, now)

    for job in waiting {
      if queued_at.has(job) or not Started.is_due(job, now) { continue }

      // The queue gives turns by tenant. The number 0 would mean no tenant.
      next_tenant = tenants.size + 1
      runtime.set_tenant(tenants.get_or_insert(job.cell, next_tenant))
      work_queue.add(Jobs, job) catch _ { continue }  // It's full, so this waits for a later round.
      queued_at[job] = now
    }

    news = database.watch(state => state.waiting_jobs() != waiting)
    _ = news.key.wait_until(1s, () => news.is_due())
  }
}

// Runs `count` workers until the server stops.
pub fn run(count: Int, rank: concurrent fn(Frozen<Scene>) -> Ranking fails error.Error) {
  tasks.each_index(count, _ => work_queue.worker(Jobs, queued => {
    waiting = database.state().waiting_jobs_of(queued.cell)
    job = Started.take_turn(waiting, Clock.monotonic()) else return
    scene = database.state().waiting_scene(job.bin, job.scene_number) else return
    save(job, rank(scene))
  }))
}

// This leaves the core free to serve requests.
pub fn rank_on_helper_thread(scene: Frozen<Scene>) -> Ranking {
  cores.compute(() => rankings.rank(scene)) else fail error.unavailable("scoring was canceled")
}

fn save(job: Job, ranking: Ranking) {
  database.change(rules.no_caller(), (state, tx) => {
    tx.allow_when_full()  // A ranking takes the place of its scene, which makes room.
    if not state.finish(job.bin, ranking) {
      tx.log_after_commit("discarded a ranking of scene {job.scene_number} of bin {job.bin}")
    }
  })
}
