// When each scene's job was last started, and so which scene a cell's turn goes to.
//
// A job can't be taken out of the work queue. By its turn, its scene may have been replaced, or
// started in an earlier turn. If the cell lost that turn, its newest scene would wait a whole round
// of the other cells' jobs for each scene that it had replaced.
import ./state { Job }

// A job that hasn't stored its ranking this long after it started is taken to have failed.
pub const retry_after = 10s

pub type Starts { started_at: Map<Job, MonotonicTime> = Map() }

pub fn Starts.new() -> Starts { Starts {} }

// Whether the job has yet to start, or may be tried again.
pub fn Starts.is_due(self, job: Job, now: MonotonicTime) -> Bool {
  claim result == not (@started_at.get(job) is some(time) and now - time < 10s)

  started = @started_at.get(job) else return true
  now - started >= retry_after
}

// Chooses the job to run now that `queued` has reached a worker. `waiting` is its cell's waiting
// scenes, oldest first.
pub fn Starts.take_turn(edit self, queued: Job, waiting: [Job], now: MonotonicTime) -> Job? {
  // A cell never loses a turn while it has a scene to start, or to try again.
  claim if result is none {
    every job in waiting { not (old self).is_due(job, now) }
  }

  // A turn goes to a waiting scene, and not to one that another worker has just started.
  claim if result is some(job) {
    waiting.has(job) and (old self).is_due(job, now) and not @is_due(job, now)
  }

  // A job that keeps failing only gets its own turns, so it doesn't hold up its cell's others.
  job = if waiting.has(queued) and @is_due(queued, now) {
    queued
  } else {
    try waiting.first_where(job => not @started_at.has(job))
  }

  @started_at[job] = now
  job
}

// A recent start is kept in any case, since its scene may have arrived after `waiting` was read.
pub fn Starts.forget_ended(edit self, waiting: Set<Job>, now: MonotonicTime) {
  @started_at.retain((job, started) => now - started < retry_after or waiting.has(job))
}
