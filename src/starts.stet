// When each waiting scene is due to start, and so which scene a cell's turn goes to.
//
// A scene may be replaced while its cell waits, so one is only chosen once the turn has come.
import ./state { Job }

// A job that hasn't stored its ranking this long after it started is taken to have failed.
pub const retry_after = 10s

pub type Starts { due_at: Map<Job, MonotonicTime> = Map() }

pub fn Starts.new() -> Starts { Starts {} }

// A scene that no turn has seen yet is due at once.
fn Starts.due_time(self, job: Job, now: MonotonicTime) -> MonotonicTime {
  @due_at.get(job) else now
}

// Whether the job has yet to start, or may be tried again.
pub fn Starts.is_due(self, job: Job, now: MonotonicTime) -> Bool {
  claim result == not (@due_at.get(job) is some(time) and now < time)

  @due_time(job, now) <= now
}

// Chooses the job that has been due longest, so one that keeps failing is neither left behind its
// cell's later scenes nor holds them up. `waiting` is the cell's waiting scenes, oldest first.
pub fn Starts.take_turn(edit self, waiting: [Job], now: MonotonicTime) -> Job? {
  // A cell never loses a turn while it has a scene to start, or to try again.
  claim if result is none {
    every job in waiting { not (old self).is_due(job, now) }
  }

  // A turn goes to a waiting scene, and not to one that another worker has just started.
  claim if result is some(job) {
    waiting.has(job) and (old self).is_due(job, now) and @due_at.get(job) == now + 10s
  }

  // No scene is passed over for one that became due later, or loses its place in line.
  claim every other in waiting {
    was_due = (old self).due_time(other, now)
    if result is some(job) and job != other {
      (old self).due_time(job, now) <= was_due and @due_at.get(other) == was_due
    }
  }

  job = try waiting.min_by(job => @due_time(job, now))
  if not @is_due(job, now) { return none }

  for at, other in waiting {
    invariant every seen in waiting[..at] { @due_at.has(seen) }
    invariant every any_job: Job { @due_time(any_job, now) == (old self).due_time(any_job, now) }

    if not @due_at.has(other) { @due_at[other] = now }
  }

  @due_at[job] = now + retry_after
  job
}

// A recent start is kept in any case, since its scene may have arrived after `waiting` was read.
pub fn Starts.forget_ended(edit self, waiting: Set<Job>, now: MonotonicTime) {
  @due_at.retain((job, due) => now < due or waiting.has(job))
}
