// Each waiting bin's place in line, and so which scene a cell's turn goes to.
//
// A bin keeps its place, whatever new scenes it gets, until it's ranked or has had two turns. If a
// new scene wastes the first turn, that scene is still fresh at the second. With only one turn, a
// bin could come up just before its next capture in every round. With no limit, one that's captured
// too fast to be ranked would take all of its cell's turns.
import ./scenes { SceneNumber }
import ./state { Job }

// A job that hasn't stored its ranking this long after it started is taken to have failed.
pub const retry_after = 10s

data Start { scene_number: SceneNumber, retry_at: MonotonicTime }
data Place { since: MonotonicTime, has_had_turn: Bool = false, last_start: Start? = none }

pub type Starts { places: Map<Text, Place> = Map() }

pub fn Starts.new() -> Starts { Starts {} }

// A bin that no turn has seen yet is at the back.
fn Starts.place(self, job: Job, now: MonotonicTime) -> Place {
  @places.get(job.bin) else Place { since: now }
}

fn Starts.due_time(self, job: Job, now: MonotonicTime) -> MonotonicTime {
  place = @place(job, now)
  match place.last_start {
    some(start) if start.scene_number == job.scene_number => start.retry_at
    else => place.since
  }
}

// Whether the job has yet to start, or may be tried again.
pub fn Starts.is_due(self, job: Job, now: MonotonicTime) -> Bool {
  claim result == match @places.get(job.bin) {
    none => true
    some(place) => if place.last_start is some(start) and start.scene_number == job.scene_number {
      start.retry_at <= now
    } else {
      place.since <= now
    }
  }

  @due_time(job, now) <= now
}

// Chooses the job that has been due longest, so one that keeps failing is neither left behind its
// cell's later scenes nor holds them up. `waiting` is the cell's waiting scenes, oldest first.
pub fn Starts.take_turn(edit self, waiting: [Job], now: MonotonicTime) -> Job? {
  // A cell never loses a turn while it has a scene to start, or to try again.
  claim if result is none {
    every job in waiting { not (old self).is_due(job, now) }
  }

  // A turn goes to a waiting scene, and not to one that another worker has just started.
  claim if result is some(job) {
    waiting.has(job) and (old self).is_due(job, now) and @due_time(job, now) == now + 10s
  }

  // No bin is passed over for one that became due later, or loses its place in line.
  claim every other in waiting {
    if result is some(job) and job.bin != other.bin {
      (old self).due_time(job, now) <= (old self).due_time(other, now)
        and @places.get(other.bin) == (old self).place(other, now)
    }
  }

  // A bin keeps its place through its first turn, and goes to the back at its second.
  claim if result is some(job) {
    was = (old self).place(job, now)
    @places.get(job.bin) is some(place)
      and place.has_had_turn != was.has_had_turn
      and place.since == if was.has_had_turn { now } else { was.since }
  }

  // Bins that joined the line together tie, and a second turn can't wait for the others.
  job = try waiting.min_by(job => (@due_time(job, now), not @place(job, now).has_had_turn))
  if not @is_due(job, now) { return none }

  for at, other in waiting {
    invariant every seen in waiting[..at] { @places.has(seen.bin) }
    invariant every any_job: Job { @place(any_job, now) == (old self).place(any_job, now) }

    if not @places.has(other.bin) { @places[other.bin] = Place { since: now } }
  }

  place = @place(job, now)
  @places[job.bin] = Place {
    since: if place.has_had_turn { now } else { place.since },
    has_had_turn: not place.has_had_turn,
    last_start: Start { scene_number: job.scene_number, retry_at: now + retry_after },
  }

  job
}

// The bin has been ranked, so its next scene joins the back of the line.
pub fn Starts.leave_line(edit self, ranked: Job) {
  if @places.get(ranked.bin)?.last_start?.scene_number == ranked.scene_number {
    _ = @places.swap_remove(ranked.bin)
  }
}

// A recent start is kept in any case, since its scene may have arrived after `waiting` was read.
pub fn Starts.forget_ended(edit self, waiting: [Job], now: MonotonicTime) {
  bins = Set.of(waiting.map(job => job.bin))
  @places.retain((bin, place) => {
    bins.has(bin) or place.last_start is some(start) and now < start.retry_at
  })
}
