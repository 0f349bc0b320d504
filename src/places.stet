// Each waiting bin's place in line, and so which job a cell's turn starts.
//
// A bin keeps its place, whatever new scenes it gets, until it's ranked or has had two turns. If a
// new scene wastes the first turn, that scene is still fresh at the second. With only one turn, a
// bin could come up just before its next capture in every round. With no limit, one that's captured
// too fast to be ranked would take all of its cell's turns.
import ./scenes { SceneNumber }
import ./state { Job }

// A job that hasn't stored its ranking this long after it started is taken to have failed.
pub const retry_after = 10s

// Which of a place's two turns comes next.
type NextTurn = first | second

data StartedJob { scene_number: SceneNumber, retry_at: MonotonicTime }
data Place { since: MonotonicTime, next_turn: NextTurn = :first, last_job: StartedJob? = none }

pub type Places { by_bin: Map<Text, Place> = Map() }

pub fn Places.new() -> Places { Places {} }

// A bin that no turn has seen yet is at the back.
fn Places.place(self, job: Job, now: MonotonicTime) -> Place {
  @by_bin.get(job.bin) else Place { since: now }
}

fn Places.due_time(self, job: Job, now: MonotonicTime) -> MonotonicTime {
  place = @place(job, now)
  match place.last_job {
    some(last) if last.scene_number == job.scene_number => last.retry_at
    else => place.since
  }
}

// Whether the job has yet to start, or may be tried again.
pub fn Places.is_due(self, job: Job, now: MonotonicTime) -> Bool {
  claim result == match @by_bin.get(job.bin) {
    none => true
    some(place) => if place.last_job is some(last) and last.scene_number == job.scene_number {
      last.retry_at <= now
    } else {
      place.since <= now
    }
  }

  @due_time(job, now) <= now
}

// Chooses the job that has been due longest, so one that keeps failing is neither left behind its
// cell's later scenes nor holds them up. `waiting` is the cell's waiting scenes, oldest first.
pub fn Places.start_job(edit self, waiting: [Job], now: MonotonicTime) -> Job? {
  // A cell never loses a turn while it has a scene to start, or to try again.
  claim if result is none {
    every job in waiting { not (old self).is_due(job, now) }
  }

  // A turn goes to a waiting scene, and not to one that another worker has just started.
  claim if result is some(job) {
    waiting.has(job) and (old self).is_due(job, now) and @due_time(job, now) == now + 10s
  }

  // No bin is passed over for one that became due later, or loses its place in line.
  claim every other in waiting {
    if result is some(job) and job.bin != other.bin {
      (old self).due_time(job, now) <= (old self).due_time(other, now)
        and @by_bin.get(other.bin) == (old self).place(other, now)
    }
  }

  // A bin keeps its place through its first turn, and goes to the back at its second.
  claim if result is some(job) {
    was = (old self).place(job, now)
    @by_bin.get(job.bin) is some(place)
      and place.next_turn != was.next_turn
      and place.since == if was.next_turn is :second { now } else { was.since }
  }

  // Bins that joined the line together tie, and a second turn can't wait for the others.
  job = try waiting.min_by(job => (@due_time(job, now), @place(job, now).next_turn is :first))
  if not @is_due(job, now) { return none }

  for at, other in waiting {
    invariant every seen in waiting[..at] { @by_bin.has(seen.bin) }
    invariant every any_job: Job { @place(any_job, now) == (old self).place(any_job, now) }

    if not @by_bin.has(other.bin) { @by_bin[other.bin] = Place { since: now } }
  }

  place = @place(job, now)
  last_job = StartedJob { scene_number: job.scene_number, retry_at: now + retry_after }
  @by_bin[job.bin] = match place.next_turn {
    :first => Place { since: place.since, next_turn: :second, last_job }
    :second => Place { since: now, next_turn: :first, last_job }
  }

  job
}

// The bin has been ranked, so its next scene joins the back of the line.
pub fn Places.leave_line(edit self, ranked: Job) {
  if @by_bin.get(ranked.bin)?.last_job?.scene_number == ranked.scene_number {
    _ = @by_bin.swap_remove(ranked.bin)
  }
}

// Forgets the places of bins that have no scene waiting. One whose job started recently is kept in
// any case, since its scene may have arrived after `waiting` was read.
pub fn Places.forget_unless_waiting(edit self, waiting: [Job], now: MonotonicTime) {
  bins = Set.of(waiting.map(job => job.bin))
  @by_bin.retain((bin, place) => {
    bins.has(bin) or place.last_job is some(last) and now < last.retry_at
  })
}
