import random

fn job(bin: Str, scene_number: SceneNumber = 1) -> Job { Job { cell: "north", bin, scene_number } }

test "a turn goes to the scene that has been due longest" {
  var places = Places.new()
  (now, waiting) = (Clock.monotonic(), [job("a"), job("b"), job("c")])
  expect places.start_job(waiting, now) == job("a")
  expect places.start_job(waiting, now + 1s) == job("b")

  // A failed job is tried again after the scenes that were in line, and before later ones.
  later = [job("a"), job("b"), job("c"), job("d")]
  for bin in ["c", "a", "b", "d"] { expect places.start_job(later, now + 12s) == job(bin) }

  expect places.start_job(later, now + 21s) is none

  // They all tie, and "a" and "b" have had their two turns.
  for bin in ["c", "d", "a", "b"] { expect places.start_job(later, now + 22s) == job(bin) }
}

test "a bin keeps its place through new scenes, until it's ranked or has had two turns" {
  var places = Places.new()
  now = Clock.monotonic()
  expect places.start_job([job("a"), job("b"), job("c")], now) == job("a")
  expect places.start_job([job("b"), job("c"), job("d"), job("a", 2)], now + 1s) == job("a", 2)
  expect places.start_job([job("b"), job("c"), job("d"), job("a", 3)], now + 2s) == job("b")

  places.leave_line(job("b"))
  waiting = [job("d"), job("a", 3), job("b", 2), job("c", 2)]
  for bin in ["c", "d", "a", "b"] { expect places.start_job(waiting, now + 3s)?.bin == bin }
}

test "a place is forgotten once its job is old and its bin isn't waiting" {
  var places = Places.new()
  (now, waiting) = (Clock.monotonic(), [job("a"), job("b")])
  for _ in waiting { _ = places.start_job(waiting, now) }

  places.forget_unless_waiting([job("a")], now + 9s)
  expect places.by_bin.keys() == ["a", "b"]
  places.forget_unless_waiting([job("a")], now + 10s)
  expect places.by_bin.keys() == ["a"]
}

// Scenes arrive, are replaced, fail and are ranked in any order, and a turn may come at any time.
test "a scene that's due is passed over at most once for each other that waits with it" (
  seed: Int,
) {
  var rng = random.new(seed), places = Places.new(), now = Clock.monotonic()
  var waiting = List<Job>(), failed_at = Map<Job, MonotonicTime>(), passed_over = Map<Job, Int>()
  most_waiting = 1 + rng.below(6)
  for step in 0..200 {
    now += 1s * rng.below(7)
    if not waiting.is_empty() and rng.below(8) == 0 { _ = waiting.remove(rng.below(waiting.size)) }
    if waiting.size < most_waiting and rng.below(8) > 0 { waiting.push(job("{step}")) }
    if rng.below(2) == 0 { places.forget_unless_waiting(waiting, now) }

    due = waiting.filter(it => not (failed_at.get(it) is some(time) and now - time < 10s))
    chosen = places.start_job(waiting, now)
    for other in due {
      passed_over[other] = if other == chosen { 0 } else { (passed_over.get(other) else 0) + 1 }
      expect passed_over[other] < most_waiting
    }

    started = chosen else continue
    expect due.has(started)
    if rng.below(3) == 0 { failed_at[started] = now } else { waiting.retain(it => it != started) }
  }
}
