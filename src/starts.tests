fn job(bin: Str) -> Job { Job { cell: "north", bin, scene_number: 1 } }

test "a turn goes to its own scene if that's due, or else to the oldest that hasn't been started" {
  var starts = Starts.new()
  (now, waiting) = (Clock.monotonic(), [job("a"), job("b"), job("c")])
  expect starts.take_turn(job("b"), waiting, now) == job("b")
  expect starts.take_turn(job("replaced"), waiting, now) == job("a")
  expect starts.take_turn(job("b"), waiting, now + 9s) == job("c")
  expect starts.take_turn(job("b"), waiting, now + 9s) is none

  // A failed job is tried again, but only in a turn of its own.
  expect starts.take_turn(job("replaced"), waiting, now + 10s) is none
  expect starts.take_turn(job("b"), waiting, now + 10s) == job("b")
}

test "a start is forgotten once it's old and its scene isn't waiting" {
  var starts = Starts.new()
  (now, waiting) = (Clock.monotonic(), [job("a"), job("b")])
  for queued in waiting { _ = starts.take_turn(queued, waiting, now) }

  starts.forget_ended(Set.of([job("a")]), now + 9s)
  expect starts.started_at.keys() == waiting
  starts.forget_ended(Set.of([job("a")]), now + 10s)
  expect starts.started_at.keys() == [job("a")]
}
