import ./samples { empty_bin }

fn upload(edit state: State, id: BinId, number: SceneNumber) -> Receipt {
  state.receive(id, "north", Frozen.of(empty_bin(number)))
}

test "a bin takes only higher scene numbers, whatever other bins have had" {
  var state = State {}
  expect upload(edit state, "a", 5) == :accepted
  expect upload(edit state, "a", 4) == :stale(5)
  expect upload(edit state, "b", 0) == :accepted
  expect upload(edit state, "a", 9) == :accepted
  expect state.bins.get("a")?.scene_number() == 9
}

// The routes never break `State.rules`, so only these tests would notice if it were weakened.
fn is_allowed(was: Bin, next: Bin?) -> Bool {
  var before = State {}
  before.bins.put("a", was)
  var after = copy before, tx = saved_state.fake_tx("north", Moment.epoch())
  if next is some(bin) { after.bins.put("a", bin) } else { after.bins.remove("a") }
  saved_state.run_rules(before, after, edit tx)
  tx.broken_rule is none
}

fn waiting_bin(number: SceneNumber) -> Bin {
  Bin { cell: "north", scene: Frozen.of(empty_bin(number)) }
}

test "no change takes a bin back to an older scene, or forgets it" {
  expect is_allowed(waiting_bin(5), waiting_bin(6))
  expect not is_allowed(waiting_bin(5), waiting_bin(4))
  expect not is_allowed(waiting_bin(5), none)
}
