import random
import ./rankings { rank }
import ./samples { empty_bin, scene_of, tiny }
import ./scenes { Layout }

const memory = 256 << 20

fn sent_by(cell: Str, number: SceneNumber) -> Waiting {
  Waiting { cell, received_at: Moment.epoch(), scene: Frozen.of(empty_bin(number)) }
}

fn upload(edit state: State, id: BinId, number: SceneNumber) -> Receipt {
  state.receive(id, sent_by("north", number), memory)
}

fn waiting_bin(number: SceneNumber) -> Bin { :waiting(sent_by("north", number)) }

fn ranked_bin(number: SceneNumber) -> Bin {
  scene = empty_bin(number)
  :ranked(Ranked { scene_digest: scene.digest, ranking: rank(scene) })
}

test "a bin takes only higher scene numbers, whatever other bins have had" {
  var state = State {}
  expect upload(edit state, "a", 5) == :accepted
  expect upload(edit state, "a", 4) == :stale(5)
  expect upload(edit state, "b", 0) == :accepted
  expect upload(edit state, "a", 9) == :accepted
  expect state.bins.get("a")?.scene_number() == 9
}

test "a job's result is thrown away, whether it ends before or after a newer scene's job" {
  var state = State {}
  for number in [1, 2] { _ = upload(edit state, "a", number) }
  expect not state.finish("a", rank(empty_bin(1)))
  expect state.bins.get("a") == waiting_bin(2)

  expect state.finish("a", rank(empty_bin(2)))
  expect not state.finish("a", rank(empty_bin(1)))
  expect state.bins.get("a") == ranked_bin(2)
}

test "a repeated upload keeps the ranking, and a newer scene withdraws it" {
  var state = State {}
  _ = upload(edit state, "a", 1)
  expect state.finish("a", rank(empty_bin(1)))
  expect upload(edit state, "a", 1) == :repeated and state.bins.get("a") == ranked_bin(1)
  expect upload(edit state, "a", 2) == :accepted and state.bins.get("a") == waiting_bin(2)
}

test "a change to any one pixel makes another scene, before or after the first is ranked" {
  var state = State {}
  _ = upload(edit state, "a", 1)
  if each(false, true) { expect state.finish("a", rank(empty_bin(1))) }

  pixel = (each(0..5), each(0..5))
  other = scene_of(tiny, (row, column) => if (row, column) == pixel { 1.0009765625 } else { 1.0 })
  expect state.receive("a", Waiting { ..sent_by("north", 1), scene: Frozen.of(other) }, memory)
    == :number_reused
  expect upload(edit state, "a", 1) == :repeated
}

test "a refusal drops an older scene, and leaves one that's as new just as it was" {
  var state = State {}
  was = each(waiting_bin(5), ranked_bin(5), Bin.refused(5))
  state.bins.put("a", was)
  state.refuse("a", each(0, 4, 5))
  expect state.bins.get("a") == was

  state.refuse("a", 6)
  expect state.bins.get("a") == Bin.refused(6) and state.waiting_jobs().is_empty()
  expect not state.finish("a", rank(empty_bin(each(5, 6))))
}

test "a refused bin doesn't count toward any cell's 32, and frees its older scene's place" {
  var state = State {}
  for i in 0..40 { state.refuse("refused{i}", 1) }
  for i in 0..32 { expect upload(edit state, "n{i}", 1) == :accepted }
  expect upload(edit state, "refused0", 1) == :backlog_full

  state.refuse("n0", 2)
  expect upload(edit state, "refused0", 1) == :accepted
  expect upload(edit state, "n0", 2) == :backlog_full
}

fn sized(cell: Str, number: SceneNumber, width: Int, height: Int) -> Waiting {
  depths = List.filled(2 * width * height, u8(0))
  scene = Scene.from_upload(number, Layout { ..tiny, width, height }, depths)
    else panic("each pixel has a depth")
  Waiting { cell, received_at: Moment.epoch(), scene: Frozen.of(scene) }
}

test "at 256M, a cell may have 32 scenes of 640 × 480 waiting, or one of the largest" {
  set_time_limit(120s)
  var state = State {}
  ordinary = sized("north", 1, 640, 480)
  for i in 0..32 { expect state.receive("n{i}", ordinary, memory) == :accepted }
  expect state.receive("n32", ordinary, memory) == :backlog_full

  largest = sized("south", 1, 4096, 2048)
  expect state.receive("s", largest, memory) == :accepted
  expect state.receive("s", largest, memory) == :repeated
  expect state.receive("s", sized("south", 2, 4096, 2048), memory) == :accepted
  expect state.receive("t", largest, memory) == :backlog_full
}

// The model has each waiting bin's cell and size. Scenes are few enough that the 32 plays no part.
test "a cell is full just when its scenes would pass a tenth of the memory, and it has others" (
  seed: Int,
) {
  var rng = random.new(seed), state = State {}, model = Map<Text, (Text, Int)>()
  limit = 50 + rng.below(300)
  for number in 0..40 {
    (cell, id, width) = (["north", "south"][rng.below(2)], "bin{rng.below(6)}", 1 + rng.below(8))
    _ = model.swap_remove(id)
    others = model.values().filter(it => it.0 == cell).map(it => it.1)
    receipt = state.receive(id, sized(cell, number, width, 1), limit)
    if others.is_empty() or 10 * (others.sum() + 2 * width) <= limit {
      expect receipt == :accepted
      model[id] = (cell, 2 * width)
    } else {
      expect receipt == :backlog_full
      state.refuse(id, number)
    }
  }
}

test "waiting scenes are listed oldest first, for all cells or for one" {
  var state = State {}
  for at, (cell, id) in [("north", "d"), ("south", "c"), ("north", "b"), ("north", "a")] {
    _ = state.receive(id, Waiting { ..sent_by(cell, 1), received_at: Moment.from_ms(at) }, memory)
  }

  expect state.finish("b", rank(empty_bin(1)))
  expect state.waiting_jobs().map(job => job.bin).join(" ") == "d c a"
  expect state.waiting_jobs_of("north") == state.waiting_jobs().filter(job => job.cell == "north")
}

// The routes never break `State.rules`, so only these tests would notice if it were weakened.
fn is_allowed(was: Bin?, next: Bin?) -> Bool {
  var before = State {}
  if was is some(bin) { before.bins.put("a", bin) }
  var after = copy before, tx = saved_state.fake_tx("north", Moment.epoch())
  if next is some(bin) { after.bins.put("a", bin) } else { after.bins.remove("a") }
  saved_state.run_rules(before, after, edit tx)
  tx.broken_rule is none
}

test "no change takes a bin back to an older scene, or forgets it" {
  was = each(waiting_bin(5), ranked_bin(5))
  expect is_allowed(was, waiting_bin(6))
  expect not is_allowed(was, waiting_bin(4))
  expect not is_allowed(was, :waiting(sent_by("south", 5)))
  expect not is_allowed(was, none)
}

test "no change refuses a number that the bin has had, or takes a refused bin back" {
  was = each(waiting_bin(5), ranked_bin(5), Bin.refused(5))
  expect is_allowed(was, Bin.refused(6)) and is_allowed(none, Bin.refused(0))
  expect not is_allowed(was, Bin.refused(4))
  expect not is_allowed(each(waiting_bin(5), ranked_bin(5)), Bin.refused(5))

  expect is_allowed(Bin.refused(5), waiting_bin(each(5, 6)))
  expect not is_allowed(Bin.refused(5), each(waiting_bin(4), ranked_bin(4), ranked_bin(5), none))
}

test "no change stores a ranking, except for the scene that's waiting" {
  expect is_allowed(waiting_bin(5), ranked_bin(5))
  expect not is_allowed(each(waiting_bin(5), ranked_bin(5), none), ranked_bin(each(4, 6)))
}

test "no change puts another scene's digest under the same number" {
  other = scene_of(tiny, 5, (_, _) => 2.0)
  expect not is_allowed(
    waiting_bin(5),
    :ranked(Ranked { scene_digest: other.digest, ranking: rank(other) }),
  )
}

test "no change gives a cell a 33rd waiting scene" {
  var before = State {}
  for i in 0..31 { before.bins.put("n{i}", waiting_bin(1)) }
  before.bins.put("ranked", ranked_bin(1))
  before.bins.put("south's", :waiting(sent_by("south", 1)))

  id = each("new", "ranked", "south's")
  is_full = each(false, true)
  if is_full { before.bins.put("n31", waiting_bin(1)) }
  var after = copy before, tx = saved_state.fake_tx("north", Moment.epoch())
  after.bins.put(id, waiting_bin(2))
  saved_state.run_rules(before, after, edit tx)
  expect (tx.broken_rule is not none) == is_full
}
