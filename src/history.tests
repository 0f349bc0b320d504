// Compares the server with a plain record of each bin's newest scene, through drawn histories.
import error
import json { Json }
import random
import runtime
import tasks
import server/scenarios { becomes_true, kill, power_loss, start, wait }
import ./clients { cell, expect_error, fill_backlog, is_ranked, rank_in, upload }
import ./items { Item, Rest }
import ./main { serve }
import ./plain
import ./rankings
import ./samples { cluttered_bin, flat, scene_of }
import ./scenes { Layout, Scene, SceneNumber }
import ./servers

with scenarios

// A backlog of scenes with this number keeps its cell full for good.
const never_ranked = 99

// Odd scenes take longer, so jobs overlap and end out of order.
fn main() {
  serve(scene => {
    if scene.number == never_ranked { fail error.unavailable("this scene is only a filler") }
    _ = tasks.sleep(if scene.number % 2 == 1 { 1500ms } else { 500ms })
    rankings.rank(scene)
  })
}

const bins = ["a", "b", "c"]

data Point { row: Int, column: Int, score: Int }
data Fetched is Json { bin: Text, scene: Int, status: Text, candidates: List<Point> }
data FetchedItems is Json { bin: Text, scene: Int, status: Text, items: List<Item>, rest: Rest? }

// What a bin should hold. Once its ranking has been fetched, only a newer scene may withdraw it.
data Newest { scene: Scene, is_refused: Bool = false, was_ranked: Bool = false }

// Bins share their scene numbers but not their depths, so a ranking in the wrong bin would show.
// So would its items, since each capture ends in a box of its own height. One in three has no
// floor.
fn capture(bin: Int, number: Int, take_number: Int) -> Scene {
  id = 100 * bin + 10 * number + take_number
  var rng = random.new(id)
  floor_mm: Int? = if (bin + number + take_number) % 3 == 0 { none } else { 1990 }
  layout = Layout { width: 11, height: 9, margin: 0, cup_radius: 2, floor_mm }
  box = scene_of(Layout { ..layout, height: 6 }, (_, _) => 0.25 + F64(id) / 4096.0)
  depths = cluttered_bin(layout, edit rng).depths + box.depths
  Scene.from_upload(number, Layout { ..layout, height: 15 }, depths)
    else panic("each pixel has a depth")
}

fn expect_upload(sender: Str, bin: Str, scene: Scene, edit model: Map<Text, Newest>) {
  reply = upload(cell(sender), bin, scene)
  if model.get(bin) is some(newest) and scene.number < newest.scene.number {
    expect_error(reply, 409, "stale_scene")
  } else if model.get(bin) is some(newest)
      and scene.number == newest.scene.number
      and not newest.is_refused {
    if scene.depths != newest.scene.depths {
      expect_error(reply, 409, "number_reused")
    } else {
      expect reply.status() == 202
    }
  } else if sender == "dock" {
    expect_error(reply, 429, "backlog_full")
    model[bin] = Newest { scene, is_refused: true }
  } else {
    expect reply.status() == 202
    model[bin] = Newest { scene }
  }
}

// The scene is larger than any that a bin holds, so there's no room for it.
fn expect_upload_when_short_of_memory(
  sender: Str,
  bin: Str,
  number: SceneNumber,
  edit model: Map<Text, Newest>,
) {
  scene = flat(number, Layout { width: 64, height: 48, margin: 0, cup_radius: 2 })
  runtime.simulate_memory_shortage(true)
  reply = upload(cell(sender), bin, scene)
  runtime.simulate_memory_shortage(false)

  newest = model.get(bin) else {
    expect reply.status() == 507
    return
  }

  if number < newest.scene.number or number == newest.scene.number and not newest.is_refused {
    expect reply.status() == 409
  } else {
    expect reply.status() == if sender == "dock" { 429 } else { 507 }
    model[bin] = Newest { scene, is_refused: true }
  }
}

fn expect_fetch(bin: Str, edit model: Map<Text, Newest>) {
  reply = cell("east").get("/bins/{bin}/ranking")
  expect reply.status() == if model.has(bin) { 200 } else { 404 }
  edit newest = model.get(bin) else return
  fetched = json.decode<Fetched>(reply.body)
  expect fetched.bin == bin and fetched.scene == newest.scene.number

  if newest.is_refused {
    expect fetched.status == "refused" and fetched.candidates.is_empty()
  } else if fetched.status == "ranked" {
    listed = fetched.candidates.map(point => (point.row, point.column, point.score))
    expect listed == plain.ranking(newest.scene)
    newest.was_ranked = true
  } else {
    expect fetched.status == "scoring" and fetched.candidates.is_empty() and not newest.was_ranked
  }

  expect_items(bin, edit newest)
}

// This shares `was_ranked` with the ranking's fetch, so neither route may lag behind the other.
fn expect_items(bin: Str, edit newest: Newest) {
  fetched = json.decode<FetchedItems>(cell("east").get("/bins/{bin}/items").body)
  expect fetched.bin == bin and fetched.scene == newest.scene.number
  if fetched.status != "ranked" { expect fetched.items.is_empty() and fetched.rest is none }

  if newest.is_refused {
    expect fetched.status == "refused"
  } else if fetched.status == "scoring" {
    expect not newest.was_ranked
  } else {
    newest.was_ranked = true
    expect fetched.status
      == if newest.scene.layout.floor_mm is none { "no_floor" } else { "ranked" }
    floor_mm = newest.scene.layout.floor_mm else return
    listed = fetched.items.map(it => (it.row, it.column, Int(it.depth_um), Int(it.score), it.area))
    rest = fetched.rest else panic("a ranked scene has its counts")
    expect (listed, (rest.floor, rest.missing, rest.other))
      == plain.contents(newest.scene, floor_mm)
  }
}

test "bins that wait together with the same scene number each get their own ranking" {
  var model = Map<Text, Newest>()
  servers.run(main, ["WORKERS={each(1, 2, 3)}"], () => {
    for at, bin in bins { expect_upload("north", bin, capture(at, 1, 0), edit model) }
    wait(5s)
    for bin in bins { expect_fetch(bin, edit model) }
  })

  expect model.all((_, newest) => newest.was_ranked)
  expect Set.of(model.map((_, newest) => plain.ranking(newest.scene))).size == 3
}

test "each bin shows its own newest scene's ranking and items or none, and ends with them" (
  seed: Int,
) {
  set_time_limit(120s)
  var rng = random.new(seed), model = Map<Text, Newest>()
  servers.run(main, ["WORKERS={1 + rng.below(3)}"], () => {
    fill_backlog("dock", never_ranked)
    for step in 0..16 {
      match rng.below(14) {
        0 => {
          if rng.below(2) == 0 { kill() } else { power_loss() }
          start([])
        }
        1..=3 => wait(600ms)
        4 | 5 => {
          (sender, bin) = (["north", "dock"][rng.below(2)], bins[rng.below(3)])
          expect_upload_when_short_of_memory(sender, bin, step / 4 + rng.below(2), edit model)
        }
        else => {
          bin = rng.below(3)
          scene = capture(bin, step / 4 + rng.below(2), rng.below(2))
          expect_upload(["north", "south", "dock"][rng.below(3)], bins[bin], scene, edit model)
        }
      }

      for bin in bins { expect_fetch(bin, edit model) }
    }

    // This is too soon for a lost job to have been queued again.
    expect becomes_true(
      7s,
      () => model.all((bin, newest) => newest.is_refused or is_ranked(bin, newest.scene.number)),
    )
    for bin in bins { expect_fetch(bin, edit model) }
  })
}

// Each run has a different fault, and the uploads arrive in another order.
test "whatever fails, a bin never shows a scene that's older than one that got 429" {
  set_time_limit(120s)
  servers.run(main, ["WORKERS=2"], () => {
    fill_backlog("dock", never_ranked)
    rank_in("a", capture(0, 1, 0))

    uploads = [("dock", 4), ("dock", 4), ("north", 2), ("south", each(3, 4, 6))]
    replies = simulate(() => {
      tasks.map(uploads, ((sender, number)) => upload(cell(sender), "a", capture(0, number, 0)))
    })

    power_loss()
    start([])
    for at, (_, number) in uploads {
      if replies[at].end is :status(202 | 429) {
        expect cell("east").get("/bins/a/ranking").int_at("scene") >= number
        expect cell("east").get("/bins/a/items").int_at("scene") >= number
      }
    }

    // Nor does a refusal cost a scene that's as new its ranking.
    (_, souths) = uploads[3]
    if souths >= 4 and replies[3].end is :status(202) {
      expect becomes_true(7s, () => is_ranked("a", souths))
    }
  })
}
