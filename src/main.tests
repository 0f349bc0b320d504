// These tests run the real server on a simulated network, disk and clock.
import random
import tasks
import server/scenarios {
  anonymous, becomes_true, checkpoint, count_writes_containing, kill, power_loss, start, wait,
}
import ./clients { cell, expect_error, fetch, is_ranked, rank_in, upload }
import ./samples { empty_bin, flat, scene_of, tiny }
import ./scenes { Layout, Scene, SceneNumber }
import ./servers { with_server }

with scenarios

test "an older scene is refused, even from another cell and after a crash" {
  with_server(() => {
    accepted = upload(cell("north"), "a", empty_bin(7))
    expect accepted.status() == 202 and accepted.body == `{"bin":"a","scene":7}`

    kill()
    start([])
    refused = upload(cell("south"), "a", empty_bin(6))
    expect_error(refused, 409, "stale_scene")
    expect refused.text_at("message") == "the bin is at scene 7"
  })
}

test "an upload may be repeated, but its number can't be used for another scene" {
  with_server(() => {
    north = cell("north")
    for _ in 0..2 { expect upload(north, "a", empty_bin(1)).status() == 202 }

    deeper = flat(1, tiny, meters: 1.5)
    with_margin = flat(1, Layout { ..tiny, margin: 1 })
    for other in [deeper, with_margin] {
      expect_error(upload(north, "a", other), 409, "number_reused")
    }
  })
}

// These all have the same depths, so only their layouts tell them apart.
test "a number can't be used again with another layout" {
  with_server(() => {
    layout = Layout { width: 6, height: 8, margin: 1, cup_radius: 22 }
    first = flat(1, layout)
    others = [
      Layout { ..layout, cup_radius: 2 },
      Layout { ..layout, width: 8, height: 6 },
      Layout { ..layout, width: 4, height: 12 },
      Layout { ..layout, margin: 12, cup_radius: 2 },  // The digits are the same as the first's.
      Layout { ..layout, floor_mm: 990 },
      Layout { ..layout, cup_radius: 2, floor_mm: 2 },  // So are these.
      Layout { ..layout, fill_holes: true },
    ]

    expect upload(cell("north"), "a", first).status() == 202
    for other in others {
      expect_error(upload(cell("north"), "a", flat(1, other)), 409, "number_reused")
    }

    expect upload(cell("south"), "a", first).status() == 202
    expect becomes_true(1s, () => is_ranked("a", 1))
    expect cell("north").get("/bins/a/ranking").int_at("candidates.size") == 0
  })
}

// The last release without `floor_mm` wrote this. Both of its bins have `empty_bin(1)`.
const journal_before_floors: [u8] = embed "before_floors.journal"

test "data from before there were floors opens, and its scenes have none" {
  files = [("old/state.0", "".bytes), ("old/state.1", journal_before_floors)]
  with_server(["DATA=old"], files, () => {
    (north, bin) = (cell("north"), each("ranked", "waiting"))
    expect becomes_true(1s, () => is_ranked(bin, 1))
    expect north.get("/bins/{bin}/ranking").json_at("candidates")
      == `[{"row":2,"column":2,"score":300}]`
    expect north.get("/bins/{bin}/items").text_at("status") == "no_floor"

    expect upload(north, bin, empty_bin(1)).status() == 202
    with_floor = flat(1, Layout { ..tiny, floor_mm: 990 })
    expect_error(upload(north, bin, with_floor), 409, "number_reused")
  })
}

test "only a listed cell may upload" {
  with_server(() => {
    expect upload(anonymous(), "a", empty_bin(1)).status() == 401
    expect upload(cell("west"), "a", empty_bin(1)).status() == 401
  })
}

test "the server doesn't start with a short token, or show it, or touch its data" {
  with_server(() => {
    rank_in("a", empty_bin(1), limit: 1s)
    kill()

    (since, writes) = (checkpoint(), count_writes_containing(""))
    listed = each("east:0123456789abcde", "0123456789abcde:east", `{"0123456789abcde":"east"}`)
    start(["CELL_TOKENS={listed}"])
    expect since.exit_codes() == [2] and since.was_logged("each token needs at least 16 bytes")
    expect since.places_reached("0123456789abcde").is_empty() and since.output().is_empty()
    expect writes > 0 and count_writes_containing("") == writes

    start(["CELL_TOKENS=east:[REDACTED]"])
    east = anonymous().with_header("authorization", "Bearer [REDACTED]")
    expect east.get("/bins/a/ranking").text_at("status") == "ranked"
  })
}

test "a malformed upload is refused, and doesn't use up its number" {
  with_server(() => {
    for (path, size, status) in [
      ("1?width=5&height=5&margin=0", 49, 400),
      ("1?width=5&height=5&margin=0", 52, 400),
      ("1?width=5&height=5", 50, 400),
      ("1?width=5&height=5&margin=-1", 50, 400),
      ("1?width=0&height=5&margin=0", 0, 400),
      ("1?width=4097&height=1&margin=0", 8194, 400),
      ("1?width=5&height=5&margin=0&cup_radius=1", 50, 400),
      ("1?width=5&height=5&margin=0&floor_mm=0", 50, 400),
      ("1?width=5&height=5&margin=0&floor_mm=100001", 50, 400),
      ("1?width=5&height=5&margin=0&floor_mm=990.5", 50, 400),
      ("1?width=5&height=5&margin=0&floor_mm=", 50, 400),
      ("1?width=5&height=5&margin=0&floor_mm", 50, 400),
      ("1?width=5&height=5&margin=0&floor_mm=990&floor_mm=991", 50, 400),
      ("-1?width=5&height=5&margin=0", 50, 404),
      ("9007199254740992?width=5&height=5&margin=0", 50, 404),
      ("1?width=5&height=5&margin=0", 50, 202),
      ("2?width=5&height=5&margin=0&floor_mm=1", 50, 202),
      ("3?width=5&height=5&margin=0&floor_mm=100000", 50, 202),
    ] {
      body = List.filled(size, u8(0))
      expect cell("north").call_with_bytes("PUT", "/bins/a/scenes/{path}", body).status() == status
    }
  })
}

test "an uploaded scene is ranked at once, and any cell can fetch that after a power loss" {
  with_server(() => {
    expect fetch("a", "ranking").status() == 404
    scene =
      scene_of(Layout { ..tiny, width: 7 }, 3, (_, column) => if column == 6 { 0.0 } else { 1.0 })
    _ = upload(cell("north"), "a", scene)
    expect becomes_true(100ms, () => is_ranked("a", 3))

    power_loss()
    start([])
    expect fetch("a", "ranking").body
      == `{"bin":"a","scene":3,"status":"ranked",`
        + `"candidates":[{"row":2,"column":2,"score":300},{"row":2,"column":4,"score":0}]}`
    expect anonymous().get("/bins/a/ranking").status() == 401
  })
}

test "a scene that has no cup radius gets 4" {
  with_server(() => {
    scene = flat(1, Layout { ..tiny, width: 9, height: 9 })
    path = "/bins/a/scenes/1?width=9&height=9&margin=0"
    _ = cell("north").call_with_bytes("PUT", path, scene.depths)
    expect becomes_true(1s, () => is_ranked("a", 1))
    expect cell("north").get("/bins/a/ranking").json_at("candidates")
      == `[{"row":4,"column":4,"score":300}]`
  })
}

test "a misspelled cup radius gets 400, and isn't taken as 4" {
  with_server(() => {
    north = cell("north")
    scene = flat(4)
    rank_in("C", scene, limit: 1s)

    path = "/bins/C/scenes/5?width=64&height=48&margin=2"
    for name in ["cupradius", "Cup_Radius"] {
      refused = north.call_with_bytes("PUT", "{path}&{name}=10", scene.depths)
      expect refused.status() == 400 and refused.text_at("message").contains(name)
      expect is_ranked("C", 4)
    }

    expect north.call_with_bytes("PUT", "{path}&cup_radius=10", scene.depths).status() == 202
    expect becomes_true(1s, () => is_ranked("C", 5))
    ranking = north.get("/bins/C/ranking?other_routes=ignore_this")
    expect ranking.int_at("candidates.size") == 8
    expect ranking.json_at("candidates.0") == `{"row":20,"column":20,"score":320}`
  })
}

// The other name is any text, or a slip of one letter. It comes beside the six, or in place of
// one.
test "an upload with any other name in its query gets 400, which names it" (text: Text, seed: Int) {
  var rng = random.new(seed)
  var pairs: List<Text> = [
    "width=5", "height=5", "margin=0", "cup_radius=2", "floor_mm=990", "fill_holes=1",
  ]
  names = ["width", "height", "margin", "cup_radius", "floor_mm", "fill_holes"]
  at = rng.below(6)
  (right, letter) = (names[at], rng.below(names[at].size))
  (before, after) = (right[..letter], right[letter + 1..])
  name: Text = match rng.below(3) {
    0 => "{before}{after}"
    1 => "{before}{right[letter..letter + 1].upper_ascii()}{after}"
    else => text.first_bytes(1000)
  }

  if names.has(name) { return }
  if rng.below(2) == 0 { _ = pairs.remove(at) }
  pairs.insert(rng.below(pairs.size + 1), "{name.percent_encode()}=2")

  with_server(() => {
    path = "/bins/a/scenes/1?{pairs.join("&")}"
    refused = cell("north").call_with_bytes("PUT", path, empty_bin(1).depths)
    expect refused.status() == 400 and refused.text_at("message").contains(name)
    expect cell("north").get("/bins/a/ranking").status() == 404
  })
}

// The one candidate that scores above zero is at column 2 × `number`, so a ranking shows which
// scene it really came from.
fn marked_scene(number: SceneNumber) -> Scene {
  scene_of(Layout { ..tiny, width: 11 }, number, (_, column) => {
    if (column - 2 * number).abs() <= 2 { 1.0 } else { 0.0 }
  })
}

fn has_marked_ranking(bin: Str, number: SceneNumber) -> Bool {
  is_ranked(bin, number)
    and cell("north").get("/bins/{bin}/ranking").int_at("candidates.0.column") == 2 * number
}

// With `only: []` there are no faults, and just the order of the server's tasks changes.
test "when cells race to upload one bin, the highest scene's ranking wins" {
  with_server(() => {
    simulate(only: [], () => {
      uploads = [("north", 2), ("south", 4), ("north", 1), ("south", 3)]
      _ = tasks.map(uploads, ((name, number)) => upload(cell(name), "a", marked_scene(number)))
      wait(1s)
    })

    expect has_marked_ranking("a", 4)
  })
}

// Each run has a different fault: a crash, a power loss, a full disk or a failed sync.
test "whatever fails, an accepted scene is ranked unless a newer one is ranked or refused" {
  with_server(() => {
    replies = simulate(() => {
      sent = tasks.map_index(2, i => upload(cell("north"), "a", marked_scene(i + 1)))
      wait(100ms)
      sent
    })

    if replies[1].end is :status(202) {
      expect becomes_true(1m, () => has_marked_ranking("a", 2))
    } else if replies[0].end is :status(202) {
      // A full disk may still have had room for scene 2's number. Its 507 may also have been lost.
      may_be_refused = replies[1].end is :status(507) or replies[1].end is not :status(_)
      refused = `{"bin":"a","scene":2,"status":"refused","candidates":[]}`
      expect becomes_true(1m, () => {
        has_marked_ranking("a", 1)
          or has_marked_ranking("a", 2)
          or may_be_refused and cell("north").get("/bins/a/ranking").body == refused
      })
    }

    // A cell that got no answer sends its scene again.
    expect upload(cell("north"), "a", marked_scene(2)).status() == 202
    expect becomes_true(1m, () => has_marked_ranking("a", 2))
  })
}
