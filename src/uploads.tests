// Which uploads are accepted, by who sends them and by their scene numbers.
import random
import server/scenarios {
  Reply, anonymous, becomes_true, close, kill, start, wait, write, write_bytes,
}
import ./clients { cell, expect_error, fetch, is_ranked, rank_in, upload, upload_head }
import ./samples { empty_bin, flat, square, tiny }
import ./scenes { Layout, SceneNumber }
import ./servers { with_server }

with scenarios

test "only a listed cell may upload" {
  with_server(() => {
    expect upload(anonymous(), "a", empty_bin(1)).status() == 401
    expect upload(cell("west"), "a", empty_bin(1)).status() == 401
  })
}

test "an older scene is refused, even from another cell and after a crash" {
  with_server(() => {
    accepted = upload(cell("north"), "a", empty_bin(7))
    expect accepted.status() == 202 and accepted.body == `{"bin":"a","scene":7}`

    kill()
    start([])
    refused = upload(cell("south"), "a", empty_bin(6))
    expect_error(refused, 409, "stale_scene")
    expect refused.text_at("message") == "the bin is at scene 7"
  })
}

test "an upload may be repeated, but its number can't be used for another scene" {
  with_server(() => {
    north = cell("north")
    for _ in 0..2 { expect upload(north, "a", empty_bin(1)).status() == 202 }

    deeper = flat(1, tiny, meters: 1.5)
    with_margin = flat(1, Layout { ..tiny, margin: 1 })
    for other in [deeper, with_margin] {
      expect_error(upload(north, "a", other), 409, "number_reused")
    }
  })
}

// These all have the same depths, so only their layouts tell them apart.
test "a number can't be used again with another layout" {
  with_server(() => {
    layout = Layout { width: 6, height: 8, margin: 1, cup_radius: 22 }
    first = flat(1, layout)
    others = [
      Layout { ..layout, cup_radius: 2 },
      Layout { ..layout, width: 8, height: 6 },
      Layout { ..layout, width: 4, height: 12 },
      Layout { ..layout, margin: 12, cup_radius: 2 },  // The digits are the same as the first's.
      Layout { ..layout, floor_mm: 990 },
      Layout { ..layout, cup_radius: 2, floor_mm: 2 },  // So are these.
      Layout { ..layout, fill_holes: true },
    ]

    expect upload(cell("north"), "a", first).status() == 202
    for other in others {
      expect_error(upload(cell("north"), "a", flat(1, other)), 409, "number_reused")
    }

    expect upload(cell("south"), "a", first).status() == 202
    expect becomes_true(1s, () => is_ranked("a", 1))
    expect cell("north").get("/bins/a/ranking").int_at("candidates.size") == 0
  })
}

// Scene numbers already make repeats harmless, so an Idempotency-Key header means nothing here.
test "an idempotency key doesn't overrule the scene number" {
  with_server(() => {
    keyed = cell("north").with_header("idempotency-key", "k1")
    for (bin, number) in [("A", 5), ("A", 7), ("B", 1)] {
      expect upload(keyed, bin, flat(number, square)).status() == 202
    }

    expect becomes_true(1s, () => is_ranked("A", 7))
    expect upload(keyed, "A", flat(7, square)).status() == 202
    for (scene, code) in [
      (flat(5, square), "stale_scene"),
      (flat(7, square, meters: 2.0), "number_reused"),
    ] {
      expect_error(upload(keyed, "A", scene), 409, code)
    }

    expect upload(cell("north").with_header("idempotency-key", ""), "A", flat(8, square)).status()
      == 202
  })
}

// Twin bins get the same uploads, but only one's have keys.
test "an upload has the same reply and effect with any idempotency key as with none" (seed: Int) {
  var rng = random.new(seed)
  keys: List<Text> = ["k1", "k1", "k2", "", "\"k1\"", "a b, c", "é", "x".repeat(2000)]
  with_server(() => {
    for step in 0..6 {
      sender = cell(["north", "south"][rng.below(2)])
      scene = flat(step / 2 + rng.below(2), square, meters: F64(1 + rng.below(2)))
      plain = upload(sender, "plain", scene)
      keyed =
        upload(sender.with_header("idempotency-key", keys[rng.below(keys.size)]), "keyed", scene)
      expect keyed.status() == plain.status() and keyed.body.replace("keyed", "plain") == plain.body

      wait(100ms)
      expect sender.get("/bins/keyed/ranking").body.replace("keyed", "plain")
        == sender.get("/bins/plain/ranking").body
    }
  })
}

// Sends the start of a 20 × 20 floor in chunks of these sizes, with no Content-Length.
fn upload_in_chunks(number: SceneNumber, sizes: [Int]) -> Reply {
  scene = flat(number, square)
  depths = scene.depths.utf8() else panic("both bytes of 1.0 are ASCII")
  var request = upload_head(number, 20, 20, "transfer-encoding: chunked"), sent = 0
  for size in sizes {
    request.add("{size.hex(1)}\r\n{depths[sent..sent + size]}\r\n")
    sent += size
  }

  write("camera{number}", request + "0\r\n\r\n", 1s)[0]
}

test "a scene that's sent in chunks is the same as in one piece, and needs the right size too" {
  with_server(() => {
    expect upload_in_chunks(1, [301, 499]).status() == 202
    expect becomes_true(1s, () => is_ranked("a", 1))
    expect fetch("a", "ranking").int_at("candidates.size") == 9
    expect upload(cell("north"), "a", flat(1, square)).status() == 202

    expect_error(upload_in_chunks(2, [301, 497]), 400, "wrong_size")
    expect is_ranked("a", 1)
  })
}

test "an upload whose cell hangs up halfway changes nothing, and doesn't use up its number" {
  with_server(() => {
    rank_in("a", flat(1, square))
    head = upload_head(3, 20, 20, "content-length: 800")
    expect write_bytes("camera", concat([head, flat(3, square).depths[..400]]), 1s).end is :gave_up
    close("camera")

    wait(5s)
    expect is_ranked("a", 1)
    expect upload(cell("north"), "a", flat(2, square)).status() == 202
  })
}

test "a bin's id is decoded and keeps its capitals, and one that a path can't hold gets 400" {
  with_server(() => {
    north = cell("north")
    expect upload(north, "A7", flat(5, square)).status() == 202
    expect upload(north, "a7", flat(1, square)).status() == 202
    expect_error(upload(north, "%417", flat(4, square)), 409, "stale_scene")

    accepted = upload(north, "B%C3%A4%207%3B1", flat(1, square))
    expect accepted.status() == 202 and accepted.text_at("bin") == "Bä 7;1"
    for id in ["a;b", "..", "a%00b", "%FF"] {
      expect upload(north, id, flat(1, square)).status() == 400
    }
  })
}
