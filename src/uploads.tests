// Which uploads are accepted, by who sends them and by their scene numbers.
import random
import server/scenarios { anonymous, becomes_true, kill, start, wait }
import ./clients { cell, expect_error, is_ranked, upload }
import ./samples { empty_bin, flat, square, tiny }
import ./scenes { Layout }
import ./servers { with_server }

with scenarios

test "only a listed cell may upload" {
  with_server(() => {
    expect upload(anonymous(), "a", empty_bin(1)).status() == 401
    expect upload(cell("west"), "a", empty_bin(1)).status() == 401
  })
}

test "an older scene is refused, even from another cell and after a crash" {
  with_server(() => {
    accepted = upload(cell("north"), "a", empty_bin(7))
    expect accepted.status() == 202 and accepted.body == `{"bin":"a","scene":7}`

    kill()
    start([])
    refused = upload(cell("south"), "a", empty_bin(6))
    expect_error(refused, 409, "stale_scene")
    expect refused.text_at("message") == "the bin is at scene 7"
  })
}

test "an upload may be repeated, but its number can't be used for another scene" {
  with_server(() => {
    north = cell("north")
    for _ in 0..2 { expect upload(north, "a", empty_bin(1)).status() == 202 }

    deeper = flat(1, tiny, meters: 1.5)
    with_margin = flat(1, Layout { ..tiny, margin: 1 })
    for other in [deeper, with_margin] {
      expect_error(upload(north, "a", other), 409, "number_reused")
    }
  })
}

// These all have the same depths, so only their layouts tell them apart.
test "a number can't be used again with another layout" {
  with_server(() => {
    layout = Layout { width: 6, height: 8, margin: 1, cup_radius: 22 }
    first = flat(1, layout)
    others = [
      Layout { ..layout, cup_radius: 2 },
      Layout { ..layout, width: 8, height: 6 },
      Layout { ..layout, width: 4, height: 12 },
      Layout { ..layout, margin: 12, cup_radius: 2 },  // The digits are the same as the first's.
      Layout { ..layout, floor_mm: 990 },
      Layout { ..layout, cup_radius: 2, floor_mm: 2 },  // So are these.
      Layout { ..layout, fill_holes: true },
    ]

    expect upload(cell("north"), "a", first).status() == 202
    for other in others {
      expect_error(upload(cell("north"), "a", flat(1, other)), 409, "number_reused")
    }

    expect upload(cell("south"), "a", first).status() == 202
    expect becomes_true(1s, () => is_ranked("a", 1))
    expect cell("north").get("/bins/a/ranking").int_at("candidates.size") == 0
  })
}

// Scene numbers already make repeats harmless, so an Idempotency-Key header means nothing here.
test "an idempotency key doesn't overrule the scene number" {
  with_server(() => {
    keyed = cell("north").with_header("idempotency-key", "k1")
    for (bin, number) in [("A", 5), ("A", 7), ("B", 1)] {
      expect upload(keyed, bin, flat(number, square)).status() == 202
    }

    expect becomes_true(1s, () => is_ranked("A", 7))
    expect upload(keyed, "A", flat(7, square)).status() == 202
    for (scene, code) in [
      (flat(5, square), "stale_scene"),
      (flat(7, square, meters: 2.0), "number_reused"),
    ] {
      expect_error(upload(keyed, "A", scene), 409, code)
    }

    expect upload(cell("north").with_header("idempotency-key", ""), "A", flat(8, square)).status()
      == 202
  })
}

// Twin bins get the same uploads, but only one's have keys.
test "an upload has the same reply and effect with any idempotency key as with none" (seed: Int) {
  var rng = random.new(seed)
  keys: List<Text> = ["k1", "k1", "k2", "", "\"k1\"", "a b, c", "é", "x".repeat(2000)]
  with_server(() => {
    for step in 0..6 {
      sender = cell(["north", "south"][rng.below(2)])
      scene = flat(step / 2 + rng.below(2), square, meters: F64(1 + rng.below(2)))
      plain = upload(sender, "plain", scene)
      keyed =
        upload(sender.with_header("idempotency-key", keys[rng.below(keys.size)]), "keyed", scene)
      expect keyed.status() == plain.status() and keyed.body.replace("keyed", "plain") == plain.body

      wait(100ms)
      expect sender.get("/bins/keyed/ranking").body.replace("keyed", "plain")
        == sender.get("/bins/plain/ranking").body
    }
  })
}
