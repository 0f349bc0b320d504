// Scene numbers already make repeats harmless, so an Idempotency-Key header means nothing here.
import random
import server/scenarios { becomes_true, wait }
import ./clients { cell, expect_error, is_ranked, upload }
import ./samples { flat, square }
import ./servers { with_server }

with scenarios

test "an idempotency key doesn't overrule the scene number" {
  with_server(() => {
    keyed = cell("north").with_header("idempotency-key", "k1")
    for (bin, number) in [("A", 5), ("A", 7), ("B", 1)] {
      expect upload(keyed, bin, flat(number, square)).status() == 202
    }

    expect becomes_true(1s, () => is_ranked("A", 7))
    expect upload(keyed, "A", flat(7, square)).status() == 202
    for (scene, code) in [
      (flat(5, square), "stale_scene"),
      (flat(7, square, meters: 2.0), "number_reused"),
    ] {
      expect_error(upload(keyed, "A", scene), 409, code)
    }

    expect upload(cell("north").with_header("idempotency-key", ""), "A", flat(8, square)).status()
      == 202
  })
}

// Twin bins get the same uploads, but only one's have keys.
test "an upload has the same reply and effect with any idempotency key as with none" (seed: Int) {
  var rng = random.new(seed)
  keys: List<Text> = ["k1", "k1", "k2", "", "\"k1\"", "a b, c", "é", "x".repeat(2000)]
  with_server(() => {
    for step in 0..6 {
      sender = cell(["north", "south"][rng.below(2)])
      scene = flat(step / 2 + rng.below(2), square, meters: F64(1 + rng.below(2)))
      plain = upload(sender, "plain", scene)
      keyed =
        upload(sender.with_header("idempotency-key", keys[rng.below(keys.size)]), "keyed", scene)
      expect keyed.status() == plain.status() and keyed.body.replace("keyed", "plain") == plain.body

      wait(100ms)
      expect sender.get("/bins/keyed/ranking").body.replace("keyed", "plain")
        == sender.get("/bins/plain/ranking").body
    }
  })
}
