// How an upload's query is read. filling.tests tries the values of `fill_holes`.
import random
import server/scenarios { becomes_true }
import ./clients { cell, fetch, is_ranked, rank_in }
import ./samples { empty_bin, flat, square, tiny }
import ./scenes { Layout }
import ./servers { with_server }

with scenarios

test "a malformed upload is refused, and doesn't use up its number" {
  with_server(() => {
    for (path, size, status) in [
      ("1?width=5&height=5&margin=0", 49, 400),
      ("1?width=5&height=5&margin=0", 52, 400),
      ("1?width=5&height=5", 50, 400),
      ("1?width=5&height=5&margin=-1", 50, 400),
      ("1?width=0&height=5&margin=0", 0, 400),
      ("1?width=4097&height=1&margin=0", 8194, 400),
      ("1?width=5&height=5&margin=0&cup_radius=1", 50, 400),
      ("1?width=5&height=5&margin=0&floor_mm=0", 50, 400),
      ("1?width=5&height=5&margin=0&floor_mm=100001", 50, 400),
      ("1?width=5&height=5&margin=0&floor_mm=990.5", 50, 400),
      ("1?width=5&height=5&margin=0&floor_mm=", 50, 400),
      ("1?width=5&height=5&margin=0&floor_mm", 50, 400),
      ("1?width=5&height=5&margin=0&floor_mm=990&floor_mm=991", 50, 400),
      ("-1?width=5&height=5&margin=0", 50, 404),
      ("9007199254740992?width=5&height=5&margin=0", 50, 404),
      ("1?width=5&height=5&margin=0", 50, 202),
      ("2?width=5&height=5&margin=0&floor_mm=1", 50, 202),
      ("3?width=5&height=5&margin=0&floor_mm=100000", 50, 202),
    ] {
      body = List.filled(size, u8(0))
      expect cell("north").call_with_bytes("PUT", "/bins/a/scenes/{path}", body).status() == status
    }
  })
}

test "a scene that has no cup radius gets 4" {
  with_server(() => {
    scene = flat(1, Layout { ..tiny, width: 9, height: 9 })
    path = "/bins/a/scenes/1?width=9&height=9&margin=0"
    _ = cell("north").call_with_bytes("PUT", path, scene.depths)
    expect becomes_true(1s, () => is_ranked("a", 1))
    expect cell("north").get("/bins/a/ranking").json_at("candidates")
      == `[{"row":4,"column":4,"score":300}]`
  })
}

test "a misspelled cup radius gets 400, and isn't taken as 4" {
  with_server(() => {
    north = cell("north")
    scene = flat(4)
    rank_in("C", scene, limit: 1s)

    path = "/bins/C/scenes/5?width=64&height=48&margin=2"
    for name in ["cupradius", "Cup_Radius"] {
      refused = north.call_with_bytes("PUT", "{path}&{name}=10", scene.depths)
      expect refused.status() == 400 and refused.text_at("message").contains(name)
      expect is_ranked("C", 4)
    }

    expect north.call_with_bytes("PUT", "{path}&cup_radius=10", scene.depths).status() == 202
    expect becomes_true(1s, () => is_ranked("C", 5))
    ranking = north.get("/bins/C/ranking?other_routes=ignore_this")
    expect ranking.int_at("candidates.size") == 8
    expect ranking.json_at("candidates.0") == `{"row":20,"column":20,"score":320}`
  })
}

// The other name is any text, or a slip of one letter. It comes beside the six, or in place of
// one.
test "an upload with any other name in its query gets 400, which names it" (text: Text, seed: Int) {
  var rng = random.new(seed)
  var pairs: List<Text> = [
    "width=5", "height=5", "margin=0", "cup_radius=2", "floor_mm=990", "fill_holes=1",
  ]
  names = ["width", "height", "margin", "cup_radius", "floor_mm", "fill_holes"]
  at = rng.below(6)
  (right, letter) = (names[at], rng.below(names[at].size))
  (before, after) = (right[..letter], right[letter + 1..])
  name: Text = match rng.below(3) {
    0 => "{before}{after}"
    1 => "{before}{right[letter..letter + 1].upper_ascii()}{after}"
    else => text.first_bytes(1000)
  }

  if names.has(name) { return }
  if rng.below(2) == 0 { _ = pairs.remove(at) }
  pairs.insert(rng.below(pairs.size + 1), "{name.percent_encode()}=2")

  with_server(() => {
    path = "/bins/a/scenes/1?{pairs.join("&")}"
    refused = cell("north").call_with_bytes("PUT", path, empty_bin(1).depths)
    expect refused.status() == 400 and refused.text_at("message").contains(name)
    expect cell("north").get("/bins/a/ranking").status() == 404
  })
}

test "the 400 gives only the first unknown name, even after a bad value" {
  with_server(() => {
    path = "/bins/a/scenes/1?width=0&zoom=2&angle=3"
    refused = cell("north").call_with_bytes("PUT", path, flat(1, square).depths)
    message = refused.text_at("message")
    expect refused.status() == 400 and message.contains("zoom")
    expect not message.contains("angle") and not message.contains("width")
    expect fetch("a", "ranking").status() == 404
  })
}
