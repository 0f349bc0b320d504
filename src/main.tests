// These tests run the real server on a simulated network, disk and clock.
import server/scenarios { Reply, TestClient, anonymous, as_user, kill, start }
import ./samples { empty_bin, scene_of, tiny }
import ./scenes { Layout, Scene }

with scenarios

const cell_tokens = "CELL_TOKENS=north:north-[REDACTED],south:south-[REDACTED]"

fn with_server(scenario: fn()) { scenarios.run(main, settings: [cell_tokens], scenario) }

fn cell(name: Str) -> TestClient {
  as_user(name).with_header("authorization", "Bearer {name}-[REDACTED]")
}

fn upload(client: TestClient, bin: Str, scene: Scene) -> Reply {
  Layout { width, height, margin, cup_radius } = scene.layout
  query = "width={width}&height={height}&margin={margin}&cup_radius={cup_radius}"
  client.call_with_bytes("PUT", "/bins/{bin}/scenes/{scene.number}?{query}", scene.depths)
}

test "an older scene is refused, even from another cell and after a crash" {
  with_server(() => {
    accepted = upload(cell("north"), "a", empty_bin(7))
    expect accepted.status() == 202 and accepted.body == `{"bin":"a","scene":7}`

    kill()
    start([])
    refused = upload(cell("south"), "a", empty_bin(6))
    expect refused.status() == 409 and refused.text_at("error") == "stale_scene"
    expect refused.text_at("message") == "the bin is at scene 7"
  })
}

test "an upload may be repeated, but its number can't be used for another scene" {
  with_server(() => {
    north = cell("north")
    for _ in 0..2 { expect upload(north, "a", empty_bin(1)).status() == 202 }

    deeper = scene_of(tiny, (_, _) => 1.5)
    with_margin = scene_of(Layout { ..tiny, margin: 1 }, (_, _) => 1.0)
    for other in [deeper, with_margin] {
      refused = upload(north, "a", other)
      expect refused.status() == 409 and refused.text_at("error") == "number_reused"
    }
  })
}

test "only a listed cell may upload" {
  with_server(() => {
    expect upload(anonymous(), "a", empty_bin(1)).status() == 401
    expect upload(cell("west"), "a", empty_bin(1)).status() == 401
  })
}

test "a malformed upload is refused, and doesn't use up its number" {
  with_server(() => {
    for (path, size, status) in [
      ("1?width=5&height=5&margin=0", 49, 400),
      ("1?width=5&height=5&margin=0", 52, 400),
      ("1?width=5&height=5", 50, 400),
      ("1?width=5&height=5&margin=-1", 50, 400),
      ("1?width=0&height=5&margin=0", 0, 400),
      ("1?width=4097&height=1&margin=0", 8194, 400),
      ("1?width=5&height=5&margin=0&cup_radius=1", 50, 400),
      ("-1?width=5&height=5&margin=0", 50, 404),
      ("9007199254740992?width=5&height=5&margin=0", 50, 404),
      ("1?width=5&height=5&margin=0", 50, 202),
    ] {
      body = List.filled(size, u8(0))
      expect cell("north").call_with_bytes("PUT", "/bins/a/scenes/{path}", body).status() == status
    }
  })
}

test "any cell can see that a bin is being scored" {
  with_server(() => {
    expect cell("south").get("/bins/a/ranking").status() == 404
    _ = upload(cell("north"), "a", empty_bin(7))
    reply = cell("south").get("/bins/a/ranking")
    expect reply.body == `{"bin":"a","scene":7,"status":"scoring","candidates":[]}`
    expect anonymous().get("/bins/a/ranking").status() == 401
  })
}
