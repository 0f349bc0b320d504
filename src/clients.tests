// Picking cells, for the tests that run the server.
import server/scenarios { Reply, TestClient, as_user, becomes_true }
import ./samples { empty_bin }
import ./scenes { Layout, Scene, SceneNumber }

pub fn cell(name: Str) -> TestClient {
  as_user(name).with_header("authorization", "Bearer {name}-0123456789abcdef")
}

pub fn upload(client: TestClient, bin: Str, scene: Scene) -> Reply {
  Layout { width, height, margin, cup_radius, floor_mm, fill_holes } = scene.layout
  var query = "width={width}&height={height}&margin={margin}&cup_radius={cup_radius}"
  if floor_mm is some(millimeters) { query.add("&floor_mm={millimeters}") }
  if fill_holes { query.add("&fill_holes=1") }
  client.call_with_bytes("PUT", "/bins/{bin}/scenes/{scene.number}?{query}", scene.depths)
}

pub fn is_ranked(bin: Str, number: Int) -> Bool {
  reply = cell("north").get("/bins/{bin}/ranking")
  reply.status() == 200 and reply.text_at("status") == "ranked" and reply.int_at("scene") == number
}

// `route` is "ranking" or "items". The south cell asks, though the north one usually uploads.
pub fn fetch(bin: Str, route: Str) -> Reply { cell("south").get("/bins/{bin}/{route}") }

// Uploads the scene from the north cell, and waits for its ranking.
pub fn rank_in(bin: Str, scene: Scene, limit: Duration = 2s) {
  expect upload(cell("north"), bin, scene).status() == 202
  expect becomes_true(limit, () => is_ranked(bin, scene.number))
}

// Sends a scene to each of `count` bins, which are named after the cell, as in north0 and north1.
pub fn fill_backlog(name: Str, number: SceneNumber = 1, count: Int = 32) {
  for i in 0..count {
    expect upload(cell(name), "{name}{i}", empty_bin(number)).status() == 202
  }
}

// Sends scenes to more such bins until the cell is full. `bins` counts those that have one.
pub fn top_up_backlog(name: Str, edit bins: Int) {
  while upload(cell(name), "{name}{bins}", empty_bin(1)).status() == 202 { bins += 1 }
}

pub fn expect_error(reply: Reply, status: Int, code: Str) {
  expect reply.status() == status and reply.text_at("error") == code
}

pub fn expect_no_points(bin: Str, number: Int, status: Str) {
  reply = fetch(bin, "ranking")
  expect reply.status() == 200
  expect reply.body
    == "\{\"bin\":\"{bin}\",\"scene\":{number},\"status\":\"{status}\",\"candidates\":[]}"
}

// Waits for the ranking of `samples.flat(number)`.
pub fn expect_flat_ranking(bin: Str, number: Int) {
  expect becomes_true(10s, () => is_ranked(bin, number))
  reply = fetch(bin, "ranking")
  expect reply.int_at("candidates.size") == 117
  expect reply.json_at("candidates.0") == `{"row":24,"column":24,"score":406}`
}

// The head of the north cell's upload to bin a, for a test that sends the body itself or not at
// all. `framing` is the header that says how the body's end is found.
pub fn upload_head(number: Int, width: Int, height: Int, framing: Str) -> Text {
  "PUT /bins/a/scenes/{number}?width={width}&height={height}&margin=0 HTTP/1.1\r\n"
    + "host: 127.0.0.1\r\nauthorization: Bearer [REDACTED]\r\n{framing}\r\n\r\n"
}
