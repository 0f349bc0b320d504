// Picking cells, for the tests that run the server.
import server/scenarios { Reply, TestClient, as_user }
import ./scenes { Layout, Scene }

pub fn cell(name: Str) -> TestClient {
  as_user(name).with_header("authorization", "Bearer {name}-0123456789abcdef")
}

pub fn upload(client: TestClient, bin: Str, scene: Scene) -> Reply {
  Layout { width, height, margin, cup_radius, floor_mm, fill_holes } = scene.layout
  var query = "width={width}&height={height}&margin={margin}&cup_radius={cup_radius}"
  if floor_mm is some(millimeters) { query.add("&floor_mm={millimeters}") }
  if fill_holes { query.add("&fill_holes=1") }
  client.call_with_bytes("PUT", "/bins/{bin}/scenes/{scene.number}?{query}", scene.depths)
}

pub fn is_ranked(bin: Str, number: Int) -> Bool {
  reply = cell("north").get("/bins/{bin}/ranking")
  reply.status() == 200 and reply.text_at("status") == "ranked" and reply.int_at("scene") == number
}
