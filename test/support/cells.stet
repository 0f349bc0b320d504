// Picking cells, for the scripts that run the built server.
import half { F16 }
import json { Json }
import settings
import tasks
import web
import ./server

// An upload's query, which leaves out each option that isn't set.
pub data Layout {
  width: Int,
  height: Int,
  margin: Int = 0,
  cup_radius: Int? = none,
  floor_mm: Int? = none,
  fill_holes: Bool = false,
}

pub data Capture { layout: Layout, depths: List<u8> }

// `meters` gives the depth at a row and a column.
pub fn capture_of(layout: Layout, meters: fn(Int, Int) -> F64) -> Capture {
  var depths = List<u8>()
  for row in 0..layout.height {
    for column in 0..layout.width { depths.put_le16(F16.from_f64(meters(row, column)).bits()) }
  }

  Capture { layout, depths }
}

// Every pixel has this depth.
pub fn level(layout: Layout, meters: F64 = 1.0) -> Capture {
  depth = F16.from_f64(meters).bits().le_bytes()
  Capture { layout, depths: List.filled_by(2 * layout.width * layout.height, at => depth[at % 2]) }
}

pub fn bare_floor(width: Int, height: Int) -> Capture { level(Layout { width, height }) }

pub type Cell { api: web.Client, upload_limit: Duration? = none }

// `index` says which of the server's eight cells it is.
pub fn Cell.new(index: Int, upload_limit: Duration? = none) -> Cell {
  token = "{server.cell_names[index]}{server.token_ending}"
  api = web.Client { site: web.site(url()), auth: web.bearer_from_secret(token, url()) }
  Cell { api, upload_limit }
}

pub fn Cell.without_token() -> Cell { Cell { api: web.Client { site: web.site(url()) } } }

fn url() -> Url { settings.url("URL") else panic("URL isn't set") }

// Returns the reply's status.
pub fn Cell.upload(self, bin: Str, number: Int, capture: Capture) -> Int {
  Layout { width, height, margin, cup_radius, floor_mm, fill_holes } = capture.layout
  var path: Url = "/bins/{bin}/scenes/{number}?width={width}&height={height}&margin={margin}"
  if cup_radius is some(pixels) { path = "{path}&cup_radius={pixels}" }
  if floor_mm is some(millimeters) { path = "{path}&floor_mm={millimeters}" }
  if fill_holes { path = "{path}&fill_holes=1" }
  @put(path, capture.depths)
}

// Like `upload`, but the path may be one that no capture would give.
pub fn Cell.put(self, path: Url, depths: [u8]) -> Int {
  request = web.Request {
    method: "PUT",
    body: :bytes("application/octet-stream", depths),
    timeout: @upload_limit,
  }

  @api.send(path, request).status() else panic("an upload got no answer")
}

pub fn Cell.expect_upload(self, bin: Str, number: Int, capture: Capture, status: Int = 202) {
  got = @upload(bin, number, capture)
  if got != status {
    panic("scene {number} of bin {bin} got {got}, and not {status}")
  }
}

pub data Point { row: Int, column: Int, score: Int }
pub data Ranking is Json { scene: Int, status: Text, candidates: List<Point> }

pub fn Cell.ranking(self, bin: Str) -> Ranking {
  @api.get_json<Ranking>("/bins/{bin}/ranking") catch e {
    panic("bin {bin} couldn't be fetched: {e}")
  }
}

pub data Item { row: Int, column: Int, area: Int }
pub data Rest { floor: Int, missing: Int, other: Int }
pub data Contents is Json { status: Text, items: List<Item>, rest: Rest? }

pub fn Cell.contents(self, bin: Str) -> Contents { @api.get_json<Contents>("/bins/{bin}/items") }

// The bin has to be at this scene all the while. A long wait fetches less often, since a fetch
// takes memory that a full server may need for the ranking.
pub fn Cell.wait_until_ranked(self, bin: Str, number: Int, limit: Duration) {
  deadline = Clock.monotonic() + limit
  var pause = 5ms
  loop {
    found = @ranking(bin)
    if found.scene != number {
      panic("bin {bin} is at scene {found.scene}, and not {number}")
    }

    if found.status == "ranked" { return }
    if Clock.monotonic() > deadline { panic("bin {bin} wasn't ranked within {limit}") }
    _ = tasks.sleep(pause)
    pause = min(pause * 2, 50ms)
  }
}

pub fn Cell.expect_bin(self, bin: Str, number: Int, status: Str) {
  found = @ranking(bin)
  if found.scene != number or found.status != status {
    panic("bin {bin} is {found.status} at scene {found.scene}, and not {status} at {number}")
  }
}

pub fn Cell.expect_no_bin(self, bin: Str) {
  status = @api.send("/bins/{bin}/ranking", web.Request {}).status()
  if status != 404 { panic("bin {bin} was stored") }
}
