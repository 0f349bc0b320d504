// Runs the built server on the largest scenes, with real sockets, threads and files.
//
// It starts in an empty folder, with the program's path in PROGRAM, a free port in PORT, and its
// address in URL.
import exec
import half { F16 }
import json { Json }
import settings
import tasks
import web

data Point is Json { row: Int, column: Int, score: Int }
data Ranking is Json { scene: Int, status: Text, candidates: List<Point> }

data Item { row: Int, column: Int, area: Int }
data Rest { floor: Int, missing: Int, other: Int }
data Contents is Json { status: Text, items: List<Item>, rest: Rest? }

const width = 4096
const height = 2048
const token: Literal = "north-0123456789abcdef"

// Starts the server, and waits until it says that it's ready.
fn start() -> exec.Child {
  program = settings.program("PROGRAM") else panic("PROGRAM isn't set")
  options = exec.Start {
    output: :pipe,
    error: :inherit,
    settings: [exec.EnvVar { name: "CELL_TOKENS", value: "north:{token}" }],
    overrides: exec.any_environment(),
  }

  :started(server) = exec.start(program, options) else panic("the server didn't start")
  if Exec.stream(server, :output)?.next() is none { panic("the server didn't start") }
  server
}

// A floor at 1 m, with an item that only just fits the cup, centered at row 1024 and `item_column`.
fn depths_with_item(item_column: Int, radius: Int) -> List<u8> {
  (floor, top) = (F16.from_f64(1.0).bits(), F16.from_f64(0.9).bits())
  var depths = List<u8>()
  for row in 0..height {
    for column in 0..width {
      is_on_item = (row - 1024).abs() <= radius and (column - item_column).abs() <= radius
      depths.put_le16(if is_on_item { top } else { floor })
    }
  }

  depths
}

fn upload(api: web.Client, number: Int, radius: Int, depths: [u8]) -> Int? {
  path: Url =
    "/bins/big/scenes/{number}?width={width}&height={height}&margin=16&cup_radius={radius}"
  request = web.Request { method: "PUT", body: :bytes("application/octet-stream", depths) }
  api.send(path, request).status().map(status => Int(status))
}

fn expect_item_first(api: web.Client, number: Int, item_column: Int) {
  for _ in 0..1200 {
    ranking = api.get_json<Ranking>("/bins/big/ranking")
    if ranking.scene != number { panic("the bin isn't at its newest scene") }
    if ranking.status == "ranked" {
      if ranking.candidates.size != 256 { panic("the ranking isn't full") }
      best = Point { row: 1024, column: item_column, score: 1000 }
      if ranking.candidates[0] != best { panic("the item isn't first") }
      return
    }

    _ = tasks.sleep(50ms)
  }

  panic("the scene wasn't ranked within a minute")
}

// Uploads the largest scene with a floor and the smallest cup, and waits for its items.
fn contents_of(
  api: web.Client,
  bin: Int,
  meters: fn(Int, Int) -> F64,
  fill_holes: Bool = false,
) -> Contents {
  var depths = List<u8>()
  for row in 0..height {
    for column in 0..width { depths.put_le16(F16.from_f64(meters(row, column)).bits()) }
  }

  path: Url = if fill_holes {
    "/bins/{bin}/scenes/1?width=4096&height=2048&margin=0&cup_radius=2&floor_mm=990&fill_holes=1"
  } else {
    "/bins/{bin}/scenes/1?width={width}&height={height}&margin=0&cup_radius=2&floor_mm=990"
  }

  request = web.Request { method: "PUT", body: :bytes("application/octet-stream", depths) }
  if api.send(path, request).status() != 202 { panic("not accepted") }

  for _ in 0..1200 {
    contents = api.get_json<Contents>("/bins/{bin}/items")
    if contents.status == "ranked" { return contents }
    _ = tasks.sleep(50ms)
  }

  panic("the items weren't found within a minute")
}

fn expect_items_of_hard_scenes(api: web.Client) {
  // One surface winds down and up between 512 slits, which are open at alternate ends.
  winding = contents_of(api, 0, (row, column) => {
    gap = if column % 16 == 7 { height - 1 } else { 0 }
    if column % 8 == 7 and row != gap { 1.0 } else { 0.5 }
  })

  slits = 512 * (height - 1)
  if winding.items != [Item { row: 1022, column: 2044, area: width * height - slits }]
      or winding.rest != Rest { floor: slits, missing: 0, other: 0 } {
    panic("the winding surface gave {winding}")
  }

  // Every pixel is a surface of its own.
  specks = contents_of(api, 1, (row, column) => if (row + column) % 2 == 0 { 0.5 } else { 0.75 })
  if specks.items != [] or specks.rest != Rest { floor: 0, missing: 0, other: width * height } {
    panic("the specks gave {specks}")
  }

  // There are 341 × 682 items that just fit the cup, and slivers along two sides.
  boxes =
    contents_of(api, 2, (row, column) => if row % 6 < 5 and column % 6 < 5 { 0.5 } else { 1.0 })
  raised = (341 * 5 + 2) * (682 * 5 + 4)
  rest = Rest { floor: width * height - raised, missing: 0, other: raised - 64 * 25 }
  if boxes.items != List.filled_by(64, i => Item { row: 20, column: 20 + 6 * i, area: 25 })
      or boxes.rest != rest {
    panic("the boxes gave {boxes}")
  }
}

// Every other pixel is missing. Those along the edges stay so, which cuts two corners off.
fn expect_most_holes_filled(api: web.Client) {
  filled = contents_of(
    api,
    3,
    (row, column) => if (row + column) % 2 == 0 { 0.5 } else { 0.0 },
    fill_holes: true,
  )
  missing = width + height - 2
  if filled.items != [Item { row: 1022, column: 2046, area: width * height - missing - 2 }]
      or filled.rest != Rest { floor: 0, missing, other: 2 } {
    panic("the scene with holes gave {filled}")
  }
}

fn main() {
  url = settings.url("URL") else panic("URL isn't set")
  api = web.Client { site: web.site(url), auth: web.bearer_from_secret(token, url) }
  var server = start()

  // The smallest cup is the most work, so the second scene arrives while the first is scored.
  (first, second) = (depths_with_item(1024, 2), depths_with_item(2048, 2))
  if upload(api, 1, 2, first) != 202 or upload(api, 2, 2, second) != 202 { panic("not accepted") }
  expect_item_first(api, 2, 2048)

  // Those had exactly 16 MiB. One more byte is too many, and doesn't use up the number.
  if upload(api, 3, 2, first + [0]) != 413 { panic("a body over the limit wasn't refused") }
  expect_item_first(api, 2, 2048)

  // A scene is on the disk once it's accepted.
  if upload(api, 3, 64, depths_with_item(3072, 64)) != 202 { panic("not accepted") }
  _ = exec.stop(server, :kill, 0s)
  server = start()
  expect_item_first(api, 3, 3072)

  // A shutdown doesn't lose the job that it interrupts.
  if upload(api, 4, 2, first) != 202 { panic("not accepted") }
  if exec.stop(server, :term, 30s) is not :exited(0) { panic("the server didn't stop cleanly") }
  server = start()
  expect_item_first(api, 4, 1024)

  expect_items_of_hard_scenes(api)
  expect_most_holes_filled(api)
  _ = exec.stop(server, :term, 30s)
}
