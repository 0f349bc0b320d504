// Fills the built server's memory, which a scenario test can't do: with bins, with the largest
// scenes, and with bins that have items.
import exec
import half { F16 }
import json { Json }
import settings
import tasks
import web

data Ranking is Json { scene: Int, status: Text }

const token: Literal = "north-0123456789abcdef"

// Starts the server with no data, and waits until it says that it's ready.
fn start(memory: Setting, folder: Setting) -> exec.Child {
  program = settings.program("PROGRAM") else panic("PROGRAM isn't set")
  options = exec.Start {
    output: :pipe,
    settings: [
      exec.EnvVar { name: "CELL_TOKENS", value: "north:{token}" },
      exec.EnvVar { name: "STET_MEMORY", value: memory },
      exec.EnvVar { name: "DATA", value: folder },
      exec.EnvVar { name: "WORKERS", value: "4" },
    ],
    overrides: exec.any_environment(),
  }

  :started(server) = exec.start(program, options) else panic("the server didn't start")
  if Exec.stream(server, :output)?.next() is none { panic("the server didn't start") }
  server
}

fn stop(server: exec.Child) {
  if exec.stop(server, :term, 30s) is not :exited(0) { panic("the server didn't stop cleanly") }
}

fn floor(pixels: Int) -> List<u8> {
  var depths = List<u8>()
  for _ in 0..pixels { depths.put_le16(F16.from_f64(1.0).bits()) }
  depths
}

// Uploads a small floor, whose ranking is full, to one bin after another. Returns how many fitted.
fn fill(api: web.Client) -> Int {
  var bins = 0, last_with_429 = -1
  depths = floor(37 * 37)
  request = web.Request { method: "PUT", body: :bytes("application/octet-stream", depths) }

  for _ in 0..50_000 {
    path: Url = "/bins/{bins}/scenes/5?width=37&height=37&margin=0&cup_radius=2"
    status = api.send(path, request).status() else panic("an upload got no answer")
    match status {
      202 => bins += 1
      429 => {  // The uploads have got 32 ahead of the workers.
        last_with_429 = bins
        _ = tasks.sleep(10ms)
      }
      507 => {
        if last_with_429 == bins {
          expect_bin(api, bins, 5, "refused")
        } else if api.send("/bins/{bins}/ranking", web.Request {}).status() != 404 {
          panic("the refused scene was stored")
        }

        return bins
      }
      else => panic("an upload got {status}")
    }
  }

  panic("no upload got 507")
}

fn expect_bin(api: web.Client, bin: Int, scene: Int, status: Text) {
  found = api.get_json<Ranking>("/bins/{bin}/ranking")
  if found != Ranking { scene, status } { panic("bin {bin} is {found}") }
}

fn expect_ranked(api: web.Client, bin: Int) {
  for _ in 0..600 {
    if api.get_json<Ranking>("/bins/{bin}/ranking").status == "ranked" { return }
    _ = tasks.sleep(50ms)
  }

  panic("an accepted scene wasn't ranked")
}

fn send(api: web.Client, path: Url, depths: [u8]) -> Int {
  request = web.Request { method: "PUT", body: :bytes("application/octet-stream", depths) }
  api.send(path, request).status() else panic("an upload got no answer")
}

fn upload(api: web.Client, bin: Int, number: Int, width: Int, height: Int) -> Int {
  send(
    api,
    "/bins/{bin}/scenes/{number}?width={width}&height={height}&margin=0",
    floor(width * height),
  )
}

// Sends the bin a scene 7, which is either ranked or leaves it refused. Returns the status.
fn send_newer_scene(api: web.Client, bin: Int, width: Int, height: Int) -> Int {
  status = upload(api, bin, 7, width, height)
  match status {
    202 => expect_ranked(api, bin)
    500 | 503 | 507 => expect_bin(api, bin, 7, "refused")
    else => panic("an upload got {status}")
  }

  status
}

// The memory in use varies a little, so a scene of this size may also fit, or get 503.
fn send_until_507(api: web.Client, first_bin: Int) {
  for bin in first_bin..first_bin + 100 {
    if send_newer_scene(api, bin, 200, 200) == 507 { return }
  }

  panic("no newer scene got 507")
}

// Memory runs out at another step for each size: as the body is read, copied or saved. Uploads that
// come together also take it from each other.
fn send_every_size(api: web.Client, first_bin: Int, at_once: Int) {
  var bin = first_bin, height = 1
  while height <= 2048 {
    tasks.each_index(at_once, i => { _ = send_newer_scene(api, bin + i, 4096, height) })
    bin += at_once
    height *= 2
  }
}

// These are too large to be read, so they get 503 before their own fault is found.
fn send_uploads_that_change_nothing(api: web.Client, stranger: web.Client, bin: Int) {
  depths = floor(4096 * 2048)
  if send(stranger, "/bins/{bin}/scenes/7?width=4096&height=2048&margin=0", depths) != 401 {
    panic("a stranger didn't get 401")
  }

  paths: List<Url> = [
    "/bins/{bin}/scenes/4?width=4096&height=2048&margin=0",
    "/bins/{bin}/scenes/5?width=4096&height=2048&margin=0",
    "/bins/{bin}/scenes/7?width=4096&height=2047&margin=0",
    "/bins/{bin}/scenes/7?width=4096&height=2048",
    "/bins/{bin}/scenes/7?width=4096&height=2048&margin=0&cupradius=10",
    "/bins/{bin}/scenes/7?width=4096&height=2048&margin=0&fill_holes=2",
    "/bins/{bin}/scenes/9007199254740992?width=4096&height=2048&margin=0",
    "/bins/new/scenes/7?width=4096&height=2048&margin=0",
  ]

  for path in paths {
    if send(api, path, depths) != 503 { panic("an upload didn't get 503") }
  }

  expect_bin(api, bin, 5, "ranked")
  if api.send("/bins/new/ranking", web.Request {}).status() != 404 { panic("a new bin was stored") }
}

fn fill_with_bins(api: web.Client, stranger: web.Client) {
  server = start("64M", "bins")  // With any less, the largest scene gets 413.
  bins = fill(api)
  if bins < 1000 { panic("only {bins} bins fitted") }
  for bin in 0..bins { expect_ranked(api, bin) }

  send_until_507(api, first_bin: 0)
  if upload(api, 100, 7, 4096, 2048) != 503 { panic("a scene that can't be read didn't get 503") }
  expect_bin(api, 100, 7, "refused")

  send_uploads_that_change_nothing(api, stranger, bin: 101)
  send_every_size(api, first_bin: 200, at_once: 1)
  send_every_size(api, first_bin: 300, at_once: 4)
  stop(server)
}

// There's only just room to accept one of these, which leaves little for scoring it.
// With a floor at 2 m, each is one item that covers the scene, which takes the most memory to find.
fn fill_with_large_scenes(api: web.Client, has_floor: Bool) {
  server = start("152M", if has_floor { "large-with-floor" } else { "large" })
  depths = floor(4096 * 2048)
  request = web.Request { method: "PUT", body: :bytes("application/octet-stream", depths) }
  var accepted = List<Int>()
  for bin in 0..12 {
    path: Url = if has_floor {
      "/bins/{bin}/scenes/1?width=4096&height=2048&margin=0&cup_radius=2&floor_mm=2000"
    } else {
      "/bins/{bin}/scenes/1?width=4096&height=2048&margin=0&cup_radius=2"
    }

    status = api.send(path, request).status() else panic("an upload got no answer")
    match status {
      202 => accepted.push(bin)
      429 if bin > 0 => expect_bin(api, bin, 1, "refused")  // One fills the cell's share.
      500 | 503 | 507 => {}  // NOTES.md allows each of these for a large scene that doesn't fit.
      else => panic("an upload got {status}")
    }
  }

  if accepted.is_empty() { panic("no large scene fitted") }
  for bin in accepted { expect_ranked(api, bin) }
  stop(server)
}

// These are about the smallest scenes to have a full ranking and 64 items, so each takes more room
// once it's ranked.
fn fill_with_items(api: web.Client) {
  server = start("64M", "items")
  var depths = List<u8>(), bins = 0
  for row in 0..47 {
    for column in 0..47 {
      depths.put_le16(F16.from_f64(if row % 6 < 5 and column % 6 < 5 { 0.5 } else { 1.0 }).bits())
    }
  }

  for _ in 0..50_000 {
    path: Url = "/bins/{bins}/scenes/1?width=47&height=47&margin=0&cup_radius=2&floor_mm=990"
    match send(api, path, depths) {
      202 => bins += 1
      429 => _ = tasks.sleep(10ms)
      507 => {
        if bins < 1000 { panic("only {bins} bins fitted") }
        for bin in 0..bins { expect_ranked(api, bin) }
        return stop(server)
      }
      status => panic("an upload got {status}")
    }
  }

  panic("no upload got 507")
}

fn main() {
  url = settings.url("URL") else panic("URL isn't set")
  api = web.Client { site: web.site(url), auth: web.bearer_from_secret(token, url) }
  fill_with_bins(api, stranger: web.Client { site: web.site(url) })
  for has_floor in [false, true] { fill_with_large_scenes(api, has_floor) }
  fill_with_items(api)
}
