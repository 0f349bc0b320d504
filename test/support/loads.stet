// Cells that compete for the built server's memory. test/busy_memory.stet runs a little of this,
// and slow/busy_memory.stet runs all of it.
import exec
import half { F16 }
import json { Json }
import random
import settings
import tasks
import web

data Shown is Json { scene: Int, status: Text }

const names: [Literal; 8] = ["a", "b", "c", "d", "e", "f", "g", "h"]

fn with_server<E>(memory: Setting, folder: Setting, load: fn() fails E) {
  program = settings.program("PROGRAM") else panic("PROGRAM isn't set")
  var listed: Setting = "a:a-0123456789abcdef"
  for name in names[1..] { listed = "{listed},{name}:{name}-0123456789abcdef" }
  options = exec.Start {
    output: :pipe,
    settings: [
      exec.EnvVar { name: "CELL_TOKENS", value: listed },
      exec.EnvVar { name: "STET_MEMORY", value: memory },
      exec.EnvVar { name: "DATA", value: "{folder}-{memory}" },
      exec.EnvVar { name: "WORKERS", value: "4" },
    ],
    overrides: exec.any_environment(),
  }

  :started(server) = exec.start(program, options) else panic("the server didn't start")
  if Exec.stream(server, :output)?.next() is none { panic("the server didn't start") }
  load()
  if exec.stop(server, :term, 30s) is not :exited(0) { panic("the server didn't stop cleanly") }
}

fn client(cell: Int) -> web.Client {
  url = (settings.url("URL") catch e { panic("{e}") }) else panic("URL isn't set")
  token = "{names[cell]}-0123456789abcdef"
  web.Client { site: web.site(url), auth: web.bearer_from_secret(token, url) }
}

data Capture { width: Int, height: Int, has_item: Bool, depths: List<u8> }

// A bare floor, or an item that covers the whole scene, which takes much longer to score.
fn level(width: Int, height: Int, has_item: Bool = false) -> Capture {
  var depths = List<u8>()
  depth = F16.from_f64(if has_item { 0.5 } else { 1.0 }).bits()
  for _ in 0..width * height { depths.put_le16(depth) }
  Capture { width, height, has_item, depths }
}

fn huge() -> Capture { level(4096, 2048, has_item: true) }

// Each cell has bins of its own.
fn upload(cell: Int, bin: Int, number: Int, capture: Capture) -> Int {
  request = web.Request {
    method: "PUT",
    body: :bytes("application/octet-stream", capture.depths),
    timeout: 2m,
  }

  (width, height) = (capture.width, capture.height)
  var path: Url = "/bins/{cell}-{bin}/scenes/{number}?width={width}&height={height}&margin=0"
  if capture.has_item { path = "{path}&cup_radius=2&floor_mm=990" }
  client(cell).send(path, request).status() else panic("an upload got no answer")
}

fn shown(cell: Int, bin: Int) -> Shown {
  client(cell).get_json<Shown>("/bins/{cell}-{bin}/ranking") catch e {
    panic("bin {cell}-{bin} couldn't be fetched: {e}")
  }
}

fn expect_ranked(cell: Int, bin: Int, limit: Duration) {
  deadline = Clock.monotonic() + limit
  while shown(cell, bin).status != "ranked" {
    if Clock.monotonic() > deadline { panic("bin {cell}-{bin} wasn't ranked within {limit}") }
    _ = tasks.sleep(5ms)
  }
}

// Whatever becomes of the bin's scene 7, nothing older is shown or accepted once it's answered.
fn expect_to_move_on(cell: Int, bin: Int, capture: Capture) {
  status = upload(cell, bin, 7, capture)
  found = shown(cell, bin)
  if found.scene != 7 { panic("scene 7 got {status}, and its bin is {found}") }
  late = upload(cell, bin, 6, level(20, 20))
  if late != 409 { panic("scene 7 got {status}, and then scene 6 got {late}") }
}

pub fn replace_rankings_with_huge_scenes(memory: Setting, cells: Int) {
  capture = huge()
  with_server(memory, "replaced", () => {
    tasks.each_index(cells, cell => {
      for bin in 0..100 {
        if upload(cell, bin, 5, level(20, 20)) != 202 { panic("scene 5 wasn't accepted") }
        expect_ranked(cell, bin, 1m)
      }
    })

    tasks.each_index(cells, cell => {
      for bin in 0..100 { expect_to_move_on(cell, bin, capture) }
    })
  })
}

// Eight cells send scenes of drawn sizes, to bins that are new, waiting, ranked or refused. Every
// bin has to move on, and each scene that's kept has to be ranked.
pub fn send_drawn_scenes(memory: Setting, bins: Int) {
  captures = [level(20, 20), level(640, 480), level(4096, 512), level(4096, 2048), huge()]
  with_server(memory, "drawn", () => tasks.each_index(8, cell => {
    var rng = random.new(cell)
    for bin in 0..bins {
      if rng.below(3) > 0 { _ = upload(cell, bin, 5, captures[rng.below(captures.size)]) }
      expect_to_move_on(cell, bin, captures[rng.below(captures.size)])
    }

    for bin in 0..bins {
      if shown(cell, bin).status != "refused" { expect_ranked(cell, bin, 1m) }
    }
  }))
}

// One cell sends the largest scenes as fast as they're answered, beside another's ordinary ones.
pub fn crowd_another_cell(memory: Setting, length: Duration) {
  (east, west) = (0, 1)
  (large, ordinary) = (huge(), level(640, 480))
  with_server(memory, "crowded", () => {
    end = Clock.monotonic() + length
    tasks.each_index(1 + length.ms() / 200, task => {
      if task == 0 { return send_until(end, east, large) }

      _ = tasks.sleep(200ms * (task - 1))
      deadline = Clock.monotonic() + 5s
      status = upload(west, task, 1, ordinary)
      if status != 202 { panic("an ordinary scene got {status}") }
      expect_ranked(west, task, 5s)
      if Clock.monotonic() > deadline { panic("an ordinary scene took over 5 seconds") }
    })
  })
}

fn send_until(end: MonotonicTime, cell: Int, capture: Capture) {
  var number = 0
  while Clock.monotonic() < end {
    number += 1
    status = upload(cell, number % 100, number, capture)
    if status is not 202 | 429 { panic("the cell with the backlog got {status}") }
    found = shown(cell, number % 100)
    if status == 429 and found != Shown { scene: number, status: "refused" } {
      panic("scene {number} got 429, and its bin is {found}")
    }
  }
}

pub fn repeat_and_replace_a_huge_scene(memory: Setting) {
  capture = huge()
  with_server(memory, "repeated", () => {
    for number in [1, 1, 2] {
      if upload(0, 0, number, capture) != 202 { panic("a cell's only scene wasn't accepted") }
    }

    expect_ranked(0, 0, 1m)
    if shown(0, 0).scene != 2 { panic("the bin wasn't ranked at the later number") }
  })
}
