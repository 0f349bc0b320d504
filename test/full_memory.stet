// Adds bins to the built server until its memory is full, which a scenario test can't do.
import exec
import half { F16 }
import json { Json }
import settings
import tasks
import web

data Ranking is Json { status: Text }

const token: Literal = "north-0123456789abcdef"

// Starts the server, and waits until it says that it's ready.
fn start() -> exec.Child {
  program = settings.program("PROGRAM") else panic("PROGRAM isn't set")
  options = exec.Start {
    output: :pipe,
    settings: [
      exec.EnvVar { name: "CELL_TOKENS", value: "north:{token}" },
      exec.EnvVar { name: "STET_MEMORY", value: "48M" },
    ],
    overrides: exec.any_environment(),
  }

  :started(server) = exec.start(program, options) else panic("the server didn't start")
  if Exec.stream(server, :output)?.next() is none { panic("the server didn't start") }
  server
}

// Uploads a small floor, whose ranking is full, to one bin after another. Returns how many fitted.
fn fill(api: web.Client) -> Int {
  var depths = List<u8>(), bins = 0
  for _ in 0..37 * 37 { depths.put_le16(F16.from_f64(1.0).bits()) }
  request = web.Request { method: "PUT", body: :bytes("application/octet-stream", depths) }

  for _ in 0..50_000 {
    path: Url = "/bins/{bins}/scenes/1?width=37&height=37&margin=0&cup_radius=2"
    status = api.send(path, request).status() else panic("an upload got no answer")
    match status {
      202 => bins += 1
      429 => { _ = tasks.sleep(10ms) }  // The uploads have got 32 ahead of the workers.
      507 => return bins
      else => panic("an upload got {status}")
    }
  }

  panic("no upload got 507")
}

fn expect_ranked(api: web.Client, bin: Int) {
  for _ in 0..600 {
    if api.get_json<Ranking>("/bins/{bin}/ranking").status == "ranked" { return }
    _ = tasks.sleep(50ms)
  }

  panic("an accepted scene wasn't ranked")
}

fn main() {
  url = settings.url("URL") else panic("URL isn't set")
  api = web.Client { site: web.site(url), auth: web.bearer_from_secret(token, url) }
  server = start()

  bins = fill(api)
  if bins < 1000 { panic("only {bins} bins fitted") }
  if api.send("/bins/{bins}/ranking", web.Request {}).status() != 404 {
    panic("the refused scene was stored")
  }

  for bin in 0..bins { expect_ranked(api, bin) }
  if exec.stop(server, :term, 30s) is not :exited(0) { panic("the server didn't stop cleanly") }
}
