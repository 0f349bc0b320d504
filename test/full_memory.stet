// Fills the built server's memory, which a scenario test can't do: with bins, with the largest
// scenes, and with bins that have items.
import tasks
import ./support/cells { Capture, Cell, Layout, bare_floor, capture_of, level }
import ./support/server

// Sends this as scene 5 to one bin after another, from bin 0 until the memory is full. At least
// 1,000 have to fit, and each of them has to be ranked.
fn fill(cell: Cell, capture: Capture) {
  var bins = 0, last_with_429 = -1
  for _ in 0..50_000 {
    match cell.upload("{bins}", 5, capture) {
      202 => bins += 1
      429 => {  // The uploads have got 32 ahead of the workers.
        last_with_429 = bins
        _ = tasks.sleep(10ms)
      }
      507 => {
        if last_with_429 == bins {
          cell.expect_bin("{bins}", 5, "refused")
        } else {
          cell.expect_no_bin("{bins}")
        }

        if bins < 1000 { panic("only {bins} bins fitted") }
        for bin in 0..bins { cell.wait_until_ranked("{bin}", 5, 30s) }
        return
      }
      status => panic("an upload got {status}")
    }
  }

  panic("no upload got 507")
}

// Sends the bin a scene 7, which is either ranked or leaves it refused. Returns the status.
fn send_newer_scene(cell: Cell, bin: Int, width: Int, height: Int) -> Int {
  status = cell.upload("{bin}", 7, bare_floor(width, height))
  match status {
    202 => cell.wait_until_ranked("{bin}", 7, 30s)
    500 | 503 | 507 => cell.expect_bin("{bin}", 7, "refused")
    else => panic("an upload got {status}")
  }

  status
}

// The memory in use varies a little, so a scene of this size may also fit, or get 503.
fn send_until_507(cell: Cell, first_bin: Int) {
  for bin in first_bin..first_bin + 100 {
    if send_newer_scene(cell, bin, 200, 200) == 507 { return }
  }

  panic("no newer scene got 507")
}

// Memory runs out at another step for each size: as the body is read, copied or saved. Uploads that
// come together also take it from each other.
fn send_every_size(cell: Cell, first_bin: Int, at_once: Int) {
  var bin = first_bin, height = 1
  while height <= 2048 {
    tasks.each_index(at_once, i => { _ = send_newer_scene(cell, bin + i, 4096, height) })
    bin += at_once
    height *= 2
  }
}

// These are too large to be read, so they get 503 before their own fault is found.
fn send_uploads_that_change_nothing(cell: Cell, bin: Str) {
  largest = bare_floor(4096, 2048)
  Cell.without_token().expect_upload(bin, 7, largest, status: 401)

  paths: List<Url> = [
    "/bins/{bin}/scenes/4?width=4096&height=2048&margin=0",
    "/bins/{bin}/scenes/5?width=4096&height=2048&margin=0",
    "/bins/{bin}/scenes/7?width=4096&height=2047&margin=0",
    "/bins/{bin}/scenes/7?width=4096&height=2048",
    "/bins/{bin}/scenes/7?width=4096&height=2048&margin=0&cupradius=10",
    "/bins/{bin}/scenes/7?width=4096&height=2048&margin=0&fill_holes=2",
    "/bins/{bin}/scenes/9007199254740992?width=4096&height=2048&margin=0",
    "/bins/new/scenes/7?width=4096&height=2048&margin=0",
  ]

  for path in paths {
    if cell.put(path, largest.depths) != 503 { panic("an upload didn't get 503") }
  }

  cell.expect_bin(bin, 5, "ranked")
  cell.expect_no_bin("new")
}

// With any less than 64M, the largest scene gets 413.
fn fill_with_bins(cell: Cell) {
  server.with_memory("64M", "bins", () => {
    // This is a small floor whose ranking is full.
    fill(cell, level(Layout { width: 37, height: 37, cup_radius: 2 }))

    send_until_507(cell, first_bin: 0)
    cell.expect_upload("100", 7, bare_floor(4096, 2048), status: 503)  // It can't even be read.
    cell.expect_bin("100", 7, "refused")

    send_uploads_that_change_nothing(cell, bin: "101")
    send_every_size(cell, first_bin: 200, at_once: 1)
    send_every_size(cell, first_bin: 300, at_once: 4)
  })
}

// There's only just room to accept one of these, which leaves little for scoring it.
// With a floor at 2 m, each is one item that covers the scene, which takes the most memory to find.
fn fill_with_large_scenes(cell: Cell, has_floor: Bool) {
  floor_mm: Int? = if has_floor { 2000 } else { none }
  large = level(Layout { width: 4096, height: 2048, cup_radius: 2, floor_mm })
  server.with_memory("152M", if has_floor { "large-with-floor" } else { "large" }, () => {
    var accepted = List<Int>()
    for bin in 0..12 {
      match cell.upload("{bin}", 1, large) {
        202 => accepted.push(bin)
        429 if bin > 0 => cell.expect_bin("{bin}", 1, "refused")  // One fills the cell's share.
        500 | 503 | 507 => {}  // README.md allows each of these for a scene that doesn't fit.
        status => panic("an upload got {status}")
      }
    }

    if accepted.is_empty() { panic("no large scene fitted") }
    for bin in accepted { cell.wait_until_ranked("{bin}", 1, 30s) }
  })
}

// These are about the smallest scenes to have a full ranking and 64 items, so each takes more room
// once it's ranked.
fn fill_with_items(cell: Cell) {
  layout = Layout { width: 47, height: 47, cup_radius: 2, floor_mm: 990 }
  boxes =
    capture_of(layout, (row, column) => if row % 6 < 5 and column % 6 < 5 { 0.5 } else { 1.0 })
  server.with_memory("64M", "items", () => fill(cell, boxes))
}

fn main() {
  cell = Cell(0)
  fill_with_bins(cell)
  for has_floor in [false, true] { fill_with_large_scenes(cell, has_floor) }
  fill_with_items(cell)
}
