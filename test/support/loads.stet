// Cells that compete for the built server's memory. test/busy_memory.stet runs a little of this,
// and slow/busy_memory.stet runs all of it.
import random
import tasks
import ./cells { Capture, Cell, Layout, bare_floor, level }
import ./server

// When memory is short, a reply may wait for room, and then for its refusal to be saved.
fn patient_cell(index: Int) -> Cell { Cell(index, upload_limit: 2m) }

// One item covers the whole scene, which takes much longer to score than a bare floor.
fn huge() -> Capture {
  level(Layout { width: 4096, height: 2048, cup_radius: 2, floor_mm: 990 }, meters: 0.5)
}

// Each cell has bins of its own.
fn bins_of(index: Int, count: Int) -> List<Text> { List.filled_by(count, bin => "{index}-{bin}") }

// Whatever becomes of the bin's scene 7, nothing older is shown or accepted once it's answered.
fn expect_to_move_on(cell: Cell, bin: Str, capture: Capture) {
  status = cell.upload(bin, 7, capture)
  shown = cell.ranking(bin).scene
  if shown != 7 {
    panic("scene 7 got {status}, and its bin is at scene {shown}")
  }

  late = cell.upload(bin, 6, bare_floor(20, 20))
  if late != 409 { panic("scene 7 got {status}, and then scene 6 got {late}") }
}

pub fn replace_rankings_with_huge_scenes(memory: Setting, cells: Int) {
  capture = huge()
  server.with_memory(memory, "replaced", () => {
    tasks.each_index(cells, index => {
      cell = patient_cell(index)
      for bin in bins_of(index, 100) {
        cell.expect_upload(bin, 5, bare_floor(20, 20))
        cell.wait_until_ranked(bin, 5, 1m)
      }
    })

    tasks.each_index(cells, index => {
      for bin in bins_of(index, 100) { expect_to_move_on(patient_cell(index), bin, capture) }
    })
  })
}

// Eight cells send scenes of drawn sizes, to bins that are new, waiting, ranked or refused. Every
// bin has to move on, and each scene that's kept has to be ranked.
pub fn send_drawn_scenes(memory: Setting, bins: Int) {
  sizes = [(20, 20), (640, 480), (4096, 512), (4096, 2048)]
  captures = sizes.map(((width, height)) => bare_floor(width, height)) + [huge()]
  server.with_memory(memory, "drawn", () => tasks.each_index(8, index => {
    cell = patient_cell(index)
    var rng = random.new(index)
    for bin in bins_of(index, bins) {
      if rng.below(3) > 0 { _ = cell.upload(bin, 5, captures[rng.below(captures.size)]) }
      expect_to_move_on(cell, bin, captures[rng.below(captures.size)])
    }

    for bin in bins_of(index, bins) {
      if cell.ranking(bin).status != "refused" { cell.wait_until_ranked(bin, 7, 1m) }
    }
  }))
}

// One cell sends the largest scenes as fast as they're answered, beside another's ordinary ones.
pub fn crowd_another_cell(memory: Setting, length: Duration) {
  (east, west) = (patient_cell(0), patient_cell(1))
  (large, ordinary) = (huge(), bare_floor(640, 480))
  server.with_memory(memory, "crowded", () => {
    end = Clock.monotonic() + length
    tasks.each_index(1 + length.ms() / 200, task => {
      if task == 0 { return send_until(end, east, large) }

      _ = tasks.sleep(200ms * (task - 1))
      deadline = Clock.monotonic() + 5s
      west.expect_upload("west-{task}", 1, ordinary)
      west.wait_until_ranked("west-{task}", 1, 5s)
      if Clock.monotonic() > deadline { panic("an ordinary scene took over 5 seconds") }
    })
  })
}

fn send_until(end: MonotonicTime, cell: Cell, capture: Capture) {
  var number = 0
  while Clock.monotonic() < end {
    number += 1
    bin = "large-{number % 100}"
    match cell.upload(bin, number, capture) {
      202 => if cell.ranking(bin).scene != number { panic("scene {number} wasn't kept") }
      429 => cell.expect_bin(bin, number, "refused")
      status => panic("the cell with the backlog got {status}")
    }
  }
}

pub fn repeat_and_replace_a_huge_scene(memory: Setting) {
  (cell, capture) = (patient_cell(0), huge())
  server.with_memory(memory, "repeated", () => {
    for number in [1, 1, 2] { cell.expect_upload("A", number, capture) }
    cell.wait_until_ranked("A", 2, 1m)
  })
}

// One huge scene is in a cell's share, but not two. A takes long enough to score for both of B's
// scenes to arrive meanwhile.
pub fn replace_a_small_scene_with_too_large_a_one() {
  (cell, capture) = (patient_cell(0), huge())
  server.with_memory("256M", "outgrown", workers: "1", () => {
    cell.expect_upload("A", 1, capture)
    cell.expect_upload("B", 1, bare_floor(20, 20))
    cell.expect_upload("B", 2, capture, status: 429)

    cell.wait_until_ranked("A", 1, 1m)
    cell.expect_bin("B", 2, "refused")
    cell.expect_upload("B", 2, capture)
    cell.wait_until_ranked("B", 2, 1m)
  })
}
