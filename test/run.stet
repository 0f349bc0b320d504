// Runs the built server on the largest scenes, with real sockets, threads and files.
import ./support/cells { Capture, Cell, Contents, Item, Layout, Point, Rest, capture_of }
import ./support/server

const width = 4096
const height = 2048

// A floor at 1 m, with an item that only just fits the cup, centered at row 1024 and `item_column`.
fn with_item(item_column: Int, radius: Int) -> Capture {
  capture_of(Layout { width, height, margin: 16, cup_radius: radius }, (row, column) => {
    is_on_item = (row - 1024).abs() <= radius and (column - item_column).abs() <= radius
    if is_on_item { 0.9 } else { 1.0 }
  })
}

fn expect_item_first(cell: Cell, number: Int, item_column: Int) {
  cell.wait_until_ranked("big", number, 1m)
  candidates = cell.ranking("big").candidates
  if candidates.size != 256 { panic("the ranking isn't full") }
  best = Point { row: 1024, column: item_column, score: 1000 }
  if candidates[0] != best { panic("the item isn't first") }
}

// Uploads the largest scene with a floor and the smallest cup, and waits for its items.
fn contents_of(
  cell: Cell,
  bin: Str,
  meters: fn(Int, Int) -> F64,
  fill_holes: Bool = false,
) -> Contents {
  layout = Layout { width, height, cup_radius: 2, floor_mm: 990, fill_holes }
  cell.expect_upload(bin, 1, capture_of(layout, meters))
  cell.wait_until_ranked(bin, 1, 1m)
  contents = cell.contents(bin)
  if contents.status != "ranked" { panic("the items didn't come with the ranking") }
  contents
}

fn expect_items_of_hard_scenes(cell: Cell) {
  // One surface winds down and up between 512 slits, which are open at alternate ends.
  winding = contents_of(cell, "winding", (row, column) => {
    gap = if column % 16 == 7 { height - 1 } else { 0 }
    if column % 8 == 7 and row != gap { 1.0 } else { 0.5 }
  })

  slits = 512 * (height - 1)
  if winding.items != [Item { row: 1022, column: 2044, area: width * height - slits }]
      or winding.rest != Rest { floor: slits, missing: 0, other: 0 } {
    panic("the winding surface gave {winding}")
  }

  // Every pixel is a surface of its own.
  specks =
    contents_of(cell, "specks", (row, column) => if (row + column) % 2 == 0 { 0.5 } else { 0.75 })
  if specks.items != [] or specks.rest != Rest { floor: 0, missing: 0, other: width * height } {
    panic("the specks gave {specks}")
  }

  // There are 341 × 682 items that just fit the cup, and slivers along two sides.
  boxes = contents_of(cell, "boxes", (row, column) => if row % 6 < 5 and column % 6 < 5 {
    0.5
  } else {
    1.0
  })

  raised = (341 * 5 + 2) * (682 * 5 + 4)
  rest = Rest { floor: width * height - raised, missing: 0, other: raised - 64 * 25 }
  if boxes.items != List.filled_by(64, i => Item { row: 20, column: 20 + 6 * i, area: 25 })
      or boxes.rest != rest {
    panic("the boxes gave {boxes}")
  }
}

// Every other pixel is missing. Those along the edges stay so, which cuts two corners off.
fn expect_most_holes_filled(cell: Cell) {
  filled = contents_of(
    cell,
    "holes",
    (row, column) => if (row + column) % 2 == 0 { 0.5 } else { 0.0 },
    fill_holes: true,
  )
  missing = width + height - 2
  if filled.items != [Item { row: 1022, column: 2046, area: width * height - missing - 2 }]
      or filled.rest != Rest { floor: 0, missing, other: 2 } {
    panic("the scene with holes gave {filled}")
  }
}

fn main() {
  cell = Cell(0)
  var running = server.start()

  // The smallest cup is the most work, so the second scene arrives while the first is scored.
  (first, second) = (with_item(1024, 2), with_item(2048, 2))
  cell.expect_upload("big", 1, first)
  cell.expect_upload("big", 2, second)
  expect_item_first(cell, 2, 2048)

  // Those had exactly 16 MiB. One more byte is too many, and doesn't use up the number.
  cell.expect_upload("big", 3, Capture { ..first, depths: first.depths + [0] }, status: 413)
  expect_item_first(cell, 2, 2048)

  // A scene is on the disk once it's accepted.
  cell.expect_upload("big", 3, with_item(3072, 64))
  server.kill(running)
  running = server.start()
  expect_item_first(cell, 3, 3072)

  // A shutdown doesn't lose the job that it interrupts.
  cell.expect_upload("big", 4, first)
  server.stop(running)
  running = server.start()
  expect_item_first(cell, 4, 1024)

  expect_items_of_hard_scenes(cell)
  expect_most_holes_filled(cell)
  server.stop(running)
}
