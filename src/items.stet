// What a bin holds: its items, with one pick for each, and a count of all its other pixels.
import server/store
import ./pixels { Pixel }
import ./scenes { FloorMillimeters, Layout, Micrometers, Scene }
import ./scoring { Score }
import ./surfaces { Surface }

const max_items = 64
const flatness_allowance = 200  // A pick may be this much less flat than its item's flattest point.

// The row, column and depth are its pick's. The score is its best point's, which may be another.
pub data Item { row: Int, column: Int, depth_um: Micrometers, score: Score, area: Int }

// The pixels that are clear of the margin, and aren't on a listed item.
pub data Rest { floor: Int, missing: Int, other: Int }

pub type Contents { pub readonly items: List<Item>, pub readonly rest: Rest }

pub Contents is store.Row

pub fn find(scene: Scene, floor_mm: FloorMillimeters) -> Contents {
  var items = List<Item>()
  surfaces.trace_all(scene, floor_mm, surface => {
    if item_on(scene, surface) is some(item) { keep_if_best(edit items, item) }
  })

  Contents { items, rest: count_rest(scene, floor_mm, items.sum(item => item.area)) }
}

// Returns none if the surface has no usable point. There may not be memory to list those, so this
// goes over them twice.
fn item_on(scene: Scene, surface: Surface) -> Item? {
  var score: Score = 0, flattest: Score = 0
  surface.pixels.each(pixel => {
    point = usable_point(scene, surface, pixel) else return
    score = max(score, point.score)
    flattest = max(flattest, point.flatness)
  })

  if score == 0 { return none }

  // The pixels come in order by row and column, so the first of those that tie is kept.
  var item: Item? = none, nearest = Int.max_value()
  surface.pixels.each(pixel => {
    distance = squared_distance(pixel, surface.center)
    if distance >= nearest { return }
    point = usable_point(scene, surface, pixel) else return
    if point.flatness < flattest - flatness_allowance { return }

    Pixel { row, column } = pixel
    item = Item { row, column, depth_um: point.depth, score, area: surface.area }
    nearest = distance
  })

  item
}

data UsablePoint { depth: Micrometers, score: Score, flatness: Score }

fn usable_point(scene: Scene, surface: Surface, pixel: Pixel) -> UsablePoint? {
  Pixel { row, column } = pixel
  radius = scene.layout.cup_radius
  if row % radius != 0 or column % radius != 0 { return none }
  if not holds_cup(surface, pixel, radius) { return none }

  score = try scoring.score_at(scene, row, column)
  if score == 0 { return none }
  depth = try scene.depth_at(row, column)
  UsablePoint { depth, score, flatness: scoring.flatness(scene, row, column, depth) }
}

// A score above 0 doesn't show this. It allows up to 10 mm, which may be floor or another surface.
fn holds_cup(surface: Surface, center: Pixel, radius: Int) -> Bool {
  for row in center.row - radius..=center.row + radius {
    for column in center.column - radius..=center.column + radius {
      if not surface.pixels.has(Pixel { row, column }) { return false }
    }
  }

  true
}

fn squared_distance(from: Pixel, to: Pixel) -> Int {
  (down, right) = (to.row - from.row, to.column - from.column)
  down * down + right * right
}

fn Item.outranks(self, other: Item) -> Bool {
  (-@score, @row, @column) < (-other.score, other.row, other.column)
}

// A scene may have 200,000 items, and there may not be memory for them all.
fn keep_if_best(edit best: List<Item>, found: Item) {
  best.insert(best.partition_point(item => item.outranks(found)), found)
  best.truncate(max_items)
}

fn count_rest(scene: Scene, floor_mm: FloorMillimeters, listed_area: Int) -> Rest {
  Layout { width, height, margin, .. } = scene.layout
  var floor = 0, missing = 0, on_surfaces = 0
  for row in margin..height - margin {
    for column in margin..width - margin {
      match scene.depth_at(row, column) {
        none => missing += 1
        some(depth) if surfaces.is_floor(depth, floor_mm) => floor += 1
        some(_) => on_surfaces += 1
      }
    }
  }

  Rest { floor, missing, other: on_surfaces - listed_area }
}
