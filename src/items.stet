// What a bin holds: its items, with one pick for each, and a count of all its other pixels.
import server/store
import ./chains
import ./pixels { Pixel, PixelSet }
import ./scenes { CupRadius, FloorMillimeters, Layout, Micrometers, Scene, max_side }
import ./scoring { Score }
import ./stated { is_on_surface, on_same_surface }
import ./surfaces { Surface }

const max_items = 64
const flatness_allowance = 200  // A pick may be this much less flat than its item's flattest point.

// The row, column and depth are its pick's. The score is its best point's, which may be another.
pub data Item { row: Int, column: Int, depth_um: Micrometers, score: Score, area: Int }

// The pixels that are clear of the margin, and aren't on a listed item.
pub data Rest { floor: Int, missing: Int, other: Int }

pub type Contents { pub readonly items: List<Item>, pub readonly rest: Rest }

pub Contents is store.Row

pub spec fn Item.pick(self) -> Pixel { Pixel { row: @row, column: @column } }

// Whether the pick is a tried point that scores above 0, and has the depth that's given for it.
pub spec fn Item.has_sound_pick(self, scene: Scene) -> Bool {
  @row % scene.layout.cup_radius == 0
    and @column % scene.layout.cup_radius == 0
    and scoring.can_hold_cup(scene, @row, @column)
    and scoring.score_at(scene, @row, @column) is some(score)
    and score > 0
    and scene.depth_at(@row, @column) == @depth_um
}

spec fn is_under_cup(center: Pixel, radius: Int, pixel: Pixel) -> Bool {
  center.row - radius <= pixel.row <= center.row + radius
    and center.column - radius <= pixel.column <= center.column + radius
}

// Whether no pixel under the cup is floor, missing, in the margin or on another surface.
pub spec fn is_cup_on_one_surface(scene: Scene, floor_mm: Int, pick: Pixel) -> Bool {
  opaque

  every pixel: Pixel {
    if is_under_cup(pick, scene.layout.cup_radius, pixel) {
      is_on_surface(scene, floor_mm, pixel) and on_same_surface(scene, floor_mm, pick, pixel)
    }
  }
}

// Whether these are at most 64, by score and then by row and by column, with no surface twice.
pub spec fn is_shortlist(scene: Scene, floor_mm: Int, items: [Item]) -> Bool {
  items.size <= 64 and every j in 0..items.size {
    every i in 0..j {
      (earlier, later) = (items[i], items[j])
      (-earlier.score, earlier.row, earlier.column) <= (-later.score, later.row, later.column)
        and not on_same_surface(scene, floor_mm, earlier.pick(), later.pick())
    }
  }
}

pub fn find(scene: Scene, floor_mm: FloorMillimeters) -> Contents {
  claim is_shortlist(scene, floor_mm, result.items)
  claim every item in result.items {
    item.has_sound_pick(scene) and is_cup_on_one_surface(scene, floor_mm, item.pick())
  }

  claim result.items.sum(item => item.area)
      + result.rest.floor
      + result.rest.missing
      + result.rest.other
    == max(scene.layout.width - 2 * scene.layout.margin, 0)
      * max(scene.layout.height - 2 * scene.layout.margin, 0)

  var items = List<Item>(), traced = PixelSet(scene.layout.width, Pixel { row: 0, column: 0 })
  for row in 0..scene.layout.height {
    invariant surfaces.is_traced_before(scene, floor_mm, row, 0, traced)
    invariant are_found(scene, floor_mm, traced, items)

    for column in 0..scene.layout.width {
      try_surface(scene, floor_mm, Pixel { row, column }, edit traced, edit items)
    }
  }

  prove items.size <= 64 and every item in items { 0 < item.area <= pixels.max_pixels }
  Contents { items, rest: count_rest(scene, floor_mm, items.sum(item => item.area)) }
}

spec fn are_found(scene: Scene, floor_mm: Int, traced: PixelSet, items: [Item]) -> Bool {
  is_shortlist(scene, floor_mm, items) and every item in items {
    item.has_sound_pick(scene)
      and is_cup_on_one_surface(scene, floor_mm, item.pick())
      and traced.contains(item.pick())
      and 0 < item.area <= pixels.max_pixels
  }
}

// If a surface begins at `first`, adds its item to the best so far.
fn try_surface(
  scene: Scene,
  floor_mm: FloorMillimeters,
  first: Pixel,
  edit traced: PixelSet,
  edit best: List<Item>,
) {
  require 0 <= first.row < scene.layout.height, 0 <= first.column < scene.layout.width
  proved require surfaces.is_traced_before(scene, floor_mm, first.row, first.column, traced)
  proved require are_found(scene, floor_mm, traced, best)
  claim surfaces.is_traced_before(scene, floor_mm, first.row, first.column + 1, traced)
  claim are_found(scene, floor_mm, traced, best)

  surface = surfaces.trace_from(scene, floor_mm, first, edit traced) else return
  item = item_on(scene, surface) else return

  prove every pixel: Pixel {
    if is_under_cup(item.pick(), scene.layout.cup_radius, pixel) {
      is_on_surface(scene, floor_mm, pixel) and on_same_surface(scene, floor_mm, item.pick(), pixel)
    }
  } by {
    chains.meet(scene, floor_mm, first, item.pick(), pixel)
  }

  prove is_cup_on_one_surface(scene, floor_mm, item.pick())

  prove every other in best {
    not on_same_surface(scene, floor_mm, item.pick(), other.pick())
      and not on_same_surface(scene, floor_mm, other.pick(), item.pick())
  } by {
    chains.parted(scene, floor_mm, old traced, item.pick(), other.pick())
  }

  keep_if_best(edit best, item)
}

spec fn Item.is_on(self, scene: Scene, surface: Surface) -> Bool {
  @has_sound_pick(scene)
    and @area == surface.pixels.size
    and surface.pixels.contains(@pick())
    and has_cup(surface, @pick(), scene.layout.cup_radius)
}

spec fn has_cup(surface: Surface, center: Pixel, radius: Int) -> Bool {
  every pixel: Pixel {
    if is_under_cup(center, radius, pixel) { surface.pixels.contains(pixel) }
  }
}

// Returns none if the surface has no usable point. There may not be memory to list those, so this
// goes over them twice.
fn item_on(scene: Scene, surface: Surface) -> Item? {
  require pixels.is_in_grid(max_side, surface.center)
  claim if result is some(item) { item.is_on(scene, surface) }

  var score: Score = 0, flattest: Score = 0
  surface.pixels.each(pixel => {
    point = usable_point(scene, surface, pixel) else return
    score = max(score, point.score)
    flattest = max(flattest, point.flatness)
  })

  if score == 0 { return none }

  // The pixels come in order by row and column, so the first of those that tie is kept.
  var item: Item? = none, nearest = Int.max_value()
  surface.pixels.each(pixel => {
    invariant if item is some(kept) { kept.is_on(scene, surface) }

    distance = squared_distance(pixel, surface.center)
    if distance >= nearest { return }
    point = usable_point(scene, surface, pixel) else return
    if point.flatness < flattest - flatness_allowance { return }

    Pixel { row, column } = pixel
    item = Item { row, column, depth_um: point.depth, score, area: surface.pixels.size }
    nearest = distance
  })

  item
}

data UsablePoint { depth: Micrometers, score: Score, flatness: Score }

fn usable_point(scene: Scene, surface: Surface, pixel: Pixel) -> UsablePoint? {
  require pixels.is_in_grid(max_side, pixel)

  Pixel { row, column } = pixel
  radius = scene.layout.cup_radius
  if row % radius != 0 or column % radius != 0 { return none }
  if not holds_cup(surface, pixel, radius) { return none }

  score = try scoring.score_at(scene, row, column)
  if score == 0 { return none }
  depth = try scene.depth_at(row, column)
  UsablePoint { depth, score, flatness: scoring.flatness(scene, row, column, depth) }
}

// A score above 0 doesn't show this. It allows up to 10 mm, which may be floor or another surface.
fn holds_cup(surface: Surface, center: Pixel, radius: CupRadius) -> Bool {
  require pixels.is_in_grid(max_side, center)
  claim if result { has_cup(surface, center, radius) }

  for row in center.row - radius..=center.row + radius {
    for column in center.column - radius..=center.column + radius {
      invariant every pixel: Pixel {
        if is_under_cup(center, radius, pixel) and (pixel.row, pixel.column) < (row, column) {
          surface.pixels.contains(pixel)
        }
      }

      if not surface.pixels.has(Pixel { row, column }) { return false }
    }
  }

  true
}

fn squared_distance(from: Pixel, to: Pixel) -> Int {
  require pixels.is_in_grid(max_side, from), pixels.is_in_grid(max_side, to)

  (down, right) = (to.row - from.row, to.column - from.column)
  down * down + right * right
}

fn Item.outranks(self, other: Item) -> Bool {
  (-@score, @row, @column) < (-other.score, other.row, other.column)
}

// A scene may have 200,000 items, and there may not be memory for them all.
fn keep_if_best(edit best: List<Item>, found: Item) {
  best.insert(best.partition_point(item => item.outranks(found)), found)
  best.truncate(max_items)
}

fn count_rest(scene: Scene, floor_mm: FloorMillimeters, listed_area: Int) -> Rest {
  require 0 <= listed_area <= max_items * pixels.max_pixels
  claim listed_area + result.floor + result.missing + result.other
    == max(scene.layout.width - 2 * scene.layout.margin, 0)
      * max(scene.layout.height - 2 * scene.layout.margin, 0)

  Layout { width, height, margin, .. } = scene.layout
  var floor = 0, missing = 0, on_surfaces = 0
  for row in margin..height - margin {
    for column in margin..width - margin {
      invariant floor + missing + on_surfaces
        == (row - margin) * max(width - 2 * margin, 0) + column - margin

      match scene.depth_at(row, column) {
        none => missing += 1
        some(depth) if surfaces.is_floor(depth, floor_mm) => floor += 1
        some(_) => on_surfaces += 1
      }
    }
  }

  Rest { floor, missing, other: on_surfaces - listed_area }
}
