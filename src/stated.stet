// Filling, scores and surfaces as README.md states them, for the claims about them. None of this is
// built, and it shares no constant or helper with the code, apart from reading a depth.
import ./pixels { Pixel }
import ./scenes { Layout, Scene }

// The camera's depth for a pixel, if it's clear of the margin.
spec fn side_depth(scene: Scene, row: Int, column: Int) -> Int? {
  if not scene.layout.is_clear_of(scene.layout.margin, row, column) { return none }
  scene.measured_depth(row, column)
}

// What a missing pixel gets in a scene that has `fill_holes`.
pub spec fn filled_depth(scene: Scene, row: Int, column: Int) -> Int? {
  sides = [
    try side_depth(scene, row - 1, column),
    try side_depth(scene, row + 1, column),
    try side_depth(scene, row, column - 1),
    try side_depth(scene, row, column + 1),
  ]

  is_level = every one in sides {
    every other in sides { one - other < 5000 }
  }

  if is_level { sides.sum(depth => depth) / 4 } else { none }
}

// What flatness would be if this were the worst pixel under the cup.
pub spec fn flatness_beside(scene: Scene, row: Int, column: Int, depth: Int) -> Int {
  if not scene.layout.is_clear_of(0, row, column) { return 0 }
  other = scene.depth_at(row, column) else return 0
  max(1000 - (other - depth).abs() / 10, 0)
}

pub spec fn clearance(layout: Layout, row: Int, column: Int) -> Int {
  to_edge = min(min(row, column), min(layout.height - 1 - row, layout.width - 1 - column))
  gap = to_edge - layout.cup_radius - layout.margin
  (1000 * gap / (8 * layout.cup_radius)).clamp(0, 1000)
}

// How far below `depth` a neighbor lies, and 1 to count it. Both are 0 if it doesn't count.
pub spec fn neighbor(scene: Scene, row: Int, column: Int, depth: Int) -> (Int, Int) {
  if not scene.layout.is_clear_of(scene.layout.margin, row, column) { return (0, 0) }
  other = scene.depth_at(row, column) else return (0, 0)
  (other - depth, 1)
}

// Adds up `f` over the eight pixels that are `reach` steps from this one.
spec fn ring_sum(row: Int, column: Int, reach: Int, f: fn(Int, Int) -> Int) -> Int {
  (up, down, left, right) = (row - reach, row + reach, column - reach, column + reach)
  above = f(up, left) + f(up, column) + f(up, right)
  below = f(down, left) + f(down, column) + f(down, right)
  above + f(row, left) + f(row, right) + below
}

pub spec fn ring_drop(scene: Scene, row: Int, column: Int, depth: Int, radii: Int) -> Int {
  ring_sum(row, column, radii * scene.layout.cup_radius, (r, c) => neighbor(scene, r, c, depth).0)
}

pub spec fn ring_count(scene: Scene, row: Int, column: Int, depth: Int, radii: Int) -> Int {
  ring_sum(row, column, radii * scene.layout.cup_radius, (r, c) => neighbor(scene, r, c, depth).1)
}

pub spec fn height(scene: Scene, row: Int, column: Int, depth: Int) -> Int {
  total = [2, 4, 8].sum(radii => ring_drop(scene, row, column, depth, radii))
  count = [2, 4, 8].sum(radii => ring_count(scene, row, column, depth, radii))
  if count == 0 { 0 } else { (total / count / 20).clamp(0, 1000) }
}

// Whether the pixel is clear of the margin, and has a depth that isn't floor.
pub spec fn is_on_surface(scene: Scene, floor_mm: Int, pixel: Pixel) -> Bool {
  scene.layout.is_clear_of(scene.layout.margin, pixel.row, pixel.column)
    and scene.depth_at(pixel.row, pixel.column) is some(depth)
    and depth / 1000 < floor_mm
}

// Whether two such pixels share a side, and differ by less than 5 mm.
pub spec fn is_step(scene: Scene, floor_mm: Int, from: Pixel, to: Pixel) -> Bool {
  is_on_surface(scene, floor_mm, from)
    and is_on_surface(scene, floor_mm, to)
    and (from.row - to.row).abs() + (from.column - to.column).abs() == 1
    and scene.depth_at(from.row, from.column) is some(here)
    and scene.depth_at(to.row, to.column) is some(there)
    and -5000 < here - there < 5000
}

pub spec fn has_chain(scene: Scene, floor_mm: Int, from: Pixel, to: Pixel, steps: Int) -> Bool {
  if steps <= 0 { return from == to and is_on_surface(scene, floor_mm, to) }
  any last: Pixel {
    is_step(scene, floor_mm, last, to) and has_chain(scene, floor_mm, from, last, steps - 1)
  }
}

pub spec data Steps { count: Int }

pub spec fn on_same_surface(scene: Scene, floor_mm: Int, from: Pixel, to: Pixel) -> Bool {
  opaque

  any steps: Steps { has_chain(scene, floor_mm, from, to, steps.count) }
}
