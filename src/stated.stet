// Filling, scores and surfaces as README.md states them, for the claims about them. None of this is
// built, and it shares no constant or helper with the code, apart from reading a depth.
import ./pixels { Pixel }
import ./scenes { Layout, Scene }

// The camera's depth for a pixel, if it's clear of the margin.
spec fn side_depth(scene: Scene, row: Int, column: Int) -> Int? {
  if not scene.layout.is_clear_of(scene.layout.margin, row, column) { return none }
  scene.measured_depth(row, column)
}

// What a missing pixel gets in a scene that has `fill_holes`.
pub spec fn filled_depth(scene: Scene, row: Int, column: Int) -> Int? {
  sides = [
    try side_depth(scene, row - 1, column),
    try side_depth(scene, row + 1, column),
    try side_depth(scene, row, column - 1),
    try side_depth(scene, row, column + 1),
  ]

  is_level = every one in sides {
    every other in sides { one - other < 5000 }
  }

  if is_level { sides.sum(depth => depth) / 4 } else { none }
}

// What flatness would be if this were the worst pixel under the cup.
pub spec fn flatness_beside(scene: Scene, row: Int, column: Int, depth: Int) -> Int {
  if not scene.layout.is_clear_of(0, row, column) { return 0 }
  other = scene.depth_at(row, column) else return 0
  max(1000 - (other - depth).abs() / 10, 0)
}

pub spec fn clearance(layout: Layout, row: Int, column: Int) -> Int {
  to_edge = min(min(row, column), min(layout.height - 1 - row, layout.width - 1 - column))
  gap = to_edge - layout.cup_radius - layout.margin
  (1000 * gap / (8 * layout.cup_radius)).clamp(0, 1000)
}

// How far below `depth` a point's neighbor lies, and 1 to count it. Both are 0 if it doesn't count.
// Neighbors are numbered from 0 to 23, ring by ring, and in each as a 3 × 3 grid without its
// middle.
pub spec fn neighbor(scene: Scene, row: Int, column: Int, depth: Int, number: Int) -> (Int, Int) {
  radii = if number < 8 { 2 } else if number < 16 { 4 } else { 8 }
  square = if number % 8 < 4 { number % 8 } else { number % 8 + 1 }
  other_row = row + (square / 3 - 1) * radii * scene.layout.cup_radius
  other_column = column + (square % 3 - 1) * radii * scene.layout.cup_radius
  if not scene.layout.is_clear_of(scene.layout.margin, other_row, other_column) { return (0, 0) }
  other = scene.depth_at(other_row, other_column) else return (0, 0)
  (other - depth, 1)
}

// Whether a neighbor is 20 mm deeper than the point, and than each of the others.
spec fn is_far_deepest(scene: Scene, row: Int, column: Int, depth: Int, number: Int) -> Bool {
  drop = neighbor(scene, row, column, depth, number).0
  drop >= 20_000 and every other in 0..24 {
    (other_drop, counts) = neighbor(scene, row, column, depth, other)
    other == number or counts == 0 or drop - other_drop >= 20_000
  }
}

pub spec fn neighbor_count(scene: Scene, row: Int, column: Int, depth: Int) -> Int {
  range_list(0, 24).sum(number => neighbor(scene, row, column, depth, number).1)
}

spec fn mean_height(total: Int, count: Int) -> Int {
  if count == 0 { 0 } else { (total / count / 20).clamp(0, 1000) }
}

pub spec fn is_height(scene: Scene, row: Int, column: Int, depth: Int, height: Int) -> Bool {
  total = range_list(0, 24).sum(number => neighbor(scene, row, column, depth, number).0)
  count = neighbor_count(scene, row, column, depth)
  has_stray = count > 1
    and any number in 0..24 { is_far_deepest(scene, row, column, depth, number) }
  if not has_stray { return height == mean_height(total, count) }
  every number in 0..24 {
    if is_far_deepest(scene, row, column, depth, number) {
      height == mean_height(total - neighbor(scene, row, column, depth, number).0, count - 1)
    }
  }
}

// Whether the pixel is clear of the margin, and has a depth that isn't floor.
pub spec fn is_on_surface(scene: Scene, floor_mm: Int, pixel: Pixel) -> Bool {
  scene.layout.is_clear_of(scene.layout.margin, pixel.row, pixel.column)
    and scene.depth_at(pixel.row, pixel.column) is some(depth)
    and depth / 1000 < floor_mm
}

// Whether two such pixels share a side, and differ by less than 5 mm.
pub spec fn is_step(scene: Scene, floor_mm: Int, from: Pixel, to: Pixel) -> Bool {
  is_on_surface(scene, floor_mm, from)
    and is_on_surface(scene, floor_mm, to)
    and (from.row - to.row).abs() + (from.column - to.column).abs() == 1
    and scene.depth_at(from.row, from.column) is some(here)
    and scene.depth_at(to.row, to.column) is some(there)
    and -5000 < here - there < 5000
}

pub spec fn has_chain(scene: Scene, floor_mm: Int, from: Pixel, to: Pixel, steps: Int) -> Bool {
  if steps <= 0 { return from == to and is_on_surface(scene, floor_mm, to) }
  any last: Pixel {
    is_step(scene, floor_mm, last, to) and has_chain(scene, floor_mm, from, last, steps - 1)
  }
}

pub spec data Steps { count: Int }

pub spec fn on_same_surface(scene: Scene, floor_mm: Int, from: Pixel, to: Pixel) -> Bool {
  opaque

  any steps: Steps { has_chain(scene, floor_mm, from, to, steps.count) }
}
