// The parts of a score as README.md states them, for the claims in scoring.stet. None of this is
// built, and it shares no constant or helper with that code, apart from reading a depth.
import ./scenes { Layout, Scene }

// What flatness would be if this were the worst pixel under the cup.
pub spec fn flatness_beside(scene: Scene, row: Int, column: Int, depth: Int) -> Int {
  if not scene.layout.is_clear_of(0, row, column) { return 0 }
  other = scene.depth_at(row, column) else return 0
  max(1000 - (other - depth).abs() / 10, 0)
}

pub spec fn clearance(layout: Layout, row: Int, column: Int) -> Int {
  to_edge = min(min(row, column), min(layout.height - 1 - row, layout.width - 1 - column))
  gap = to_edge - layout.cup_radius - layout.margin
  (1000 * gap / (8 * layout.cup_radius)).clamp(0, 1000)
}

// How far below `depth` a neighbor lies, and 1 to count it. Both are 0 if it doesn't count.
pub spec fn neighbor(scene: Scene, row: Int, column: Int, depth: Int) -> (Int, Int) {
  if not scene.layout.is_clear_of(scene.layout.margin, row, column) { return (0, 0) }
  other = scene.depth_at(row, column) else return (0, 0)
  (other - depth, 1)
}

// Adds up `f` over the eight pixels that are `reach` steps from this one.
spec fn ring_sum(row: Int, column: Int, reach: Int, f: fn(Int, Int) -> Int) -> Int {
  (up, down, left, right) = (row - reach, row + reach, column - reach, column + reach)
  above = f(up, left) + f(up, column) + f(up, right)
  below = f(down, left) + f(down, column) + f(down, right)
  above + f(row, left) + f(row, right) + below
}

pub spec fn ring_drop(scene: Scene, row: Int, column: Int, depth: Int, radii: Int) -> Int {
  ring_sum(row, column, radii * scene.layout.cup_radius, (r, c) => neighbor(scene, r, c, depth).0)
}

pub spec fn ring_count(scene: Scene, row: Int, column: Int, depth: Int, radii: Int) -> Int {
  ring_sum(row, column, radii * scene.layout.cup_radius, (r, c) => neighbor(scene, r, c, depth).1)
}

pub spec fn height(scene: Scene, row: Int, column: Int, depth: Int) -> Int {
  total = [2, 4, 8].sum(radii => ring_drop(scene, row, column, depth, radii))
  count = [2, 4, 8].sum(radii => ring_count(scene, row, column, depth, radii))
  if count == 0 { 0 } else { (total / count / 20).clamp(0, 1000) }
}
