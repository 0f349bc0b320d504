// How good one point is for a suction cup. It's all in integers, so ties are exact.
import ./scenes { Layout, Micrometers, Scene }
import ./stated

// Thousandths. A score and each of its three parts use this scale.
pub type Score = Int where 0 <= it <= 1000

const worst_unevenness = 10_000  // In micrometers. A cup can't seal over this much.
const best_height = 20_000       // In micrometers. Standing any higher earns no more.
const stray_gap = 20_000         // In micrometers. A lone pixel this much deeper is a reflection.
const best_clearance = 8         // In cup radii. Being any farther from the walls earns no more.

const directions = [(-1, -1), (-1, 0), (-1, 1), (0, -1), (0, 1), (1, -1), (1, 0), (1, 1)]

// The rows and columns from a point to each of its neighbors, in cup radii.
const neighbors = [2, 4, 8].flat_map(radii => directions.map(((r, c)) => (r * radii, c * radii)))

pub spec fn can_hold_cup(scene: Scene, row: Int, column: Int) -> Bool {
  scene.layout.is_clear_of(scene.layout.margin + scene.layout.cup_radius, row, column)
    and scene.is_measured(row, column)
}

// Returns none if the camera gave no depth for the point, or a cup there would reach into the
// margin. So a cup may cover filled pixels, but is never centered on one.
pub fn score_at(scene: Scene, row: Int, column: Int) -> Score? {
  require -scenes.max_side <= row <= scenes.max_side, -scenes.max_side <= column <= scenes.max_side
  claim (result is not none) == can_hold_cup(scene, row, column)
  claim if result is some(score) and scene.depth_at(row, column) is some(depth) {
    flat = flatness(scene, row, column, depth)
    clear = stated.clearance(scene.layout, row, column)
    high = height_above_neighbors(scene, row, column, depth)
    score == flat * (3000 + 2 * clear + 5 * high) / 10_000
  }

  // A cup is never sent to a hole or a step with a score that says that it might seal.
  claim if result is some(score) and score > 0 and scene.depth_at(row, column) is some(depth) {
    radius = scene.layout.cup_radius
    every r in row - radius..=row + radius {
      every c in column - radius..=column + radius {
        scene.depth_at(r, c) is some(other) and (other - depth).abs() < 10_000
      }
    }
  }

  // It may only cover a pixel that the camera dropped if the cell asked for that, and it's filled.
  claim if result is some(score) and score > 0 {
    radius = scene.layout.cup_radius
    every r in row - radius..=row + radius {
      every c in column - radius..=column + radius {
        scene.is_measured(r, c)
          or scene.layout.fill_holes and stated.filled_depth(scene, r, c) is not none
      }
    }
  }

  if scene.layout.clearance(row, column) < scene.layout.cup_radius { return none }
  depth = try scene.measured_depth(row, column)
  flat = flatness(scene, row, column, depth)
  if flat == 0 { return 0 }  // This saves reading the neighbors.
  combine(
    flatness: flat,
    clearance: wall_clearance(scene.layout, row, column),
    height: height_above_neighbors(scene, row, column, depth),
  )
}

// Flatness scales the rest, since height and room are no use to a cup that can't seal.
fn combine(flatness: Score, clearance: Score, height: Score) -> Score {
  flatness * (3000 + 2 * clearance + 5 * height) / 10_000
}

// Goes by the worst pixel in the square under the cup, since one gap breaks the seal.
pub fn flatness(scene: Scene, row: Int, column: Int, depth: Micrometers) -> Score {
  require scene.layout.cup_radius <= row < scene.layout.height - scene.layout.cup_radius,
    scene.layout.cup_radius <= column < scene.layout.width - scene.layout.cup_radius

  // It's the least that any pixel under the cup allows.
  claim every r in row - scene.layout.cup_radius..=row + scene.layout.cup_radius {
    every c in column - scene.layout.cup_radius..=column + scene.layout.cup_radius {
      result <= stated.flatness_beside(scene, r, c, depth)
    }
  }

  claim result == 1000 or any r in row - scene.layout.cup_radius..=row + scene.layout.cup_radius {
    any c in column - scene.layout.cup_radius..=column + scene.layout.cup_radius {
      result == stated.flatness_beside(scene, r, c, depth)
    }
  }

  radius = scene.layout.cup_radius
  var unevenness = 0
  for cup_row in row - radius..=row + radius {
    for cup_column in column - radius..=column + radius {
      invariant every r in row - radius..cup_row {
        every c in column - radius..=column + radius { is_within(scene, r, c, depth, unevenness) }
      }

      invariant every c in column - radius..cup_column {
        is_within(scene, cup_row, c, depth, unevenness)
      }

      other = scene.depth_at(cup_row, cup_column) else return 0
      unevenness = max(unevenness, (other - depth).abs())
    }
  }

  1000 - share(unevenness, worst_unevenness)
}

// Whether the pixel has a depth that's at most `limit` from `depth`.
spec fn is_within(scene: Scene, row: Int, column: Int, depth: Int, limit: Int) -> Bool {
  scene.layout.is_clear_of(0, row, column)
    and scene.depth_at(row, column) is some(other)
    and (other - depth).abs() <= limit
}

// Measured from the cup's rim.
fn wall_clearance(layout: Layout, row: Int, column: Int) -> Score {
  require 0 <= row < layout.height, 0 <= column < layout.width
  claim result == stated.clearance(layout, row, column)

  share(layout.clearance(row, column) - layout.cup_radius, best_clearance * layout.cup_radius)
}

// Compares the point with the mean of its neighbors, apart from walls, missing depths and a stray.
fn height_above_neighbors(scene: Scene, row: Int, column: Int, depth: Micrometers) -> Score {
  require 0 <= row < scene.layout.height, 0 <= column < scene.layout.width
  claim stated.is_height(scene, row, column, depth, result)

  // However deep one pixel reads, it can't make level floor look like the top of something.
  claim every odd in 0..24 {
    is_floor = every number in 0..24 {
      number == odd or stated.neighbor(scene, row, column, depth, number).0 <= 0
    }

    count = stated.neighbor_count(scene, row, column, depth)
    if is_floor and count > 1 { result * count < 1000 }
  }

  radius = scene.layout.cup_radius
  is_near_wall = scene.layout.clearance(row, column) < 8 * radius  // Most points aren't.
  var total = 0, count = 0

  // These start at the point itself, which a stray has to beat too.
  var deepest = 0, next_deepest = 0
  spec var deepest_at = -1
  spec var next_at = -1
  for at, (down, right) in neighbors {
    invariant total == range_list(0, at).sum(n => stated.neighbor(scene, row, column, depth, n).0)
    invariant count == range_list(0, at).sum(n => stated.neighbor(scene, row, column, depth, n).1)
    invariant 0 <= next_deepest <= deepest and deepest_at < at and next_at < at
    invariant if next_deepest == 0 { total <= deepest }
    invariant deepest
      == if deepest_at < 0 { 0 } else { stated.neighbor(scene, row, column, depth, deepest_at).0 }
    invariant if next_deepest > 0 {
      next_at >= 0
        and next_at != deepest_at
        and next_deepest == stated.neighbor(scene, row, column, depth, next_at).0
    }

    invariant every n in 0..at {
      n == deepest_at or stated.neighbor(scene, row, column, depth, n).0 <= next_deepest
    }

    (other_row, other_column) = (row + down * radius, column + right * radius)
    if is_near_wall and scene.layout.clearance(other_row, other_column) < 0 { continue }
    other = scene.depth_at(other_row, other_column) else continue
    drop = other - depth  // What's lower in the bin is farther from the camera.
    total += drop
    count += 1
    if drop > deepest {
      (deepest, next_deepest) = (drop, deepest)
      spec next_at = deepest_at
      spec deepest_at = at
    } else if drop > next_deepest {
      next_deepest = drop
      spec next_at = at
    }
  }

  prove if next_deepest > 0 {
    stated.neighbor(scene, row, column, depth, deepest_at).0 > 0
      and stated.neighbor(scene, row, column, depth, next_at).0 > 0
  }

  prove if count > 1 and total < 20_000 { share(total / count, best_height) * count < 1000 }
  if count > 1 and deepest - next_deepest >= stray_gap {
    total -= deepest
    count -= 1
  }

  if count == 0 { 0 } else { share(total / count, best_height) }
}

// How far `amount` goes from zero toward `whole`.
fn share(amount: Int, whole: Int) -> Score {
  require whole > 0

  amount.clamp(0, whole) * 1000 / whole
}
