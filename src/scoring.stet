// How good one point is for a suction cup. It's all in integers, so ties are exact.
import ./scenes { Layout, Micrometers, Scene }

// Thousandths. A score and each of its three parts use this scale.
pub type Score = Int where 0 <= it <= 1000

const worst_unevenness = 10_000  // In micrometers. A cup can't seal over this much.
const best_height = 20_000       // In micrometers. Standing any higher earns no more.
const best_clearance = 8         // In cup radii. Being any farther from the walls earns no more.

const neighbor_distances = [2, 4, 8]  // In cup radii.
const directions = [(-1, -1), (-1, 0), (-1, 1), (0, -1), (0, 1), (1, -1), (1, 0), (1, 1)]

pub spec fn can_hold_cup(scene: Scene, row: Int, column: Int) -> Bool {
  scene.layout.is_clear_of(scene.layout.margin + scene.layout.cup_radius, row, column)
    and scene.has_depth(row, column)
}

// Returns none if the point has no depth, or a cup there would reach into the margin.
pub fn score_at(scene: Scene, row: Int, column: Int) -> Score? {
  claim (result is not none) == can_hold_cup(scene, row, column)

  if scene.layout.clearance(row, column) < scene.layout.cup_radius { return none }
  depth = try scene.depth_at(row, column)
  combine(
    flatness: flatness(scene, row, column, depth),
    clearance: wall_clearance(scene.layout, row, column),
    height: height_above_neighbors(scene, row, column, depth),
  )
}

// Flatness scales the rest, since height and room are no use to a cup that can't seal.
fn combine(flatness: Score, clearance: Score, height: Score) -> Score {
  flatness * (3000 + 2 * clearance + 5 * height) / 10_000
}

// Goes by the worst pixel in the square under the cup, since one gap breaks the seal.
fn flatness(scene: Scene, row: Int, column: Int, depth: Micrometers) -> Score {
  radius = scene.layout.cup_radius
  var unevenness = 0
  for cup_row in row - radius..=row + radius {
    for cup_column in column - radius..=column + radius {
      other = scene.depth_at(cup_row, cup_column) else return 0
      unevenness = max(unevenness, (other - depth).abs())
    }
  }

  1000 - share(unevenness, worst_unevenness)
}

// Measured from the cup's rim.
fn wall_clearance(layout: Layout, row: Int, column: Int) -> Score {
  share(layout.clearance(row, column) - layout.cup_radius, best_clearance * layout.cup_radius)
}

// Compares the point with the mean of its neighbors, apart from walls and missing depths.
fn height_above_neighbors(scene: Scene, row: Int, column: Int, depth: Micrometers) -> Score {
  var total = 0, count = 0
  for distance in neighbor_distances {
    reach = distance * scene.layout.cup_radius
    for (down, right) in directions {
      (other_row, other_column) = (row + down * reach, column + right * reach)
      if scene.layout.clearance(other_row, other_column) < 0 { continue }
      other = scene.depth_at(other_row, other_column) else continue
      total += other - depth  // What's lower in the bin is farther from the camera.
      count += 1
    }
  }

  if count == 0 { 0 } else { share(total / count, best_height) }
}

// How far `amount` goes from zero toward `whole`.
fn share(amount: Int, whole: Int) -> Score {
  require whole > 0

  amount.clamp(0, whole) * 1000 / whole
}
