import random
import ./plain
import ./samples { maze, scene_of, tiny, with_dropped_pixels }

// This works each depth out from the layout of an IEEE 754 half: a sign, 5 bits of exponent and 10
// of fraction.
test "every 16-bit pattern is read as its depth, or as missing" {
  var depths = List<u8>()
  for bits in 0..65_536 { depths.put_le16(u16(bits)) }
  layout = Layout { width: 512, height: 128, margin: 0, cup_radius: 2 }
  scene = Scene.from_upload(1, layout, depths) else panic("each pixel has a depth")

  for bits in 0..65_536 {
    (is_negative, exponent, fraction) = (bits >= 32_768, bits / 1024 % 32, bits % 1024)
    depth = scene.depth_at(bits / 512, bits % 512)
    if is_negative or bits == 0 or exponent == 31 {
      expect depth is none
    } else {
      steps = if exponent == 0 { fraction } else { (1024 + fraction) << (exponent - 1) }
      expect depth == (steps * 1_000_000) >> 24
    }
  }
}

test "clearance is the distance to the nearest side of the margin" {
  layout = Layout { width: 20, height: 10, margin: 2, cup_radius: 2 }
  for (row, column) in [(2, 9), (7, 9), (5, 2), (5, 17)] {
    expect layout.clearance(row, column) == 0
  }

  for (row, column) in [(1, 9), (8, 9), (5, 1), (5, 18)] {
    expect layout.clearance(row, column) == -1
  }

  expect layout.clearance(4, 9) == 2
}

// A 3 × 3 scene whose middle is missing. So are its corners, which share no side with that.
fn hole_between(sides: [F64; 4], fill_holes: Bool = true) -> Scene {
  [above, left, right, below] = sides
  rows = [[0.0, above, 0.0], [left, 0.0, right], [0.0, below, 0.0]]
  scene_of(Layout { ..tiny, width: 3, height: 3, fill_holes }, (row, column) => rows[row][column])
}

test "a hole gets the mean of its four sides, rounded down, but only with fill_holes" {
  sides = [1.0, 1.0009765625, 1.001953125, 1.00390625]  // They add up to 4,006,835 micrometers.
  expect hole_between(sides).depth_at(1, 1) == 1_001_708
  expect hole_between(sides, fill_holes: false).depth_at(1, 1) is none
}

test "a hole is filled if its sides differ by 4,999 micrometers, but not by 5,000" {
  (nearest, farthest) = (each(0..4), each(0..4))
  if nearest == farthest { return }
  (near, spread) = each((0.0009785, 4999), (0.0009775, 5000))
  var sides = [0.00390625; 4]
  sides[nearest] = near
  sides[farthest] = 0.005978

  scene = hole_between(sides)
  depths = [(0, 1), (1, 0), (1, 2), (2, 1)].map(((row, column)) => scene.depth_at(row, column))
  expect depths[nearest] == 5977 - spread and depths[farthest] == 5977
  expect (scene.depth_at(1, 1) is not none) == (spread == 4999)
}

test "a hole stays if a side is missing, however near the camera the others are" {
  var sides = [0.001; 4]
  sides[each(0..4)] = 0.0
  expect hole_between(sides).depth_at(1, 1) is none
}

test "a hole stays if a side is in the margin, or outside the scene" {
  margin = each(0, 1, 2)
  hole = (each(0..7), each(0..8))
  layout = Layout { ..tiny, width: 8, height: 7, margin, fill_holes: true }
  scene = scene_of(layout, (row, column) => if (row, column) == hole { 0.0 } else { 1.0 })
  is_filled = margin < hole.0 < 6 - margin and margin < hole.1 < 7 - margin
  expect scene.depth_at(hole.0, hole.1) == if is_filled { some(1_000_000) } else { none }
}

test "each pixel of a maze with holes has the depth that README.md describes" (seed: Int) {
  var rng = random.new(seed)
  scene = with_dropped_pixels(maze(edit rng), edit rng)
  for row in 0..scene.layout.height {
    for column in 0..scene.layout.width {
      expect scene.depth_at(row, column) == plain.micrometers(scene, row, column)
    }
  }
}
