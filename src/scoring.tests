import random
import ./plain
import ./rankings
import ./samples { Block, bin_with, cluttered_bin, hole, scene_of }

// The point (20, 20) has full clearance here, and all 24 of its neighbors.
const roomy = Layout { width: 41, height: 41, margin: 2, cup_radius: 2 }

// These depths are exact as 16-bit floats.
const floor = 1.0
const step = 1.0 / 256.0  // 3.906 mm

fn is_near_center(row: Int, column: Int, reach: Int) -> Bool {
  (row - 20).abs() <= reach and (column - 20).abs() <= reach
}

// A bin with a cup-sized item at its center.
fn item_at_depth(meters: F64) -> Scene {
  scene_of(roomy, (row, column) => if is_near_center(row, column, 2) { meters } else { floor })
}

// An empty bin, apart from one pixel.
fn floor_with(pixel: (Int, Int), meters: F64) -> Scene {
  scene_of(roomy, (row, column) => if (row, column) == pixel { meters } else { floor })
}

test "height above the neighbors earns up to 500, and a pit earns nothing" {
  expect score_at(item_at_depth(floor + 0.25), 20, 20) == 500
  expect score_at(item_at_depth(floor), 20, 20) == 500
  expect score_at(item_at_depth(floor - 2.0 * step), 20, 20) == 695
  expect score_at(item_at_depth(floor - 0.25), 20, 20) == 1000
}

test "each of the 24 neighbors counts alike, and other pixels don't" {
  reach = each(4, 8, 16)
  (down, right) = (each(-1, 0, 1), each(-1, 0, 1))
  if down == 0 and right == 0 { return }
  dip = floor + 5.0 * step  // Any deeper, and it would be a stray.
  expect score_at(floor_with((20 + down * reach, 20 + right * reach), dip), 20, 20) == 520
  expect score_at(floor_with((20 + down * reach, 20 + right * reach), 1.375), 20, 20) == 500
  expect score_at(floor_with((20 + down * 6, 20 + right * 6), dip), 20, 20) == 500
}

test "clearance from the walls earns up to 200" {
  scene = item_at_depth(floor)
  expect [4, 12, 20, 28, 36].map(column => score_at(scene, 20, column)) == [300, 400, 500, 400, 300]
}

test "the worst pixel under the cup scales the score down" {
  corner = each((18, 18), (18, 22), (22, 18), (22, 22))
  expect score_at(floor_with(corner, floor + step), 20, 20) == 305
  expect score_at(floor_with(corner, floor - step), 20, 20) == 305
  expect score_at(floor_with(corner, floor + 3.0 * step), 20, 20) == 0
  expect score_at(floor_with(corner, 0.0), 20, 20) == 0
}

test "walls and missing depths aren't neighbors" {
  // The item stands a step above the floor, where that can be seen.
  scene = scene_of(Layout { ..roomy, margin: 10 }, (row, column) => {
    if is_near_center(row, column, 2) { return floor - step }
    if not is_near_center(row, column, 10) { return 0.5 }
    if row < 20 { 0.0 } else { floor }
  })

  expect score_at(scene, 20, 20) == 497
}

test "a point has no score without a depth, or if the cup would touch the margin" {
  expect score_at(floor_with((20, 20), 0.0), 20, 20) is none
  (row, column) = each((3, 20), (37, 20), (20, 3), (20, 37), (-1, 20), (20, 41))
  expect score_at(item_at_depth(floor), row, column) is none
}

// This is README.md's example. With exact parts it would score 360.
test "the parts are rounded before they're combined" {
  layout = Layout { ..roomy, margin: 0, cup_radius: 4 }
  scene =
    scene_of(layout, (row, column) => if (row, column) == (18, 18) { 1.0009765625 } else { floor })
  expect plain.parts(scene, 20, 20) == (903, 500, 0)
  expect score_at(scene, 20, 20) == 361
}

test "small and large cups follow README.md's rule, on wide and tall scenes" {
  radius = each(2, 3, 4, 7, 16, 64)
  (width, height) = each((14 * radius + 1, 10 * radius), (10 * radius, 14 * radius + 1))
  var rng = random.new(radius), in_between = 0
  scene = cluttered_bin(Layout { width, height, margin: 1, cup_radius: radius }, edit rng)
  for row in 0..height by radius {
    for column in 0..width by radius {
      expect score_at(scene, row, column) == plain.score(scene, row, column)
      (flat, clear, high) = plain.parts(scene, row, column) else continue
      if [flat, clear, high].all(part => 0 < part < 1000) { in_between += 1 }
    }
  }

  expect in_between > 0  // Or else the scene wouldn't show a part that's scaled wrongly.
}

fn pixel_at(row: Int, column: Int, meters: F64) -> Block { (row, row, column, column, meters) }

test "one stray depth doesn't put bare floor level with a box" {
  layout = Layout { width: 320, height: 240, margin: 0, cup_radius: 4, floor_mm: 990 }
  box: Block = (40, 80, 40, 80, 0.95)
  ranking = rankings.rank(bin_with([box, pixel_at(120, 160, 1.5)], layout))
  points = ranking.candidates.map(it => (it.row, it.column, Int(it.score)))
  on_floor = points.filter(((row, column, _)) => not (40 <= row <= 80 and 40 <= column <= 80))
  expect on_floor[0] == (36, 88, 500)
  expect points[0] == (44, 44, 1000) and points.count(point => point.2 == 1000) == 72
  expect ranking == rankings.rank(bin_with([box], layout))

  contents = ranking.contents else panic("the scene has a floor")
  expect contents.items.map(it => (it.row, it.column, Int(it.depth_um), Int(it.score), it.area))
    == [(60, 60, 950_195, 1000, 1681)]
}

test "a neighbor is a stray if it's 20 mm deeper than the point and each of the others" {
  layout = Layout { width: 41, height: 41, margin: 0, cup_radius: 4 }
  for (right, left, score) in [
    (1.0, 1.0, 400),
    (1.5, 1.0, 400),
    (1.0205078125, 1.0, 400),
    (1.01953125, 1.0, 430),
    (1.5, 1.5, 900),
    (1.5, 1.125, 608),
  ] {
    scene = bin_with([pixel_at(20, 28, right), pixel_at(20, 12, left)], layout)
    expect score_at(scene, 20, 20) == score
  }
}

test "a stray has to be 20 mm deeper than the point, even if the other neighbor is nearer" {
  layout = Layout { width: 21, height: 9, margin: 0, cup_radius: 4 }
  (far, score) = each((1.01953125, 531), (1.0205078125, 300))
  scene = bin_with([pixel_at(4, 4, 0.9990234375), pixel_at(4, 20, far)], layout)
  expect score_at(scene, 4, 12) == score
}

test "a filled pixel can be a stray, or keep another neighbor from being one" {
  fill_holes = each(false, true)
  layout = Layout { width: 41, height: 41, margin: 0, cup_radius: 4, fill_holes }
  pit: List<Block> = [(19, 21, 28, 28, 1.5), (20, 20, 27, 29, 1.5), hole(20, 28)]
  expect score_at(bin_with(pit, layout), 20, 20) == 400
  expect score_at(bin_with(pit + [pixel_at(20, 12, 1.5)], layout), 20, 20)
    == if fill_holes { 900 } else { 400 }
}

test "a point's only neighbor is never a stray" {
  layout = Layout { width: 13, height: 9, margin: 0, cup_radius: 4 }
  expect score_at(bin_with([pixel_at(4, 12, 1.5)], layout), 4, 4) == 800
}

// Only near the camera are 16-bit floats fine enough to be exactly 20 mm, or 19.999 mm, apart.
test "exactly 20 mm makes a stray" {
  (near, far, score) = each(
    (0.007801055908203125, 0.027801513671875, 500),
    (0.0038967132568359375, 0.023895263671875, 520),
  )

  scene = scene_of(roomy, (row, column) => if (row, column) == (20, 24) { far } else { near })
  expect score_at(scene, 20, 20) == score
}

test "a scene with strays follows README.md's rule" (seed: Int) {
  var rng = random.new(seed)
  (width, height) = (5 + rng.below(20), 5 + rng.below(20))
  scene = scene_of(Layout { width, height, margin: rng.below(2), cup_radius: 2 }, (row, column) => {
    is_odd = row % 4 == 2 and column % 4 == 2 and rng.below(4) == 0
    if is_odd { floor + step * F64(rng.below(20) - 4) } else { floor }
  })

  for row in 0..height by 2 {
    for column in 0..width by 2 {
      expect score_at(scene, row, column) == plain.score(scene, row, column)
    }
  }
}
