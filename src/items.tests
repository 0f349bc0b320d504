import random
import tasks
import ./plain
import ./samples {
  Block, big, bin_with, bin_with_81_boxes, cluttered_bin, filling, hole, maze, scene_of, small,
  usual, with_dropped_pixels,
}

// The items as (row, column, depth_um, score, area), and the rest as (floor, missing, other).
fn found_in(scene: Scene) -> (List<plain.Item>, (Int, Int, Int)) {
  Contents { items, rest } = find(scene, scene.layout.floor_mm else panic("it has a floor"))
  listed = items.map(it => (it.row, it.column, Int(it.depth_um), Int(it.score), it.area))
  (listed, (rest.floor, rest.missing, rest.other))
}

test "an empty bin has no items, unless its floor is set too deep" {
  expect found_in(bin_with([], Layout { ..usual, floor_mm: 1000 })) == ([], (2640, 0, 0))
  expect found_in(bin_with([], Layout { ..usual, floor_mm: 1001 }))
    == ([(24, 32, 1_000_000, 406, 2640)], (0, 0, 0))
}

test "each box gets one pick near its center, if the cup fits on it" {
  expect found_in(bin_with([big, small]))
    == ([(16, 20, 875_000, 887, 425), (32, 48, 937_500, 856, 221)], (1994, 0, 0))
  expect found_in(bin_with([big, small], Layout { ..usual, cup_radius: 8 }))
    == ([(16, 16, 875_000, 818, 425)], (1994, 0, 221))
}

test "boxes that touch are one item, unless the step between them is 5 mm or more" {
  expect found_in(bin_with([big, (8, 24, 21, 32, 0.8798828125)]))
    == ([(16, 16, 875_000, 887, 425)], (2215, 0, 0))
  expect found_in(bin_with([big, (8, 24, 21, 32, 0.88037109375)]))
    == ([(16, 28, 880_371, 887, 204), (16, 12, 875_000, 862, 221)], (2215, 0, 0))
}

test "a pick moves off the center for a dent or a hole, but not for a slight one" {
  expect found_in(bin_with([big, (15, 15, 19, 19, 0.876953125)])).0 == [(16, 20, 875_000, 887, 425)]
  expect found_in(bin_with([big, (15, 15, 19, 19, 0.87744140625)])).0
    == [(16, 24, 875_000, 887, 425)]
  expect found_in(bin_with([big, (15, 15, 19, 19, 0.0), (30, 32, 10, 49, 0.9375)]))
    == ([(16, 24, 875_000, 887, 424)], (2095, 1, 120))
}

// So near the camera, 16-bit floats are fine enough to give any flatness.
test "a pick may be 200 less flat than the flattest point, but not 201" {
  (dent, flatness, column) = each((0.009817, 800, 20), (0.009827, 799, 24))
  scene = bin_with([(8, 24, 8, 32, 0.0078125), (15, 15, 19, 19, dent)])
  expect plain.parts(scene, 16, 20)?.0 == flatness
  expect found_in(scene).0.map(item => (item.0, item.1)) == [(16, column)]
}

test "the best 64 items are listed, and the others count as other" {
  (items, rest) = found_in(bin_with_81_boxes(1))
  expect items.size == 64 and rest == (3304, 0, 425)
  expect items[0] == (20, 20, 875_000, 1000, 25) and items[63] == (28, 68, 875_000, 825, 25)
}

test "a cup that would seal isn't usable if it reaches the floor" {
  scene = bin_with([(8, 16, 8, 15, 0.998046875)], Layout { ..usual, floor_mm: 1000 })
  expect scoring.score_at(scene, 12, 12) is some(score) and score > 0
  expect found_in(scene) == ([], (2568, 0, 72))
}

test "a cup may lie across a step of over 5 mm if a ramp elsewhere joins its sides" {
  halves: List<Block> = [(8, 16, 8, 12, 0.875), (8, 16, 13, 16, 0.8828125)]
  expect found_in(bin_with(halves)) == ([], (2559, 0, 81))
  (items, _) = found_in(bin_with(halves + [(17, 17, 12, 13, 0.87890625)]))
  expect items.map(item => (item.0, item.1, item.4)) == [(12, 12, 83)]
}

test "a margin that leaves no pixels leaves nothing to count" {
  expect found_in(bin_with([big], Layout { ..usual, margin: each(24, 32, 4096) }))
    == ([], (0, 0, 0))
}

test "a maze or a cluttered bin has the items that README.md describes" (seed: Int) {
  set_time_limit(120s)
  var rng = random.new(seed)
  winding = maze(edit rng)
  floor_mm = [100, 495, 1000, 100_000][rng.below(4)]
  for scene in [winding, cluttered_bin(Layout { ..winding.layout, floor_mm }, edit rng)] {
    expect found_in(scene) == plain.contents(scene, try scene.layout.floor_mm)
  }
}

test "of many items that tie, those that are listed are the first by their picks" {
  // The first surfaces to be traced are the tall ones, whose picks come last.
  layout = Layout { width: each(400, 700), height: 13, margin: 0, cup_radius: 2, floor_mm: 990 }
  scene = scene_of(layout, (row, column) => {
    is_tall = column % 12 < 6
    if column % 6 < 5 and (is_tall or 2 <= row <= 6) { 0.875 } else { 1.0 }
  })

  expect found_in(scene).0.size == 64 and found_in(scene) == plain.contents(scene, 990)
}

test "a filled pixel counts toward its item, but is never its pick" {
  expect found_in(bin_with([big, hole(16, 20)], filling))
    == ([(12, 20, 875_000, 887, 425)], (2215, 0, 0))

  // This box has room for just one cup.
  box: Block = (8, 16, 8, 16, 0.875)
  expect found_in(bin_with([box, hole(12, 13)], filling)).0.map(it => (it.0, it.1)) == [(12, 12)]
  expect found_in(bin_with([box, hole(12, 12)], filling)) == ([], (2559, 0, 81))
}

test "a filled pixel is floor or not by its own depth, whatever its sides are" {
  (raised, rest) = each((0.98974609375, (2639, 0, 1)), (0.98828125, (2638, 0, 2)))
  blocks: List<Block> = [(0, 47, 0, 63, 0.990234375), (9, 9, 10, 10, raised), hole(10, 10)]
  expect found_in(bin_with(blocks, filling)) == ([], rest)
}

test "a scene with its holes filled has the items that README.md describes" (seed: Int) {
  set_time_limit(120s)
  var rng = random.new(seed)
  winding = maze(edit rng)
  floor_mm = [100, 495, 1000, 100_000][rng.below(4)]
  for whole in [winding, cluttered_bin(Layout { ..winding.layout, floor_mm }, edit rng)] {
    scene = with_dropped_pixels(whole, edit rng)
    expect found_in(scene) == plain.contents(scene, try scene.layout.floor_mm)
  }
}

// This is the scene that filling was asked for.
test "with 1% of the pixels dropped, filling lets a large cup pick each of six boxes" {
  set_time_limit(120s)
  var rng = random.new(1)
  layout = Layout { ..usual, width: 640, height: 480, cup_radius: each(10, 15) }
  scene = scene_of(layout, (row, column) => {
    if rng.below(100) == 0 { return 0.0 }
    if 70 <= row % 240 < 170 and 50 <= column % 210 < 170 { 0.875 } else { 1.0 }
  })

  filled = Scene.from_upload(1, Layout { ..layout, fill_holes: true }, scene.depths)
    else panic("each pixel has a depth")
  expect found_in(scene).0.size < 6 and found_in(filled).0.size == 6
}
