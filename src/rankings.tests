import random
import tasks
import ./plain
import ./samples {
  big, bin_with, cluttered_bin, empty_bin, filling, hole, missing_depths, scene_of, tiny,
  with_dropped_pixels,
}
import ./scenes { Layout }

fn places(ranking: Ranking) -> List<(Int, Int, Int)> {
  ranking.candidates.map(point => (point.row, point.column, point.score))
}

test "the top of an item beats the floor, and its edge is left out" {
  layout = Layout { width: 41, height: 41, margin: 2, cup_radius: 2 }
  scene = scene_of(layout, 12, (row, column) => {
    if 8 <= row <= 12 and 26 <= column <= 30 { 0.9 } else { 1.0 }
  })

  ranking = rank(scene)
  expect ranking.scene_number == 12
  expect ranking.candidates[0] == Candidate { row: 10, column: 28, score: 875 }
  expect ranking.candidates[1] == Candidate { row: 20, column: 20, score: 500 }

  // 289 points were tried, so the 24 on the item's edge, which score 0, didn't make the list.
  expect ranking.candidates.size == 256 and ranking.candidates.all(point => point.score >= 300)
}

test "ties go by row, and then by column" {
  scene = scene_of(Layout { ..tiny, width: 7, height: 7 }, (_, _) => 1.0)
  expect places(rank(scene)) == [(2, 2, 300), (2, 4, 300), (4, 2, 300), (4, 4, 300)]
}

// A strip of floor with room for one row or column of cups, which all score 300.
test "a tie for the 256th place goes to the first row, and then to the first column" {
  count = each(255, 256, 257, 400)
  length = 2 * count + 3
  kept = List.filled_by(min(count, 256), i => 2 * (i + 1))

  tall = rank(scene_of(Layout { ..tiny, height: length }, (_, _) => 1.0))
  expect tall.candidates == kept.map(row => Candidate { row, column: 2, score: 300 })
  wide = rank(scene_of(Layout { ..tiny, width: length }, (_, _) => 1.0))
  expect wide.candidates == kept.map(column => Candidate { row: 2, column, score: 300 })
}

test "a tie for the 256th place goes by row before column" {
  scene = scene_of(Layout { ..tiny, width: 403, height: 7 }, (_, _) => 1.0)  // Two rows of 200.
  expect rank(scene).candidates.last() == Candidate { row: 4, column: 112, score: 300 }
}

test "a scene with no depths, or no room inside its margin, has an empty ranking" {
  expect rank(empty_bin(1)).candidates.size == 1
  expect rank(scene_of(tiny, (_, _) => 0.0)).candidates.is_empty()
  expect rank(scene_of(Layout { ..tiny, margin: each(1, 4096) }, (_, _) => 1.0)).candidates == []
  expect rank(scene_of(Layout { ..tiny, width: 1, height: 1 }, (_, _) => 1.0)).candidates == []
}

// The smallest and the largest half float, and some from 1 m that are a few millimeters apart.
const present_depths: [u16; 6] = [0x0001, 0x7bff, 0x3c00, 0x3c01, 0x3c03, 0x3c08]

test "a ranking is the best of the points that may be tried, in order" (seed: Int) {
  var rng = random.new(seed)
  (width, height, margin, radius) =
    (1 + rng.below(60), 1 + rng.below(60), rng.below(5), 2 + rng.below(2))
  var depths = List<u8>()
  for _ in 0..width * height {
    depths.put_le16(match rng.below(100) {
      0..=2 => missing_depths[rng.below(5)]
      3 => present_depths[rng.below(2)]
      else => present_depths[2 + rng.below(4)]
    })
  }

  layout = Layout { width, height, margin, cup_radius: radius }
  scene = Scene.from_upload(1, layout, depths) else panic("each pixel has a depth")

  expect places(rank(scene)) == plain.ranking(scene)
}

test "a cluttered bin of any shape gets the ranking that README.md describes" (seed: Int) {
  var rng = random.new(seed)
  radius = 2 + rng.below(5)
  (width, height) = (1 + rng.below(24 * radius), 1 + rng.below(24 * radius))
  scene =
    cluttered_bin(Layout { width, height, margin: rng.below(8), cup_radius: radius }, edit rng)
  expect places(rank(scene)) == plain.ranking(scene)
}

test "a cup may cover a filled pixel, but no candidate lies on one" {
  whole = places(rank(bin_with([big], filling)))
  expect whole.has((16, 20, 862))
  expect places(rank(bin_with([big, hole(15, 19)], filling))) == whole
  expect places(rank(bin_with([big, hole(16, 20)], filling)))
    == whole.filter(((row, column, _)) => (row, column) != (16, 20))
}

test "a bin with its holes filled gets the ranking that README.md describes" (seed: Int) {
  var rng = random.new(seed)
  radius = 2 + rng.below(3)
  (width, height) = (1 + rng.below(20 * radius), 1 + rng.below(20 * radius))
  layout = Layout { width, height, margin: rng.below(5), cup_radius: radius }
  scene = with_dropped_pixels(cluttered_bin(layout, edit rng), edit rng)
  expect places(rank(scene)) == plain.ranking(scene)
}

// A scene is accepted if there's room to store it, which may leave little to rank it in.
test "a scene of any shape is ranked in 128 KB of memory" (seed: Int) {
  set_time_limit(120s)
  var rng = random.new(seed)
  width = 5 + rng.below(4092)
  height = min(200_000 / width, 4096)
  layout = Layout { width, height, margin: rng.below(3), cup_radius: 2 + rng.below(3) }
  scene = cluttered_bin(layout, edit rng)

  limits = tasks.Limits { memory: 128 << 10 }
  expect tasks.isolated(limits, () => rank(scene).scene_number) == scene.number
}

test "a floor takes at most half a byte more for each pixel, whatever is on it" {
  set_time_limit(120s)
  (width, height) = each((4096, 130), (65, 4096))
  pattern = each(0..4)
  layout = Layout { width, height, margin: 0, cup_radius: 2, floor_mm: 990 }
  scene = scene_of(layout, (row, column) => {
    is_raised = match pattern {
      0 => true
      1 => (row + column) % 2 == 0                  // Specks.
      2 => row % 6 < 5 and column % 6 < 5           // Items that just fit the cup.
      else => column % 2 == 0 or row == height - 1  // A comb, whose teeth are all reached at once.
    }

    if is_raised { 0.875 } else { 1.0 }
  })

  limits = tasks.Limits { memory: (128 << 10) + width * height / 2 }
  expect tasks.isolated(limits, () => rank(scene).contents is not none)
}

test "filling holes takes no more memory, even if half of the pixels are filled" {
  set_time_limit(120s)
  (width, height, floor_mm) = (4096, 130, each(none, some(990)))
  layout = Layout { width, height, margin: 0, cup_radius: 2, floor_mm, fill_holes: true }
  scene = scene_of(layout, (row, column) => if (row + column) % 2 == 0 { 0.875 } else { 0.0 })

  limits = tasks.Limits {
    memory: (128 << 10) + if floor_mm is none { 0 } else { width * height / 2 },
  }

  expect tasks.isolated(limits, () => rank(scene).candidates[0].score) == 500
}
