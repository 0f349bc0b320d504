// Scenes for the other tests.
import half { F16 }
import random
import ./scenes { FloorMillimeters, Layout, Scene, SceneNumber }

// The smallest scene that has room for a cup.
pub const tiny = Layout { width: 5, height: 5, margin: 0, cup_radius: 2 }

pub const square = Layout { width: 20, height: 20, margin: 0, cup_radius: 4 }
pub const usual = Layout { width: 64, height: 48, margin: 2, cup_radius: 4, floor_mm: 990 }
pub const filling = Layout { ..usual, fill_holes: true }
pub const floorless = Layout { ..usual, floor_mm: none }

// `meters` gives the depth at a row and a column.
pub fn scene_of(layout: Layout, number: SceneNumber = 1, meters: fn(Int, Int) -> F64) -> Scene {
  var depths = List<u8>()
  for row in 0..layout.height {
    for column in 0..layout.width { depths.put_le16(F16.from_f64(meters(row, column)).bits()) }
  }

  Scene.from_upload(number, layout, depths) else panic("each pixel has a depth")
}

pub fn flat(number: SceneNumber, layout: Layout = floorless, meters: F64 = 1.0) -> Scene {
  scene_of(layout, number, (_, _) => meters)
}

pub fn empty_bin(number: SceneNumber) -> Scene { flat(number, tiny) }

// A rough, tilted floor with boxes and pits of up to 30 mm, and a few missing pixels. They're sized
// by the cup, so that the parts of a score often fall between 0 and 1000.
pub fn cluttered_bin(layout: Layout, edit rng: random.Rng) -> Scene {
  Layout { width, height, cup_radius, .. } = layout
  floor = [0.1, 0.5, 1.0, 2.0][rng.below(4)]
  tilt = 0.002 / F64(cup_radius)
  (down, right) = (tilt * (rng.float() - 0.5), tilt * (rng.float() - 0.5))
  var meters = List<F64>()
  for row in 0..height {
    for column in 0..width {
      meters.push(floor + down * F64(row) + right * F64(column) + 0.001 * rng.float())
    }
  }

  for _ in 0..6 {
    (top, left, side) = (rng.below(height), rng.below(width), cup_radius * (2 + rng.below(4)))
    rise = 0.04 * rng.float() - 0.01
    for row in top..min(top + side, height) {
      for column in left..min(left + side, width) { meters[row * width + column] -= rise }
    }
  }

  // These are where a candidate or its neighbor could be.
  for _ in 0..3 {
    (row, column) =
      (rng.below(height).round_down(cup_radius), rng.below(width).round_down(cup_radius))
    meters[row * width + column] = 0.0
  }

  scene_of(layout, (row, column) => meters[row * width + column])
}

// Tiles at five levels that are 3.9 mm apart, so only those at the next level join, and surfaces
// wind around each other. The lowest levels may be floor. A few pixels are raised or missing.
pub fn maze(edit rng: random.Rng) -> Scene {
  layout = Layout {
    width: 1 + rng.below(70),
    height: 1 + rng.below(50),
    margin: rng.below(3),
    cup_radius: 2 + rng.below(2),
    floor_mm: [996, 1000, 1001][rng.below(3)],
  }

  (tall, wide) = (1 + rng.below(9), 1 + rng.below(9))
  levels = List.filled_by(layout.width * layout.height, _ => rng.below(5))
  scene_of(layout, (row, column) => {
    meters = 1.0 - F64(levels[row / tall * layout.width + column / wide]) / 256.0
    match rng.below(200) {
      0 => 0.0
      1..=4 => meters - F64(1 + rng.below(20)) / 2048.0
      else => meters
    }
  })
}

// Half floats: zero, minus zero, minus one, infinity and a NaN.
pub const missing_depths: [u16; 5] = [0x0000, 0x8000, 0xbc00, 0x7c00, 0x7e00]

// The scene with `fill_holes`, and from 1% to a third of its pixels dropped.
pub fn with_dropped_pixels(scene: Scene, edit rng: random.Rng) -> Scene {
  one_in = [3, 10, 30, 100][rng.below(4)]
  var depths = List<u8>()
  for depth in scene.depths.chunks(2) {
    if rng.below(one_in) == 0 {
      depths.put_le16(missing_depths[rng.below(5)])
    } else {
      depths.extend(depth)
    }
  }

  Scene.from_upload(scene.number, Layout { ..scene.layout, fill_holes: true }, depths)
    else panic("each pixel has a depth")
}

// Its first and last rows, its first and last columns, and its depth in meters.
pub type Block = (Int, Int, Int, Int, F64)

pub const big: Block = (8, 24, 8, 32, 0.875)
pub const small: Block = (28, 40, 40, 56, 0.9375)

pub fn hole(row: Int, column: Int) -> Block { (row, row, column, column, 0.0) }

// A floor at 1 m. Where blocks overlap, the later one shows.
pub fn bin_with(blocks: [Block], layout: Layout = usual, number: SceneNumber = 1) -> Scene {
  scene_of(layout, number, (row, column) => {
    for (top, bottom, left, right, meters) in reverse blocks {
      if top <= row <= bottom and left <= column <= right { return meters }
    }

    1.0
  })
}

pub fn bin_with_81_boxes(number: SceneNumber, floor_mm: FloorMillimeters? = 990) -> Scene {
  layout = Layout { width: 73, height: 73, margin: 0, cup_radius: 2, floor_mm }
  scene_of(layout, number, (row, column) => {
    if 2 <= row % 8 <= 6 and 2 <= column % 8 <= 6 { 0.875 } else { 1.0 }
  })
}
