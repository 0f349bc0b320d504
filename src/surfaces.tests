import random
import ./plain
import ./samples { maze, scene_of, tiny }
import ./scenes { Layout }

fn trace_all(scene: Scene, floor_mm: FloorMillimeters) -> List<Surface> {
  var found = List<Surface>(), traced = PixelSet(scene.layout.width, Pixel { row: 0, column: 0 })
  for row in 0..scene.layout.height {
    for column in 0..scene.layout.width {
      found.push(trace_from(scene, floor_mm, Pixel { row, column }, edit traced) else continue)
    }
  }

  found
}

// Each surface's area, and its center's row and column.
fn measures(scene: Scene, floor_mm: FloorMillimeters) -> List<(Int, Int, Int)> {
  trace_all(scene, floor_mm).map(it => (it.pixels.size, it.center.row, it.center.column))
}

// A digit stands that many steps of 3.9 mm above 0.5 m. A dot is floor, and a space is missing.
fn drawn(rows: [Str], margin: Int = 0) -> Scene {
  scene_of(Layout { ..tiny, width: rows[0].size, height: rows.size, margin }, (row, column) => {
    match rows[row][column] {
      '.' => 1.0
      ' ' => 0.0
      digit => 0.5 - F64(digit - '0') / 256.0
    }
  })
}

test "a chain of small steps joins, however it winds, and a large step doesn't" {
  expect measures(drawn(["0.6.8", "1.5 8", "23468"]), 990) == [(7, 1, 1), (3, 1, 4), (1, 2, 3)]
}

test "corners don't join, and nor do the ends of two rows or a way through the margin" {
  expect measures(drawn(["0.0", ".0."]), 990).size == 3
  expect measures(drawn(["..0", "0.."]), 990).size == 2
  expect measures(drawn(["00000", "00.00", "00000"], margin: 1), 990) == [(1, 1, 1), (1, 1, 3)]
}

test "a step of 4,999 micrometers joins, and one of 5,000 doesn't" {
  (near, step, count) = each((0.0009785, 4999, 1), (0.0009775, 5000, 2))
  scene = scene_of(Layout { ..tiny, width: 2, height: 1 }, (_, column) => [near, 0.005978][column])
  expect scene.depth_at(0, 0) == 5977 - step and scene.depth_at(0, 1) == 5977
  expect measures(scene, 990).size == count
}

test "a pixel at exactly the floor's depth is floor" {
  expect measures(drawn(["00"]), 500).is_empty() and measures(drawn(["00"]), 501) == [(2, 0, 0)]
}

test "a maze has the surfaces that README.md describes" (seed: Int) {
  var rng = random.new(seed), found = List<List<(Int, Int)>>()
  scene = maze(edit rng)
  floor_mm = scene.layout.floor_mm else panic("a maze has a floor")
  for surface in trace_all(scene, floor_mm) {
    var places = List<(Int, Int)>()
    surface.pixels.each(pixel => places.push((pixel.row, pixel.column)))
    expect surface.pixels.size == places.size
    found.push(places)
  }

  expect found == plain.surfaces(scene, floor_mm)
}
