// The surfaces that stand above a bin's floor.
//
// A scene is accepted if there's room to store it, which may leave little to work in. So there's
// no label for each pixel. Surfaces are traced one at a time, with three bits for each pixel.
import ./pixels { Pixel, PixelSet }
import ./scenes { FloorMillimeters, Micrometers, Scene }

const parting_step = 5000  // In micrometers. Pixels that differ by this much don't join.

pub data Surface { pixels: PixelSet, area: Int, center: Pixel }

pub fn is_floor(depth: Micrometers, floor_mm: FloorMillimeters) -> Bool { depth >= 1000 * floor_mm }

// Returns none if the pixel is on no surface: it's in the margin, missing or floor.
inline fn surface_depth(scene: Scene, floor_mm: FloorMillimeters, pixel: Pixel) -> Micrometers? {
  if scene.layout.clearance(pixel.row, pixel.column) < 0 { return none }
  depth = try scene.depth_at(pixel.row, pixel.column)
  if is_floor(depth, floor_mm) { none } else { depth }
}

// Visits each surface once.
pub fn trace_all(scene: Scene, floor_mm: FloorMillimeters, visit: fn(Surface)) {
  var traced = PixelSet(scene.layout.width, Pixel { row: 0, column: 0 })
  for row in 0..scene.layout.height {
    for column in 0..scene.layout.width {
      pixel = Pixel { row, column }
      if traced.has(pixel) or surface_depth(scene, floor_mm, pixel) is none { continue }
      visit(trace(scene, floor_mm, pixel, edit traced))
    }
  }
}

// Returns the surface whose first pixel is `first`, and adds it to `traced`.
fn trace(scene: Scene, floor_mm: FloorMillimeters, first: Pixel, edit traced: PixelSet) -> Surface {
  var pixels = PixelSet(scene.layout.width, first), reached = PixelSet(scene.layout.width, first)
  var area = 0, row_total = 0, column_total = 0
  reached.add(first)
  while reached.pop_first() is some(pixel) {
    traced.add(pixel)
    pixels.add(pixel)
    area += 1
    row_total += pixel.row
    column_total += pixel.column
    reach_neighbors(scene, floor_mm, pixel, traced, edit reached)
  }

  Surface { pixels, area, center: Pixel { row: row_total / area, column: column_total / area } }
}

fn reach_neighbors(
  scene: Scene,
  floor_mm: FloorMillimeters,
  pixel: Pixel,
  traced: PixelSet,
  edit reached: PixelSet,
) {
  depth = surface_depth(scene, floor_mm, pixel) else panic("only a surface's pixels are reached")
  for (down, right) in [(-1, 0), (0, -1), (0, 1), (1, 0)] {
    neighbor = Pixel { row: pixel.row + down, column: pixel.column + right }
    if traced.has(neighbor) { continue }
    other = surface_depth(scene, floor_mm, neighbor) else continue
    if (other - depth).abs() < parting_step { reached.add(neighbor) }
  }
}
