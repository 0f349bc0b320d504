// The surfaces that stand above a bin's floor.
//
// A scene is accepted if there's room to store it, which may leave little to work in. So there's
// no label for each pixel. Surfaces are traced one at a time, with three bits for each pixel.
import ./chains
import ./pixels { Pixel, PixelSet, max_pixels }
import ./scenes { FloorMillimeters, Micrometers, Scene, max_side }
import ./stated { is_on_surface, is_step, on_same_surface }

const parting_step = 5000  // In micrometers. Pixels that differ by this much don't join.

pub data Surface { pixels: PixelSet, center: Pixel }

pub fn is_floor(depth: Micrometers, floor_mm: FloorMillimeters) -> Bool { depth >= 1000 * floor_mm }

// Returns none if the pixel is on no surface: it's in the margin, missing or floor.
inline fn surface_depth(scene: Scene, floor_mm: FloorMillimeters, pixel: Pixel) -> Micrometers? {
  require -1 <= pixel.row <= max_side, -1 <= pixel.column <= max_side
  claim (result is not none) == is_on_surface(scene, floor_mm, pixel)
  claim if result is not none { result == scene.depth_at(pixel.row, pixel.column) }

  if scene.layout.clearance(pixel.row, pixel.column) < 0 { return none }
  depth = try scene.depth_at(pixel.row, pixel.column)
  if is_floor(depth, floor_mm) { none } else { depth }
}

// Whether `traced` is made of whole surfaces, and has all those that begin before this place.
pub spec fn is_traced_before(
  scene: Scene,
  floor_mm: Int,
  row: Int,
  column: Int,
  traced: PixelSet,
) -> Bool {
  traced.width == scene.layout.width
    and traced.origin == Pixel { row: 0, column: 0 }
    and chains.is_closed(scene, floor_mm, traced)
    and every pixel: Pixel {
      if is_on_surface(scene, floor_mm, pixel) and (pixel.row, pixel.column) < (row, column) {
        traced.contains(pixel)
      }
    }
}

// If a surface begins at `first`, returns it and adds it to `traced`. Call this for each of the
// scene's pixels in order. It's inline because nearly every call returns at once.
pub inline fn trace_from(
  scene: Scene,
  floor_mm: FloorMillimeters,
  first: Pixel,
  edit traced: PixelSet,
) -> Surface? {
  require 0 <= first.row < scene.layout.height, 0 <= first.column < scene.layout.width
  proved require is_traced_before(scene, floor_mm, first.row, first.column, traced)
  claim is_traced_before(scene, floor_mm, first.row, first.column + 1, traced)
  claim every pixel: Pixel {
    if (old traced).contains(pixel) { traced.contains(pixel) }
  }

  claim if result is some(surface) {
    pixels.is_in_grid(max_side, surface.center)
      and 0 < surface.pixels.size <= max_pixels
      and every pixel: Pixel {
        if surface.pixels.contains(pixel) {
          on_same_surface(scene, floor_mm, first, pixel)
            and traced.contains(pixel)
            and not (old traced).contains(pixel)
        }
      }
  }

  if surface_depth(scene, floor_mm, first) is none or traced.has(first) { return none }

  var found = PixelSet(scene.layout.width, first), reached = PixelSet(scene.layout.width, first)
  var row_total = 0, column_total = 0
  reached.add(first)
  proof chains.starts(scene, floor_mm, first)
  loop {
    decreases max_pixels - found.size
    invariant traced.width == scene.layout.width and traced.origin == Pixel { row: 0, column: 0 }
    invariant found.size > 0 and found.contains(first) or reached.contains(first)
    invariant 0 <= row_total <= (max_side - 1) * found.size
    invariant 0 <= column_total <= (max_side - 1) * found.size
    invariant every pixel: Pixel {
      traced.contains(pixel) == ((old traced).contains(pixel) or found.contains(pixel))
    }

    // What's found is all on the surface of `first`, and none of it belongs to an earlier one.
    invariant every pixel: Pixel {
      if found.contains(pixel) {
        on_same_surface(scene, floor_mm, first, pixel) and not (old traced).contains(pixel)
      }
    }

    invariant every pixel: Pixel {
      if reached.contains(pixel) {
        is_on_surface(scene, floor_mm, pixel)
          and on_same_surface(scene, floor_mm, first, pixel)
          and not traced.contains(pixel)
      }
    }

    invariant every from: Pixel {
      every to: Pixel {
        if traced.contains(from) and is_step(scene, floor_mm, from, to) {
          traced.contains(to) or reached.contains(to)
        }
      }
    }

    pixel = reached.pop_first() else break
    traced.add(pixel)
    found.add(pixel)
    row_total += pixel.row
    column_total += pixel.column
    reach_neighbors(scene, floor_mm, pixel, traced, edit reached)
    prove every next: Pixel {
      if is_step(scene, floor_mm, pixel, next) { on_same_surface(scene, floor_mm, first, next) }
    } by {
      chains.extends(scene, floor_mm, first, pixel, next)
    }
  }

  center = Pixel { row: row_total / found.size, column: column_total / found.size }
  Surface { pixels: found, center }
}

const sides = [(-1, 0), (0, -1), (0, 1), (1, 0)]

fn reach_neighbors(
  scene: Scene,
  floor_mm: FloorMillimeters,
  pixel: Pixel,
  traced: PixelSet,
  edit reached: PixelSet,
) {
  proved require is_on_surface(scene, floor_mm, pixel), reached.width == scene.layout.width
  proved require every other: Pixel {
    if is_on_surface(scene, floor_mm, other) and not traced.contains(other) {
      (reached.origin.row, reached.origin.column) <= (other.row, other.column)
    }
  }

  claim reached.width == old reached.width and reached.origin == old reached.origin
  claim every other: Pixel {
    reached.contains(other)
      == ((old reached).contains(other)
        or is_step(scene, floor_mm, pixel, other) and not traced.contains(other))
  }

  depth = surface_depth(scene, floor_mm, pixel) else panic("only a surface's pixels are reached")
  for at, (down, right) in sides {
    invariant every other: Pixel {
      is_done = sides[..at].has((other.row - pixel.row, other.column - pixel.column))
      reached.contains(other)
        == ((old reached).contains(other)
          or is_done and is_step(scene, floor_mm, pixel, other) and not traced.contains(other))
    }

    neighbor = Pixel { row: pixel.row + down, column: pixel.column + right }
    if traced.has(neighbor) { continue }
    other = surface_depth(scene, floor_mm, neighbor) else continue
    if (other - depth).abs() < parting_step { reached.add(neighbor) }
  }
}
