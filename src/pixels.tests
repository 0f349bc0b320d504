import random

test "a set has what was added and not yet popped, in order by row and column" (seed: Int) {
  var rng = random.new(seed), model = List<(Int, Int)>()
  width = 1 + rng.below(100)
  origin = Pixel { row: rng.below(4), column: rng.below(width) }
  var set = PixelSet(width, origin)

  for _ in 0..100 {
    (row, column) = (rng.below(9), rng.below(width + 2) - 1)
    expect set.has(Pixel { row, column }) == model.has((row, column))

    if rng.below(4) == 0 {
      expect set.pop_first().map(pixel => (pixel.row, pixel.column)) == model.first()
      if not model.is_empty() { _ = model.remove(0) }
    } else if 0 <= column < width and (row, column) >= (origin.row, origin.column) {
      set.add(Pixel { row, column })
      model.push_unique((row, column))
      model.sort()
    }
  }

  var visited = List<(Int, Int)>()
  set.each(pixel => visited.push((pixel.row, pixel.column)))
  expect visited == model
}
