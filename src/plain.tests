// Slow code that follows README.md's "Scores", "Items" and "Filling holes" word for word, for the
// tests to compare with. It mustn't use any of the real code.
import ./scenes { Scene }

fn is_inside(scene: Scene, border: Int, row: Int, column: Int) -> Bool {
  border <= row < scene.layout.height - border and border <= column < scene.layout.width - border
}

// An IEEE 754 half has a sign, 5 bits of exponent and 10 of fraction.
pub fn measured(scene: Scene, row: Int, column: Int) -> Int? {
  at = 2 * (row * scene.layout.width + column)
  bits = Int(scene.depths[at]) + 256 * Int(scene.depths[at + 1])
  (is_negative, exponent, fraction) = (bits >= 32_768, bits / 1024 % 32, bits % 1024)
  if is_negative or bits == 0 or exponent == 31 { return none }
  steps = if exponent == 0 { fraction } else { (1024 + fraction) << (exponent - 1) }
  (steps * 1_000_000) >> 24
}

// The pixel's depth in the upload, or its filled depth.
pub fn micrometers(scene: Scene, row: Int, column: Int) -> Int? {
  uploaded = measured(scene, row, column)
  if uploaded is not none or not scene.layout.fill_holes { return uploaded }

  var sides = List<Int>()
  for (r, c) in [(row - 1, column), (row + 1, column), (row, column - 1), (row, column + 1)] {
    if not is_inside(scene, scene.layout.margin, r, c) { return none }
    sides.push(try measured(scene, r, c))
  }

  sides.sort()
  if sides[3] < sides[0] + 5000 { sides.sum().floor_div(4) } else { none }
}

fn flatness(scene: Scene, row: Int, column: Int, depth: Int) -> Int {
  radius = scene.layout.cup_radius
  var differences = List<Int>()
  for down in -radius..=radius {
    for right in -radius..=radius {
      other = micrometers(scene, row + down, column + right) else return 0
      differences.push((other - depth).abs())
    }
  }

  max(1000 - (differences.max() else panic("the cup covers its own point")) / 10, 0)
}

fn clearance(scene: Scene, row: Int, column: Int) -> Int {
  (margin, radius) = (scene.layout.margin, scene.layout.cup_radius)
  var gap = 0
  while is_inside(scene, margin + radius + gap + 1, row, column) { gap += 1 }
  min(1000 * gap / (8 * radius), 1000)
}

fn height(scene: Scene, row: Int, column: Int, depth: Int) -> Int {
  radius = scene.layout.cup_radius
  var neighbors = List<Int>()
  for reach in [2 * radius, 4 * radius, 8 * radius] {
    for other_row in [row - reach, row, row + reach] {
      for other_column in [column - reach, column, column + reach] {
        if (other_row, other_column) == (row, column) { continue }
        if not is_inside(scene, scene.layout.margin, other_row, other_column) { continue }
        if micrometers(scene, other_row, other_column) is some(other) { neighbors.push(other) }
      }
    }
  }

  if neighbors.is_empty() { return 0 }
  neighbors.sort()
  (others, deepest) = (neighbors[..neighbors.size - 1], neighbors[neighbors.size - 1])
  is_stray = deepest >= depth + 20_000 and others.all(other => deepest >= other + 20_000)
  if is_stray and neighbors.size > 1 { _ = neighbors.pop() }

  rise = neighbors.sum().floor_div(neighbors.size) - depth
  rise.floor_div(20).clamp(0, 1000)
}

// The point's flatness, clearance and height, or none if it can't hold a cup.
pub fn parts(scene: Scene, row: Int, column: Int) -> (Int, Int, Int)? {
  border = scene.layout.margin + scene.layout.cup_radius
  if not is_inside(scene, border, row, column) { return none }
  depth = try measured(scene, row, column)
  (
    flatness(scene, row, column, depth),
    clearance(scene, row, column),
    height(scene, row, column, depth),
  )
}

pub fn score(scene: Scene, row: Int, column: Int) -> Int? {
  (flat, clear, high) = try parts(scene, row, column)
  flat * (3000 + 2 * clear + 5 * high) / 10_000
}

// Each candidate's row, column and score, best first.
pub fn ranking(scene: Scene) -> List<(Int, Int, Int)> {
  radius = scene.layout.cup_radius
  var points = List<(Int, Int, Int)>()
  for row in 0..scene.layout.height {
    for column in 0..scene.layout.width {
      if row % radius != 0 or column % radius != 0 { continue }
      points.push((row, column, score(scene, row, column) else continue))
    }
  }

  points.sort_by(((row, column, earned)) => (-earned, row, column))
  points.truncate(256)
  points
}

// Each surface's rows and columns, in order. Surfaces are in the order of their first pixels.
pub fn surfaces(scene: Scene, floor_mm: Int) -> List<List<(Int, Int)>> {
  var left = Map<(Int, Int), Int>()
  for row in 0..scene.layout.height {
    for column in 0..scene.layout.width {
      if not is_inside(scene, scene.layout.margin, row, column) { continue }
      depth = micrometers(scene, row, column) else continue
      if depth / 1000 < floor_mm { left[(row, column)] = depth }
    }
  }

  var found = List<List<(Int, Int)>>()
  for start in left.keys() {
    start_depth = left.swap_remove(start) else continue
    var members: List<((Int, Int), Int)> = [(start, start_depth)], next = 0
    while next < members.size {
      ((row, column), depth) = members[next]
      next += 1
      for side in [(row - 1, column), (row + 1, column), (row, column - 1), (row, column + 1)] {
        if left.get(side) is some(other) and -5000 < other - depth < 5000 {
          members.push((side, other))
          _ = left.swap_remove(side)
        }
      }
    }

    found.push(members.map(((place, _)) => place).sorted())
  }

  found
}

// The pick's row, column and depth, and the item's score and area.
pub type Item = (Int, Int, Int, Int, Int)

fn item(scene: Scene, surface: [(Int, Int)]) -> Item? {
  (radius, members, area) = (scene.layout.cup_radius, Set.of(surface), surface.size)
  var usable = List<(Int, Int, Int, Int)>()
  for (row, column) in surface {
    if row % radius != 0 or column % radius != 0 { continue }
    (flat, _, _) = parts(scene, row, column) else continue
    earned = score(scene, row, column) else continue
    var cup = Set<(Int, Int)>()
    for down in -radius..=radius {
      for right in -radius..=radius { cup.add((row + down, column + right)) }
    }

    if earned > 0 and members.has_all(cup) { usable.push((row, column, flat, earned)) }
  }

  best = try usable.map(((_, _, _, earned)) => earned).max()
  flattest = try usable.map(((_, _, flat, _)) => flat).max()
  (center_row, center_column) = (surface.sum(it => it.0) / area, surface.sum(it => it.1) / area)
  usable.retain(((_, _, flat, _)) => flattest - flat <= 200)
  usable.sort_by(((r, c, _, _)) => ((r - center_row).pow(2) + (c - center_column).pow(2), r, c))
  (row, column, _, _) = usable[0]
  (row, column, try micrometers(scene, row, column), best, area)
}

// The listed items, and the counts of floor, missing and other pixels.
pub fn contents(scene: Scene, floor_mm: Int) -> (List<Item>, (Int, Int, Int)) {
  var items = List<Item>(), floor = 0, missing = 0, other = 0
  for surface in surfaces(scene, floor_mm) {
    if item(scene, surface) is some(found) { items.push(found) } else { other += surface.size }
  }

  items.sort_by(((row, column, _, earned, _)) => (-earned, row, column))
  while items.size > 64 and items.pop() is some((_, _, _, _, area)) { other += area }

  for row in 0..scene.layout.height {
    for column in 0..scene.layout.width {
      if not is_inside(scene, scene.layout.margin, row, column) { continue }
      depth = micrometers(scene, row, column)
      if depth is none { missing += 1 }
      if depth is some(found) and found / 1000 >= floor_mm { floor += 1 }
    }
  }

  (items, (floor, missing, other))
}
