// Lemmas about chains of steps, for the proofs in surfaces.stet and items.stet.
import ./pixels { Pixel, PixelSet }
import ./scenes { Scene }
import ./stated { Steps, has_chain, is_on_surface, is_step, on_same_surface }

// Whether the set has all of each surface that it has any of.
pub spec fn is_closed(scene: Scene, floor_mm: Int, set: PixelSet) -> Bool {
  every from: Pixel {
    every to: Pixel {
      if set.contains(from) and is_step(scene, floor_mm, from, to) { set.contains(to) }
    }
  }
}

proof fn joined_by(scene: Scene, floor_mm: Int, from: Pixel, to: Pixel, steps: Steps) {
  require has_chain(scene, floor_mm, from, to, steps.count)
  claim on_same_surface(scene, floor_mm, from, to)
}

pub proof fn starts(scene: Scene, floor_mm: Int, pixel: Pixel) {
  require is_on_surface(scene, floor_mm, pixel)
  claim on_same_surface(scene, floor_mm, pixel, pixel)
}

pub proof fn extends(scene: Scene, floor_mm: Int, from: Pixel, last: Pixel, to: Pixel) {
  require on_same_surface(scene, floor_mm, from, last), is_step(scene, floor_mm, last, to)
  claim on_same_surface(scene, floor_mm, from, to)

  prove every steps: Steps {
    if has_chain(scene, floor_mm, from, last, steps.count) {
      on_same_surface(scene, floor_mm, from, to)
    }
  } by {
    joined_by(scene, floor_mm, from, to, Steps { count: max(steps.count, 0) + 1 })
  }
}

// Walks a chain back to its start, and extends another that ends at either of its ends.
proof fn follows(scene: Scene, floor_mm: Int, other: Pixel, from: Pixel, to: Pixel, steps: Int) {
  decreases max(steps, 0)
  require has_chain(scene, floor_mm, from, to, steps)
  claim on_same_surface(scene, floor_mm, other, from) == on_same_surface(scene, floor_mm, other, to)

  if steps <= 0 { return }
  prove every last: Pixel {
    if is_step(scene, floor_mm, last, to) and has_chain(scene, floor_mm, from, last, steps - 1) {
      on_same_surface(scene, floor_mm, other, from) == on_same_surface(scene, floor_mm, other, to)
    }
  } by {
    follows(scene, floor_mm, other, from, last, steps - 1)

    // The last step can be taken in either direction.
    if on_same_surface(scene, floor_mm, other, last) { extends(scene, floor_mm, other, last, to) }
    if on_same_surface(scene, floor_mm, other, to) { extends(scene, floor_mm, other, to, last) }
  }
}

// Two pixels that are each joined to a third are joined to each other.
pub proof fn meet(scene: Scene, floor_mm: Int, first: Pixel, one: Pixel, other: Pixel) {
  require on_same_surface(scene, floor_mm, first, one)
  require on_same_surface(scene, floor_mm, first, other)
  claim is_on_surface(scene, floor_mm, other) and on_same_surface(scene, floor_mm, one, other)

  starts(scene, floor_mm, one)
  prove every steps: Steps {
    if has_chain(scene, floor_mm, first, one, steps.count) {
      on_same_surface(scene, floor_mm, one, first)
    }
  } by {
    follows(scene, floor_mm, one, first, one, steps.count)
  }

  prove every steps: Steps {
    if has_chain(scene, floor_mm, first, other, steps.count) {
      on_same_surface(scene, floor_mm, one, other)
    }
  } by {
    follows(scene, floor_mm, one, first, other, steps.count)
  }
}

proof fn stays(scene: Scene, floor_mm: Int, set: PixelSet, from: Pixel, to: Pixel, steps: Int) {
  decreases max(steps, 0)
  require is_closed(scene, floor_mm, set), has_chain(scene, floor_mm, from, to, steps)
  claim set.contains(from) == set.contains(to)

  if steps <= 0 { return }
  prove every last: Pixel {
    if is_step(scene, floor_mm, last, to) and has_chain(scene, floor_mm, from, last, steps - 1) {
      set.contains(from) == set.contains(to)
    }
  } by {
    stays(scene, floor_mm, set, from, last, steps - 1)
    prove is_step(scene, floor_mm, to, last)
  }
}

// No chain leaves or enters a closed set.
pub proof fn parted(scene: Scene, floor_mm: Int, set: PixelSet, from: Pixel, to: Pixel) {
  require is_closed(scene, floor_mm, set), set.contains(from) != set.contains(to)
  claim not on_same_surface(scene, floor_mm, from, to)

  prove every steps: Steps {
    if has_chain(scene, floor_mm, from, to, steps.count) { false }
  } by {
    stays(scene, floor_mm, set, from, to, steps.count)
  }
}
