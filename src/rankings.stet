// A scene's best suction points, in order, and its items if it has a floor.
import server/store
import ./items { Contents }
import ./scenes { Scene, SceneNumber }
import ./scoring { Score }

pub const max_candidates = 256

pub data Candidate { row: Int, column: Int, score: Score }

fn Candidate.outranks(self, other: Candidate) -> Bool {
  if @score != other.score { return @score > other.score }
  if @row != other.row { @row < other.row } else { @column < other.column }
}

// The order of a ranking: by score, highest first, and then by row and by column.
spec fn comes_before(earlier: Candidate, later: Candidate) -> Bool {
  (-earlier.score, earlier.row, earlier.column) < (-later.score, later.row, later.column)
}

// Only `rank` makes one, so `scene_number` is that of the scene that was scored. The items are
// part of it, so they can't be stored or withdrawn without it, or come from another scene.
pub type Ranking {
  pub readonly scene_number: SceneNumber,
  pub readonly candidates: List<Candidate>,
  pub readonly contents: Contents? = none,  // None if the scene has no floor.
}
  // It's sorted by score, highest first, and then by row and by column.
  claim every i in 1..@candidates.size {
    (earlier, later) = (@candidates[i - 1], @candidates[i])
    (-earlier.score, earlier.row, earlier.column) <= (-later.score, later.row, later.column)
  }

pub Ranking is store.Row

// Whether this is one of the points that are tried, with its own score.
spec fn is_candidate(scene: Scene, point: Candidate) -> Bool {
  point.row % scene.layout.cup_radius == 0
    and point.column % scene.layout.cup_radius == 0
    and scoring.can_hold_cup(scene, point.row, point.column)
    and scoring.score_at(scene, point.row, point.column) == point.score
}

pub fn rank(scene: Scene) -> Ranking {
  // No scene can make its job fail over and over, or keep a worker for good.
  claim never panics
  claim terminates

  claim result.scene_number == scene.number
  claim every point in result.candidates { is_candidate(scene, point) }
  claim every point in result.candidates {
    scene.is_measured(point.row, point.column)
      and scene.layout.is_clear_of(scene.layout.margin, point.row, point.column)
      and 0 <= point.score <= 1000
  }

  // No place is listed twice.
  claim result.candidates.all_distinct(point => (point.row, point.column))

  // A cell is never told that there's nothing to pick while there is, or sent to a worse point
  // because a better one was left out. A tie for the last place goes by row and then by column.
  claim every point: Candidate {
    if is_candidate(scene, point) and not result.candidates.has(point) {
      result.candidates.size == 256 and comes_before(result.candidates[255], point)
    }
  }

  claim result.candidates.size <= 256

  // The items are those of this scene, with its own floor.
  claim if scene.layout.floor_mm is some(floor_mm) {
    identical(result.contents, some(items.find(scene, floor_mm)))
  } else {
    result.contents is none
  }

  contents = scene.layout.floor_mm.map(floor_mm => items.find(scene, floor_mm))
  Ranking { scene_number: scene.number, candidates: best_candidates(scene), contents }
}

// Tries the points whose row and column are multiples of the cup's radius. So a larger cup has more
// pixels under it but fewer points, and the work stays in step with the scene's size.
fn best_candidates(scene: Scene) -> List<Candidate> {
  claim is_best_before(scene, scene.layout.height, 0, result)

  var best = List<Candidate>()
  for row in 0..scene.layout.height {
    if row % scene.layout.cup_radius == 0 { try_row(scene, row, edit best) }
  }

  best
}

fn try_row(scene: Scene, row: Int, edit best: List<Candidate>) {
  require 0 <= row < scene.layout.height, row % scene.layout.cup_radius == 0
  proved require is_best_before(scene, row, 0, best)
  claim is_best_before(scene, row + 1, 0, best)

  for column in 0..scene.layout.width {
    invariant is_best_before(scene, row, column, best)

    if column % scene.layout.cup_radius != 0 { continue }
    score = scoring.score_at(scene, row, column) else continue
    keep_if_best(edit best, Candidate { row, column, score })
  }
}

// Whether `best` is the ranking of the points that are tried before this row and column.
spec fn is_best_before(scene: Scene, row: Int, column: Int, best: [Candidate]) -> Bool {
  is_shortlist(best)
    and every point in best {
      is_candidate(scene, point) and (point.row, point.column) < (row, column)
    }
    and every point: Candidate {
      if is_candidate(scene, point) and (point.row, point.column) < (row, column) {
        best.has(point) or is_beaten(point, best)
      }
    }
}

spec fn is_shortlist(best: [Candidate]) -> Bool {
  best.size <= 256 and every j in 0..best.size {
    every i in 0..j { comes_before(best[i], best[j]) }
  }
}

spec fn is_beaten(point: Candidate, best: [Candidate]) -> Bool {
  best.size == 256 and comes_before(best[255], point)
}

// A scene may have two million points, and there may not be memory for them all.
fn keep_if_best(edit best: List<Candidate>, found: Candidate) {
  proved require is_shortlist(best), not best.has(found)
  claim is_shortlist(best)
  claim every point in best { point == found or (old best).has(point) }
  claim every point: Candidate {
    if point == found or (old best).has(point) or is_beaten(point, old best) {
      best.has(point) or is_beaten(point, best)
    }
  }

  if best.size == max_candidates {
    if best[max_candidates - 1].outranks(found) { return }
    best.truncate(max_candidates - 1)
  }

  best.insert(best.partition_point(point => point.outranks(found)), found)
}
