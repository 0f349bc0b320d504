// A scene's best suction points, in order.
import server/store
import ./scenes { Scene, SceneNumber }
import ./scoring { Score }

pub const max_candidates = 256

pub data Candidate { row: Int, column: Int, score: Score }

fn Candidate.outranks(self, other: Candidate) -> Bool {
  if @score != other.score { return @score > other.score }
  if @row != other.row { @row < other.row } else { @column < other.column }
}

// The order of a ranking: by score, highest first, and then by row and by column.
spec fn comes_before(earlier: Candidate, later: Candidate) -> Bool {
  (-earlier.score, earlier.row, earlier.column) < (-later.score, later.row, later.column)
}

// Only `rank` makes one, so `scene_number` is that of the scene that was scored.
pub type Ranking {
  pub readonly scene_number: SceneNumber,
  pub readonly candidates: List<Candidate>,
}
  // It's sorted by score, highest first, and then by row and by column.
  claim every i in 1..@candidates.size {
    (earlier, later) = (@candidates[i - 1], @candidates[i])
    (-earlier.score, earlier.row, earlier.column) <= (-later.score, later.row, later.column)
  }

pub Ranking is store.Row

// Whether this is one of the points that are tried, with its own score.
spec fn is_candidate(scene: Scene, point: Candidate) -> Bool {
  point.row % scene.layout.cup_radius == 0
    and point.column % scene.layout.cup_radius == 0
    and scoring.can_hold_cup(scene, point.row, point.column)
    and scoring.score_at(scene, point.row, point.column) == point.score
}

pub fn rank(scene: Scene) -> Ranking {
  // No scene can make its job fail over and over, or keep a worker for good.
  claim never panics except [scenes.to_micrometers]
  claim terminates

  claim result.scene_number == scene.number
  claim every point in result.candidates { is_candidate(scene, point) }
  claim every point in result.candidates {
    scene.has_depth(point.row, point.column)
      and scene.layout.is_clear_of(scene.layout.margin, point.row, point.column)
      and 0 <= point.score <= 1000
  }

  // No place is listed twice.
  claim result.candidates.all_distinct(point => (point.row, point.column))

  // A cell is never told that there's nothing to pick while there is, or sent to a worse point
  // because a better one was left out. A tie for the last place goes by row and then by column.
  claim every point: Candidate {
    if is_candidate(scene, point) and not result.candidates.has(point) {
      result.candidates.size == 256 and comes_before(result.candidates[255], point)
    }
  }

  claim result.candidates.size <= 256

  var candidates = find_candidates(scene)
  candidates.sort_with((a, b) => a.outranks(b))

  // This is a copy, so that a stored ranking doesn't hold on to the whole list's memory.
  Ranking { scene_number: scene.number, candidates: copy candidates.first_items(max_candidates) }
}

// Tries the points whose row and column are multiples of the cup's radius. So a larger cup has more
// pixels under it but fewer points, and the work stays in step with the scene's size.
fn find_candidates(scene: Scene) -> List<Candidate> {
  claim every point in result { is_candidate(scene, point) }
  claim every point: Candidate {
    if is_candidate(scene, point) { result.has(point) }
  }

  claim result.all_distinct(point => (point.row, point.column))

  var found = List<Candidate>()
  for row in 0..scene.layout.height {
    invariant every point: Candidate {
      if is_candidate(scene, point) and point.row < row { found.has(point) }
    }

    invariant every point in found { point.row < row }

    if row % scene.layout.cup_radius == 0 { found.append(candidates_in_row(scene, row)) }
  }

  found
}

fn candidates_in_row(scene: Scene, row: Int) -> List<Candidate> {
  require 0 <= row < scene.layout.height, row % scene.layout.cup_radius == 0
  claim every point in result { is_candidate(scene, point) and point.row == row }
  claim result.all_distinct(point => (point.row, point.column))
  claim every point: Candidate {
    if is_candidate(scene, point) and point.row == row { result.has(point) }
  }

  var found = List<Candidate>()
  for column in 0..scene.layout.width {
    invariant every point: Candidate {
      if is_candidate(scene, point) and point.row == row and point.column < column {
        found.has(point)
      }
    }

    invariant every point in found { point.column < column }

    if column % scene.layout.cup_radius != 0 { continue }
    score = scoring.score_at(scene, row, column) else continue
    found.push(Candidate { row, column, score })
  }

  found
}
