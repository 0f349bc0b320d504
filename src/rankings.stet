// A scene's best suction points, in order.
import server/store
import ./scenes { Scene, SceneNumber }
import ./scoring { Score }

pub const max_candidates = 256

pub data Candidate { row: Int, column: Int, score: Score }

fn Candidate.outranks(self, other: Candidate) -> Bool {
  if @score != other.score { return @score > other.score }
  if @row != other.row { @row < other.row } else { @column < other.column }
}

// Only `rank` makes one, so `scene_number` is that of the scene that was scored.
pub type Ranking {
  pub readonly scene_number: SceneNumber,
  pub readonly candidates: List<Candidate>,
}

pub Ranking is store.Row

pub fn rank(scene: Scene) -> Ranking {
  var candidates = find_candidates(scene)
  candidates.sort_with((a, b) => a.outranks(b))

  // This is a copy, so that a stored ranking doesn't hold on to the whole list's memory.
  Ranking { scene_number: scene.number, candidates: copy candidates.first_items(max_candidates) }
}

// Tries the points whose row and column are multiples of the cup's radius. So a larger cup has more
// pixels under it but fewer points, and the work stays in step with the scene's size.
fn find_candidates(scene: Scene) -> List<Candidate> {
  spacing = scene.layout.cup_radius
  var found = List<Candidate>()
  for row in 0..scene.layout.height by spacing {
    for column in 0..scene.layout.width by spacing {
      score = scoring.score_at(scene, row, column) else continue
      found.push(Candidate { row, column, score })
    }
  }

  found
}
