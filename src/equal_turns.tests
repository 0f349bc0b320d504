// Compares how much of the workers' time busy cells get, when they upload in different ways.
import random
import tasks
import server/scenarios { checkpoint, wait }
import ./clients { cell, upload }
import ./main { serve }
import ./rankings
import ./samples { flat, tiny }
import ./scenes { Layout }
import ./servers

with scenarios

const cells = ["north", "south", "east", "dock"]

// Every scene takes a second, and its margin says which cell sent it.
fn main() {
  serve(scene => {
    Log.line("scoring for {cells[scene.layout.margin]}")
    _ = tasks.sleep(1s)
    rankings.rank(scene)
  })
}

// A cell goes round its bins, and captures this many every half second, whether or not they're
// ranked. So it always has a scene for its next turn.
data Habit { bins: Int, captures: Int }

fn keep_busy(habits: [Habit], seconds: Int, edit number: Int) {
  for _ in 0..2 * seconds {
    for at, habit in habits {
      for _ in 0..habit.captures {
        number += 1
        scene = flat(number, Layout { ..tiny, margin: at })
        expect upload(cell(cells[at]), "{cells[at]}{number % habit.bins}", scene).status() == 202
      }
    }

    wait(500ms)
  }
}

test "busy cells get equal turns, however many scenes each sends or replaces" (seed: Int) {
  set_time_limit(120s)
  var rng = random.new(seed), number = 0
  workers = 1 + rng.below(2)
  habits = List.filled_by(3 + rng.below(2), _ => {
    Habit { bins: [1, 3, 31][rng.below(3)], captures: [1, 4][rng.below(2)] }
  })

  servers.run(main, ["WORKERS={workers}"], () => {
    keep_busy(habits, 4, edit number)
    since = checkpoint()
    keep_busy(habits, 16, edit number)

    lines = since.log_lines()
    turns = cells[..habits.size].map(name => lines.count(line => line.contains("for {name}")))
    expect turns.sum() >= 15 * workers
    for mine in turns { expect turns.all(theirs => theirs <= mine + workers) }
  })
}
