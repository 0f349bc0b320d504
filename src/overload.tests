// Cells that capture their bins faster than the workers can score them.
import random
import tasks
import server/scenarios { wait }
import ./clients { cell, cell_tokens, is_ranked, upload }
import ./main { serve }
import ./rankings
import ./samples { scene_of, tiny }
import ./scenes { Layout }

with scenarios

// A scene's margin says how many milliseconds its job takes.
fn main() {
  serve(scene => {
    _ = tasks.sleep(1ms * scene.layout.margin)
    rankings.rank(scene)
  })
}

// When a bin is captured, and the longest that it may go without a ranking. Its senders take turns.
data Camera {
  first: Duration,
  period: Duration,
  patience: Duration,
  senders: List<Text> = ["north"],
}

fn in_turn(bins: Int, gap: Duration) -> List<Camera> {
  List.filled_by(bins, bin => Camera { first: gap * bin, period: gap * bins, patience: 20s })
}

// Each capture's time, bin and number, in order.
fn captures(cameras: [Camera], length: Duration) -> List<(Duration, Int, Int)> {
  var found = List<(Duration, Int, Int)>()
  for bin, camera in cameras {
    var number = 0
    while camera.first + camera.period * number < length {
      found.push((camera.first + camera.period * number, bin, number))
      number += 1
    }
  }

  found.sorted()
}

// A bin is looked at just before each capture. A ranking that's found then may date from as early
// as its scene did, so the time to the next one is counted from there.
fn expect_rankings(workers: Int, job: Duration, cameras: [Camera], length: Duration = 1m) {
  scenarios.run(main, settings: [cell_tokens, "WORKERS={workers}"], () => {
    began = Clock.now()
    var unranked_since = cameras.map(camera => camera.first)
    for (time, bin, number) in captures(cameras, length) {
      camera = cameras[bin]
      if Clock.now() < began + time { wait(began + time - Clock.now()) }
      if number > 0 and is_ranked("{bin}", number - 1) {
        expect time - unranked_since[bin] <= camera.patience
        unranked_since[bin] = time - camera.period
      } else {
        expect time - unranked_since[bin] < camera.patience
      }

      scene = scene_of(Layout { ..tiny, margin: job.ms() }, number, (_, _) => 1.0)
      sender = cell(camera.senders[number % camera.senders.size])
      expect upload(sender, "{bin}", scene).status() == 202
    }

    // Once the captures stop, every bin's last scene is ranked.
    wait(job * (cameras.size + 2))
    for bin in 0..cameras.size {
      expect cell("north").get("/bins/{bin}/ranking").text_at("status") == "ranked"
    }
  })
}

test "under a steady overload, each bin is ranked at least once in any 20 seconds" {
  set_time_limit(120s)
  (workers, job, bins, gap) =
    each((1, 600ms, 8, 400ms), (1, 500ms, 8, 250ms), (4, 600ms, 16, 125ms))
  expect_rankings(workers, job, in_turn(bins, gap))
}

test "under overload, a bin that's captured too fast to be ranked holds up no other" {
  set_time_limit(120s)
  too_fast = Camera { first: 0s, period: 100ms, patience: forever }

  // Its first scene has to be ranked by the time of its second.
  seldom = Camera { first: 20s, period: 20s, patience: 20s }
  expect_rankings(1, 600ms, in_turn(8, 400ms) + [too_fast, seldom])
}

// Periods are whole or half numbers of jobs, so a bin's captures can fall into step with its turns.
test "whatever else is sent, a bin whose captures are three jobs apart keeps being ranked" (
  seed: Int,
) {
  set_time_limit(120s)
  var rng = random.new(seed)
  (job, workers, bins, cells) = (1s, 1 + rng.below(2), 4 + rng.below(6), 1 + rng.below(2))
  senders: List<List<Text>> = [["north"], ["south"], ["north", "south"]]
  (usual, is_even) = (job * (6 + rng.below(5)) / 2, rng.below(2) == 0)
  two_jobs_each = job * (2 * bins * cells / workers + 2)
  cameras = List.filled_by(bins, bin => {
    period = if is_even { usual } else { [job, job * 3, usual, job * 10][rng.below(4)] }
    Camera {
      first: if is_even { usual * bin / bins } else { 100ms * rng.below(30) },
      period,
      patience: if period < job * 3 { forever } else { two_jobs_each + period * 2 },
      senders: senders[rng.below(2 * cells - 1)],
    }
  })

  expect_rankings(workers, job, cameras, length: two_jobs_each + 30s)
}
