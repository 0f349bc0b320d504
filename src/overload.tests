// Cells that capture their bins faster than the workers can score them.
import random
import tasks
import server/scenarios { checkpoint, wait }
import ./clients { cell, is_ranked, upload }
import ./main { serve }
import ./rankings
import ./samples { flat, tiny }
import ./scenes { Layout }
import ./servers

with scenarios

// A scene's margin says how many milliseconds its job takes.
fn main() {
  serve(scene => {
    _ = tasks.sleep(1ms * scene.layout.margin)
    Log.line("scored scene {scene.number} at {Clock.now().ms()}")
    rankings.rank(scene)
  })
}

// When a bin is captured, and the longest that it may go without a ranking. Its senders take turns.
data Camera {
  first: Duration,
  period: Duration,
  patience: Duration,
  senders: List<Text> = ["north"],
}

fn in_turn(bins: Int, gap: Duration) -> List<Camera> {
  List.filled_by(bins, bin => Camera { first: gap * bin, period: gap * bins, patience: 20s })
}

// Each capture's time, bin and sender, in order. Its position is its scene number.
fn captures(cameras: [Camera], length: Duration) -> List<(Duration, Int, Text)> {
  var found = List<(Duration, Int, Text)>()
  for bin, camera in cameras {
    var time = camera.first, count = 0
    while time < length {
      found.push((time, bin, camera.senders[count % camera.senders.size]))
      time += camera.period
      count += 1
    }
  }

  found.sorted()
}

// Each ranking's scene number and time. These come from the log, since a fetch would miss one
// that's stored just before its bin's next capture.
fn stored_rankings(log: [Text]) -> Map<Int, Moment> {
  var stored = Map<Int, Moment>()
  for line in log {
    match line.words().list() {
      [.., "scored", "scene", number, "at", ms] => stored[whole(number)] = Moment.from_ms(whole(ms))
      [.., "discarded", _, _, _, "scene", number, _, _, _] =>
        stored.retain((n, _) => n != whole(number))
      else => {}
    }
  }

  stored
}

fn whole(word: Str) -> Int { word.to_int() else panic("the log has a number here") }

fn expect_rankings(workers: Int, job: Duration, cameras: [Camera], length: Duration = 1m) {
  planned = captures(cameras, length)
  servers.run(main, ["WORKERS={workers}"], () => {
    (began, since) = (Clock.now(), checkpoint())
    var newest = Map<Int, Int>()
    for number, (time, bin, sender) in planned {
      if Clock.now() < began + time { wait(began + time - Clock.now()) }
      scene = flat(number, Layout { ..tiny, margin: job.ms() })
      expect upload(cell(sender), "{bin}", scene).status() == 202
      newest[bin] = number
    }

    // Once the captures stop, every bin's last scene is ranked.
    wait(job * (cameras.size + 2))
    for bin, number in newest { expect is_ranked("{bin}", number) }

    var unranked_since = cameras.map(camera => began + camera.first)
    for number, ranked_at in stored_rankings(since.log_lines()) {
      (_, bin, _) = planned[number]
      expect ranked_at - unranked_since[bin] <= cameras[bin].patience
      unranked_since[bin] = ranked_at
    }

    for bin, number in newest { expect unranked_since[bin] > began + planned[number].0 }
  })
}

test "under a steady overload, each bin is ranked at least once in any 20 seconds" {
  set_time_limit(120s)
  (workers, job, bins, gap) =
    each((1, 600ms, 8, 400ms), (1, 500ms, 8, 250ms), (4, 600ms, 16, 125ms))
  expect_rankings(workers, job, in_turn(bins, gap))
}

test "under overload, a bin that's captured too fast to be ranked holds up no other" {
  set_time_limit(120s)
  too_fast = Camera { first: 0s, period: 100ms, patience: forever }
  just_once = Camera { first: 20s, period: 1h, patience: 20s }
  expect_rankings(1, 600ms, in_turn(8, 400ms) + [too_fast, just_once])
}

// Periods are whole or half numbers of jobs, so a bin's captures can fall into step with its turns.
test "whatever else is sent, a bin whose captures are three jobs apart keeps being ranked" (
  seed: Int,
) {
  set_time_limit(120s)
  var rng = random.new(seed)
  (job, workers, bins, cells) = (1s, 1 + rng.below(2), 4 + rng.below(6), 1 + rng.below(2))
  senders: List<List<Text>> = [["north"], ["south"], ["north", "south"]]
  (usual, is_even) = (job * (6 + rng.below(5)) / 2, rng.below(2) == 0)
  two_jobs_each = job * (2 * bins * cells / workers + 2)
  cameras = List.filled_by(bins, bin => {
    period = if is_even { usual } else { [job, job * 3, usual, job * 10][rng.below(4)] }
    Camera {
      first: if is_even { usual * bin / bins } else { 100ms * rng.below(30) },
      period,
      patience: if period < job * 3 { forever } else { two_jobs_each + period },
      senders: senders[rng.below(2 * cells - 1)],
    }
  })

  expect_rankings(workers, job, cameras, length: two_jobs_each + 30s)
}
