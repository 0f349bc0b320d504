// How the workers deal with stale jobs, failed jobs and several cells' backlogs.
import sim
import server/scenarios {
  becomes_true, checkpoint, consistently, kill, set_disk_fault, start, wait,
}
import ./clients { cell, fetch, fill_backlog, is_ranked, top_up_backlog, upload }
import ./main { serve }
import ./samples { empty_bin }
import ./servers

with scenarios

// Scene number n takes n seconds, except that those from 100 up take none. Scene 0 panics in the
// server's first five seconds.
fn main() {
  started = Clock.now()
  serve(scene => {
    Log.line("scoring scene {scene.number}")
    if scene.number == 0 and Clock.now() < started + 5s { panic("the test's scorer is broken") }
    if scene.number < 100 { _ = tasks.sleep(1s * scene.number) }
    rankings.rank(scene)
  })
}

fn with_workers(count: Int, scenario: fn()) { servers.run(main, ["WORKERS={count}"], scenario) }

test "a job that ends while a newer scene is being scored stores nothing" {
  with_workers(2, () => {
    since = checkpoint()
    _ = upload(cell("north"), "a", empty_bin(2))
    wait(1s)
    _ = upload(cell("north"), "a", empty_bin(5))
    wait(2s)
    expect since.was_logged("discarded a ranking of scene 2")
    reply = fetch("a", "ranking")
    expect reply.body == `{"bin":"a","scene":5,"status":"scoring","candidates":[]}`
    expect becomes_true(4s, () => is_ranked("a", 5))
  })
}

test "a job that ends after a newer scene's job doesn't replace its ranking" {
  with_workers(2, () => {
    since = checkpoint()
    _ = upload(cell("north"), "a", empty_bin(3))
    wait(1s)
    _ = upload(cell("south"), "a", empty_bin(100))
    expect becomes_true(100ms, () => is_ranked("a", 100))
    expect consistently(4s, () => is_ranked("a", 100))
    expect since.was_logged("discarded a ranking of scene 3")
  })
}

test "a scene that's replaced before its turn is never scored" {
  with_workers(1, () => {
    since = checkpoint()
    for (bin, number) in [("busy", 3), ("a", 1), ("a", 2)] {
      _ = upload(cell("north"), bin, empty_bin(number))
      wait(100ms)
    }

    expect becomes_true(6s, () => is_ranked("a", 2))
    expect since.was_logged("scoring scene 2") and not since.was_logged("scoring scene 1")
  })
}

// In order of arrival, the south cell would wait ten seconds.
test "one cell's backlog doesn't hold up another, even after a crash" {
  with_workers(2, () => {
    fill_backlog("north", count: 20)
    _ = upload(cell("south"), "s", empty_bin(1))
    if each(false, true) {
      kill()
      start([])
    }

    expect becomes_true(3s, () => is_ranked("s", 1))
    expect not is_ranked("north19", 1)
    wait(10s)
    for i in 0..20 { expect is_ranked("north{i}", 1) }
  })
}

// Three cells each fill their backlog with scenes that take 3 s.
fn flood() {
  for name in ["north", "east", "dock"] { fill_backlog(name, number: 3) }
}

// The longest that a fourth cell's scene should wait during a flood: for a job that's running, and
// one turn of each other cell. The extra second is for its own upload and ranking.
fn one_round(workers: Int) -> Duration { 3s * 4 / workers + 1s }

test "a quick scene waits for one round of other cells' slow ones, and not for their backlogs" {
  workers = each(1, 2, 4)
  with_workers(workers, () => {
    flood()
    _ = upload(cell("south"), "s", empty_bin(100))
    if each(false, true) {
      kill()
      start([])
    }

    expect becomes_true(one_round(workers), () => is_ranked("s", 100))
  })
}

test "a cell with slow scenes can't keep the workers that another cell's quick ones need" {
  with_workers(2, () => {
    fill_backlog("north", number: 8, count: 10)
    fill_backlog("south", count: 6)

    // The north cell has both workers for 8 s. If they then just took turns, it would be 28 s.
    wait(20s)
    for i in 0..6 { expect is_ranked("south{i}", 1) }
  })
}

test "scenes that were replaced while they waited don't use up their cell's turns" {
  workers = each(1, 2)
  with_workers(workers, () => {
    flood()
    replacer = cell(each("south", "north"))
    for i in 0..10 {
      _ = upload(cell("south"), "s", empty_bin(100 + 2 * i))
      wait(20ms)
      _ = upload(replacer, "s", empty_bin(101 + 2 * i))
      wait(20ms)
    }

    _ = upload(cell("south"), "s", empty_bin(200))
    expect becomes_true(one_round(workers), () => is_ranked("s", 200))
  })
}

test "a cell that captures faster than its turns come still gets them" {
  with_workers(1, () => {
    flood()
    for round in 1..=3 {
      var was_ranked = false
      for second in 0..one_round(1).seconds() {
        number = 100 * round + second
        _ = upload(cell("south"), "s", empty_bin(number))
        wait(1s)
        if is_ranked("s", number) { was_ranked = true }
      }

      expect was_ranked
    }
  })
}

test "a cell with a full backlog gets no more turns than one that has two scenes waiting" {
  with_workers(1, () => {
    fill_backlog("north")
    for name in ["south", "east", "dock"] { fill_backlog(name, count: 2) }

    // That's the job that had started, and two rounds of the four cells.
    wait(9500ms)
    for name in ["south", "east", "dock"] { expect is_ranked("{name}1", 1) }
    expect is_ranked("north2", 1) and not is_ranked("north3", 1)
  })
}

test "a scene that waits in a long line is scored only once" {
  with_workers(2, () => {
    since = checkpoint()
    fill_backlog("north", number: 3, count: 15)
    wait(30s)
    for i in 0..15 { expect is_ranked("north{i}", 3) }
    expect since.log_lines().count(line => line.contains("scoring scene")) == 15
  })
}

test "a ranking that can't be saved is worked out again" {
  with_workers(1, () => {
    _ = upload(cell("north"), "a", empty_bin(1))
    set_disk_fault(:full)
    wait(5s)
    set_disk_fault(:ok)
    expect becomes_true(10s, () => is_ranked("a", 1))
  })
}

// Keeps the north cell at its limit of 32 waiting scenes, for this many seconds.
fn stay_busy(seconds: Int, edit uploads: Int) {
  for _ in 0..seconds {
    top_up_backlog("north", edit uploads)
    wait(1s)
  }
}

test "a failed job is tried again after its cell's 32 scenes, however long that has been busy" {
  with_workers(1, () => {
    var uploads = 0
    stay_busy(120, edit uploads)
    set_disk_fault(:full)
    wait(1500ms)
    set_disk_fault(:ok)

    before_fault = uploads
    stay_busy(10 + 32 + 2, edit uploads)
    for i in 0..before_fault { expect is_ranked("north{i}", 1) }
  })
}

test "a job that panics holds up no other, and is tried again" {
  sim.allow_panics(1)
  with_workers(1, () => {
    _ = upload(cell("north"), "a", empty_bin(0))
    _ = upload(cell("north"), "b", empty_bin(100))
    expect becomes_true(1s, () => is_ranked("b", 100))
    expect not is_ranked("a", 0)
    expect becomes_true(12s, () => is_ranked("a", 0))
  })
}
