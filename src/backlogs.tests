// When a cell is full: at 32 waiting scenes, or at its share of the memory.
import tasks
import server/scenarios { becomes_true, kill, start, wait }
import ./clients { cell, expect_error, expect_flat_ranking, expect_no_points, upload }
import ./samples { empty_bin, flat, square }
import ./servers { with_slow_jobs }

with scenarios

test "a cell may have 32 scenes waiting, which doesn't limit other cells" {
  with_slow_jobs(5s, ["WORKERS=1"], () => {
    (north, south) = (cell("north"), cell("south"))
    replies = tasks.map_index(40, i => upload(north, "n{i}", empty_bin(5)))
    expect replies.count(reply => reply.status() == 202) == 32
    expect replies.count(reply => reply.status() == 429 and reply.contains("backlog_full")) == 8

    expect upload(south, "s", empty_bin(5)).status() == 202
    expect upload(north, "s", empty_bin(6)).status() == 429

    // It can repeat or replace its own, and add another once one is done.
    own = replies.find_where(reply => reply.status() == 202) else panic("32 were accepted")
    for number in [5, 6] {
      expect upload(north, "n{own}", empty_bin(number)).status() == 202
    }

    expect becomes_true(20s, () => upload(north, "extra", empty_bin(1)).status() == 202)
  })
}

const flat_bytes = 2 * 64 * 48

test "a cell that would pass its share of the memory gets 429, and other cells don't" {
  with_slow_jobs(3s, ["MEMORY={10 * 2 * flat_bytes}"], () => {
    east = cell("east")
    expect upload(east, "A", flat(5)).status() == 202
    expect_flat_ranking("A", 5)

    replies = tasks.map_index(4, i => upload(east, "filler{i}", flat(1)))
    expect replies.map(reply => Int(reply.status())).sorted() == [202, 202, 429, 429]
    refusal = upload(east, "A", empty_bin(7))
    expect_error(refusal, 429, "backlog_full")
    expect refusal.header("retry-after") == "1"
    expect_no_points("A", 7, "refused")
    expect_error(upload(cell("south"), "A", flat(6)), 409, "stale_scene")
    expect upload(cell("south"), "A", flat(7)).status() == 202
  })
}

test "a cell's only waiting scene may be over its share, and be repeated or replaced" {
  with_slow_jobs(3s, ["MEMORY={flat_bytes}"], () => {
    for number in [1, 1, 2] {
      expect upload(cell("east"), "A", flat(number)).status() == 202
    }

    expect_error(upload(cell("east"), "B", empty_bin(1)), 429, "backlog_full")
    expect_flat_ranking("A", 2)
  })
}

// `flat` takes a sixteenth of this limit, as the largest scene does of 256M.
test "a scene that would pass the share drops the one that it replaces, and may be sent again" {
  with_slow_jobs(3s, ["MEMORY={16 * flat_bytes}", "WORKERS=1"], () => {
    east = cell("east")
    expect upload(east, "A", flat(1)).status() == 202
    expect upload(east, "B", flat(1, square)).status() == 202
    expect_error(upload(east, "B", flat(2)), 429, "backlog_full")

    expect_flat_ranking("A", 1)
    wait(5s)
    expect_no_points("B", 2, "refused")
    expect upload(east, "B", flat(2)).status() == 202
    expect_flat_ranking("B", 2)
  })
}

test "scenes that were accepted under a higher limit are all ranked, and may be repeated" {
  with_slow_jobs(3s, ["MEMORY={1 << 30}"], () => {
    bins = ["A", "B", "C"]
    for bin in bins { expect upload(cell("east"), bin, flat(1)).status() == 202 }
    kill()
    start(["MEMORY={flat_bytes}"])
    expect_error(upload(cell("east"), "D", flat(1)), 429, "backlog_full")
    expect upload(cell("east"), "A", flat(1)).status() == 202
    for bin in bins { expect_flat_ranking(bin, 1) }
  })
}
