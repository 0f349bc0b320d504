// What a bin shows once the server has turned its newest scene away.
import server/scenarios { becomes_true, checkpoint, kill, start, wait }
import ./clients {
  cell, expect_error, expect_flat_ranking, expect_no_points, is_ranked, top_up_backlog, upload,
}
import ./samples { flat }
import ./servers { with_slow_jobs }

with scenarios

test "a scene that gets 429 withdraws the old ranking, and its number may be sent again" {
  var fillers = 0
  with_slow_jobs(3s, ["WORKERS=2"], () => {
    (east, south) = (cell("east"), cell("south"))
    expect upload(east, "A", flat(5)).status() == 202
    expect_flat_ranking("A", 5)
    before_kill = south.stream("/bins/A/events")
    expect before_kill.read_for(200ms).size == 1

    top_up_backlog("east", edit fillers)
    refusal = upload(east, "A", flat(7))
    expect_error(refusal, 429, "backlog_full")
    expect refusal.header("retry-after") == "1" and not refusal.contains("x-partly-done")
    expect_no_points("A", 7, "refused")
    expect before_kill.next(200ms).header("event") == "changed"

    // That lasts, and keeps a late scene out.
    kill()
    start([])
    expect_no_points("A", 7, "refused")
    late = upload(south, "A", flat(6))
    expect_error(late, 409, "stale_scene")
    expect late.text_at("message") == "the bin is at scene 7"

    // A second refusal changes nothing.
    live = south.stream("/bins/A/events")
    expect live.read_for(200ms).size == 1
    top_up_backlog("east", edit fillers)
    expect_error(upload(east, "A", flat(7)), 429, "backlog_full")
    expect live.read_for(2s).is_empty()
    expect_no_points("A", 7, "refused")

    // The first upload of that number to be accepted is its scene, whatever its pixels.
    expect upload(south, "A", flat(7, meters: 2.0)).status() == 202
    expect live.next(200ms).header("event") == "changed"
    expect_no_points("A", 7, "scoring")
    expect_flat_ranking("A", 7)
    expect_error(upload(south, "A", flat(7)), 409, "number_reused")

    // None of these is turned away for lack of room, so the ranking stays.
    top_up_backlog("east", edit fillers)
    expect upload(east, "A", flat(7, meters: 2.0)).status() == 202
    expect is_ranked("A", 7)
    expect_error(upload(east, "A", flat(4)), 409, "stale_scene")
    expect is_ranked("A", 7)
    path = "/bins/A/scenes/8?width=64&height=48&margin=2"
    expect_error(east.call_with_bytes("PUT", path, flat(8).depths[1..]), 400, "wrong_size")
    expect is_ranked("A", 7)
  })
}

test "a job that's running when a newer scene gets 429 throws its result away" {
  var fillers = 0
  with_slow_jobs(3s, ["WORKERS=2"], () => {
    since = checkpoint()
    expect upload(cell("south"), "B", flat(1)).status() == 202
    wait(1s)
    top_up_backlog("east", edit fillers)
    expect_error(upload(cell("east"), "B", flat(2)), 429, "backlog_full")
    expect becomes_true(3s, () => since.was_logged("discarded a ranking of scene 1"))
    expect_no_points("B", 2, "refused")
  })
}

test "a bin's first scene may be refused, and a higher number then works as ever" {
  var fillers = 0
  with_slow_jobs(3s, ["WORKERS=2"], () => {
    top_up_backlog("east", edit fillers)
    expect_error(upload(cell("east"), "C", flat(3)), 429, "backlog_full")
    expect_no_points("C", 3, "refused")

    wait(1m)
    expect_no_points("C", 3, "refused")
    expect upload(cell("east"), "C", flat(4)).status() == 202
    expect_flat_ranking("C", 4)
  })
}
