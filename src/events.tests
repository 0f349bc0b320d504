// What controllers are told on a bin's stream of events.
import server/scenarios { anonymous, wait }
import ./clients { cell, is_ranked, upload }
import ./samples { empty_bin }
import ./servers { with_server, with_slow_jobs }

with scenarios

test "a controller is told when its bin's ranking is stored or withdrawn, and at no other time" {
  with_slow_jobs(1s, ["WORKERS=2"], () => {
    expect anonymous().stream("/bins/a/events").response.status() == 401
    live = cell("south").stream("/bins/a/events")
    expect live.next(200ms).header("event") == "changed"

    for number in [1, 2] {
      _ = upload(cell("north"), "a", empty_bin(number))
      expect live.read_for(200ms).size == 1 and not is_ranked("a", number)
      expect live.read_for(1s).size == 1 and is_ranked("a", number)
    }

    _ = upload(cell("north"), "a", empty_bin(2))
    _ = upload(cell("north"), "a", empty_bin(1))
    _ = upload(cell("north"), "b", empty_bin(1))
    expect live.read_for(5s).is_empty()
  })
}

test "a cell may have 100 streams open, which doesn't limit other cells" {
  with_server(() => {
    (north, south) = (cell("north"), cell("south"))
    streams = List.filled_by(100, i => north.stream("/bins/bin{i % 2}/events"))
    expect streams.all(live => live.response.status() == 200)
    expect north.stream("/bins/other/events").response.status() == 429
    expect south.stream("/bins/bin0/events").response.status() == 200

    // The cell can still upload, and each stream hears of its own bin.
    for live in streams { expect live.next(1s).header("event") == "changed" }
    expect upload(north, "bin0", empty_bin(1)).status() == 202
    wait(2s)
    for i, live in streams { expect live.read_for(0s).is_empty() == (i % 2 == 1) }

    // Closing one makes room for one.
    streams[0].close()
    wait(1s)
    expect north.stream("/bins/other/events").response.status() == 200
    expect north.stream("/bins/other/events").response.status() == 429
  })
}
