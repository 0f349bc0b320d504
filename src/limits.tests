// What an upload gets at the limits on its size, and when the disk, the memory or a shutdown is in
// the way. The scripts in test/ try real sizes and memory.
import runtime
import server/scenarios {
  becomes_true, checkpoint, power_loss, send_sigterm, set_disk_fault, start, write,
}
import ./clients { cell, is_ranked, rank_in, upload, upload_head }
import ./samples { empty_bin, flat, tiny }
import ./scenes { Layout }
import ./servers { with_server }

with scenarios

test "a body over 16 MiB gets 413 before it's sent, and doesn't use up its number" {
  with_server(() => {
    _ = upload(cell("north"), "a", empty_bin(1))
    head = upload_head(2, 4096, 2048, "content-length: 16777217")
    expect write("camera", head, 2s)[0].status() == 413
    expect is_ranked("a", 1)
    expect upload(cell("north"), "a", empty_bin(2)).status() == 202
  })
}

test "on a disk that takes no write at all, an upload gets 507 and its bin stays as it was" {
  with_server(() => {
    north = cell("north")
    rank_in("a", empty_bin(1), limit: 1s)
    live = north.stream("/bins/a/events")
    expect live.read_for(1s).size == 1

    set_disk_fault(:full)
    for bin in ["a", "new"] { expect upload(north, bin, empty_bin(3)).status() == 507 }
    expect is_ranked("a", 1) and north.get("/bins/new/ranking").status() == 404
    expect live.read_for(2s).is_empty()
    live.close()

    set_disk_fault(:ok)
    if each(false, true) {
      power_loss()
      start([])
    }

    expect becomes_true(10s, () => upload(north, "a", empty_bin(2)).status() == 202)
    expect becomes_true(1s, () => is_ranked("a", 2))
  })
}

test "if the disk has room for a scene's number but not its depths, the bin is refused" {
  with_server(() => {
    north = cell("north")
    rank_in("a", empty_bin(1), limit: 1s)

    // The disk fills as the scene is written, which leaves only the store's reserve.
    Disk.write_at.answer_next(:failed(:full))
    large = flat(3, Layout { ..tiny, width: 640, height: 480 })
    expect upload(north, "a", large).status() == 507

    power_loss()
    start([])
    expect north.get("/bins/a/ranking").body
      == `{"bin":"a","scene":3,"status":"refused","candidates":[]}`
  })
}

test "a cell isn't kept waiting for room that nothing will give back" {
  with_server(() => {
    if each(false, true) { set_disk_fault(:full) } else { runtime.simulate_memory_shortage(true) }
    sent_at = Clock.now()
    expect upload(cell("north"), "new", empty_bin(1)).status() == 507
    expect Clock.now() < sent_at + 1s
  })
}

test "a disk error isn't a lack of room, so its bin keeps its ranking" {
  with_server(() => {
    rank_in("a", empty_bin(1), limit: 1s)

    if each(false, true) {
      Disk.write_at.answer_next(:failed(:other))
    } else {
      Disk.sync_yielding.answer_next(:failed(:other))
    }

    expect upload(cell("north"), "a", empty_bin(2)).status() == 503
    expect is_ranked("a", 1)
  })
}

// A container is killed ten seconds after SIGTERM.
test "an upload that a shutdown cuts off doesn't delay it, or change its bin" {
  with_server(() => {
    _ = upload(cell("north"), "a", empty_bin(1))
    head = upload_head(2, 640, 480, "content-length: 614400")
    expect write("camera", head, 1s)[0].end is :gave_up

    since = checkpoint()
    send_sigterm()
    expect becomes_true(9s, () => since.exit_codes() == [0])
    start([])
    expect is_ranked("a", 1)
  })
}

test "the longest bin id, the highest number and the largest settings are taken, and no more" {
  with_server(() => {
    (north, longest, highest) = (cell("north"), "x".repeat(200), 9_007_199_254_740_991)
    layout = Layout { width: 4096, height: 1, margin: 4096, cup_radius: 64 }
    expect upload(north, longest, flat(highest, layout)).status() == 202
    expect becomes_true(1s, () => is_ranked(longest, highest))

    expect upload(north, longest + "x", empty_bin(1)).status() == 404
    expect upload(north, "a%2Fb", empty_bin(1)).status() == 400
    for query in ["margin=4097", "margin=0&cup_radius=65"] {
      path = "/bins/a/scenes/1?width=5&height=5&{query}"
      expect north.call_with_bytes("PUT", path, empty_bin(1).depths).status() == 400
    }
  })
}
