// The server as a whole: how it starts, and that a scene is ranked through races and faults.
import io
import tasks
import server/scenarios {
  anonymous, becomes_true, checkpoint, count_writes_containing, kill, power_loss, start, wait,
}
import ./clients { cell, expect_error, fetch, is_ranked, rank_in, upload }
import ./samples { empty_bin, flat, scene_of, square, tiny }
import ./scenes { Layout, Scene, SceneNumber }
import ./servers { cell_tokens, with_server }

with scenarios

// The last release without `floor_mm` wrote this. Both of its bins have `empty_bin(1)`.
const journal_before_floors: [u8] = embed "before_floors.journal"

test "data from before there were floors opens, and its scenes have none" {
  files = [("old/state.0", "".bytes), ("old/state.1", journal_before_floors)]
  with_server(["DATA=old"], files, () => {
    (north, bin) = (cell("north"), each("ranked", "waiting"))
    expect becomes_true(1s, () => is_ranked(bin, 1))
    expect north.get("/bins/{bin}/ranking").json_at("candidates")
      == `[{"row":2,"column":2,"score":300}]`
    expect north.get("/bins/{bin}/items").text_at("status") == "no_floor"

    expect upload(north, bin, empty_bin(1)).status() == 202
    with_floor = flat(1, Layout { ..tiny, floor_mm: 990 })
    expect_error(upload(north, bin, with_floor), 409, "number_reused")
  })
}

test "the server doesn't start with a short token, or show it, or touch its data" {
  with_server(() => {
    rank_in("a", empty_bin(1), limit: 1s)
    kill()

    (since, writes) = (checkpoint(), count_writes_containing(""))
    listed = each("east:0123456789abcde", "0123456789abcde:east", `{"0123456789abcde":"east"}`)
    start(["CELL_TOKENS={listed}"])
    expect since.exit_codes() == [2] and since.was_logged("each token needs at least 16 bytes")
    expect since.places_reached("0123456789abcde").is_empty() and since.output().is_empty()
    expect writes > 0 and count_writes_containing("") == writes

    start(["CELL_TOKENS=east:[REDACTED]"])
    east = anonymous().with_header("authorization", "Bearer [REDACTED]")
    expect east.get("/bins/a/ranking").text_at("status") == "ranked"
  })
}

test "the server only starts with 1 to 1,024 workers, and otherwise makes no data folder" {
  scenarios.run(main, autostart: false, settings: [cell_tokens, "DATA=fresh"], () => {
    since = checkpoint()
    start(["WORKERS={each("0", "1025", "two")}"])
    expect since.exit_codes() == [2] and since.was_logged("WORKERS")
    expect not io.exists("fresh")

    start(["WORKERS=1024"])
    rank_in("a", flat(1, square))
    expect io.exists("fresh")
  })
}

test "an uploaded scene is ranked at once, and any cell can fetch that after a power loss" {
  with_server(() => {
    expect fetch("a", "ranking").status() == 404
    scene =
      scene_of(Layout { ..tiny, width: 7 }, 3, (_, column) => if column == 6 { 0.0 } else { 1.0 })
    _ = upload(cell("north"), "a", scene)
    expect becomes_true(100ms, () => is_ranked("a", 3))

    power_loss()
    start([])
    expect fetch("a", "ranking").body
      == `{"bin":"a","scene":3,"status":"ranked",`
        + `"candidates":[{"row":2,"column":2,"score":300},{"row":2,"column":4,"score":0}]}`
    expect anonymous().get("/bins/a/ranking").status() == 401
  })
}

// The one candidate that scores above zero is at column 2 × `number`, so a ranking shows which
// scene it really came from.
fn marked_scene(number: SceneNumber) -> Scene {
  scene_of(Layout { ..tiny, width: 11 }, number, (_, column) => {
    if (column - 2 * number).abs() <= 2 { 1.0 } else { 0.0 }
  })
}

fn has_marked_ranking(bin: Str, number: SceneNumber) -> Bool {
  is_ranked(bin, number)
    and cell("north").get("/bins/{bin}/ranking").int_at("candidates.0.column") == 2 * number
}

// With `only: []` there are no faults, and just the order of the server's tasks changes.
test "when cells race to upload one bin, the highest scene's ranking wins" {
  with_server(() => {
    simulate(only: [], () => {
      uploads = [("north", 2), ("south", 4), ("north", 1), ("south", 3)]
      _ = tasks.map(uploads, ((name, number)) => upload(cell(name), "a", marked_scene(number)))
      wait(1s)
    })

    expect has_marked_ranking("a", 4)
  })
}

// Each run has a different fault: a crash, a power loss, a full disk or a failed sync.
test "whatever fails, an accepted scene is ranked unless a newer one is ranked or refused" {
  with_server(() => {
    replies = simulate(() => {
      sent = tasks.map_index(2, i => upload(cell("north"), "a", marked_scene(i + 1)))
      wait(100ms)
      sent
    })

    if replies[1].end is :status(202) {
      expect becomes_true(1m, () => has_marked_ranking("a", 2))
    } else if replies[0].end is :status(202) {
      // A full disk may still have had room for scene 2's number. Its 507 may also have been lost.
      may_be_refused = replies[1].end is :status(507) or replies[1].end is not :status(_)
      refused = `{"bin":"a","scene":2,"status":"refused","candidates":[]}`
      expect becomes_true(1m, () => {
        has_marked_ranking("a", 1)
          or has_marked_ranking("a", 2)
          or may_be_refused and cell("north").get("/bins/a/ranking").body == refused
      })
    }

    // A cell that got no answer sends its scene again.
    expect upload(cell("north"), "a", marked_scene(2)).status() == 202
    expect becomes_true(1m, () => has_marked_ranking("a", 2))
  })
}
