// What the routes show for scenes that are uploaded with and without `fill_holes`.
import server/scenarios { Reply, becomes_true, kill, start }
import ./clients { cell, expect_error, fetch, is_ranked, rank_in }
import ./plain
import ./samples { Block, big, bin_with, filling, hole, usual }
import ./scenes { Layout, Scene, SceneNumber }
import ./servers { with_slow_jobs }

with scenarios

// The big box, with these pixels changed.
fn box_with(changes: [Block], number: SceneNumber, layout: Layout = filling) -> Scene {
  bin_with([big] + changes, layout, number)
}

// Sends a scene of the usual layout, with this at the end of its query.
fn send(scene: Scene, option: Str, bin: Str = "H") -> Reply {
  path = "/bins/{bin}/scenes/{scene.number}?width=64&height=48&margin=2&floor_mm=990{option}"
  cell("north").call_with_bytes("PUT", path, scene.depths)
}

// The box is the only item, and its pick is in row 16. `rest` is (floor, missing, other).
fn expect_box(column: Int, area: Int, rest: (Int, Int, Int), bin: Str = "H") {
  expect fetch(bin, "items").json_at("items")
    == "[\{\"row\":16,\"column\":{column},\"depth_um\":875000,\"score\":887,\"area\":{area}}]"
  expect counts(bin) == rest
}

fn counts(bin: Str = "H") -> (Int, Int, Int) {
  reply = fetch(bin, "items")
  (reply.int_at("rest.floor"), reply.int_at("rest.missing"), reply.int_at("rest.other"))
}

fn candidates(bin: Str = "H") -> List<(Int, Int, Int)> {
  reply = fetch(bin, "ranking")
  List.filled_by(reply.int_at("candidates.size"), i => {
    at = "candidates.{i}"
    (reply.int_at("{at}.row"), reply.int_at("{at}.column"), reply.int_at("{at}.score"))
  })
}

// The bin shows just what it would for a box that has nothing missing.
fn expect_whole_box() {
  expect candidates() == plain.ranking(bin_with([big]))
  expect_box(column: 20, area: 425, rest: (2215, 0, 0))
}

test "one dropped pixel changes nothing with fill_holes, with or without a floor" {
  with_slow_jobs(1s, () => {
    rank_in("H", box_with([], 1))
    expect_whole_box()
    rank_in("H", box_with([hole(15, 19)], 2))
    expect_whole_box()
    rank_in("H", box_with([hole(15, 19)], 3, usual))
    expect_box(column: 24, area: 424, rest: (2215, 1, 0))

    rank_in("H", box_with([hole(15, 19)], 4, Layout { ..filling, floor_mm: none }))
    expect candidates() == plain.ranking(bin_with([big]))
    expect fetch("H", "items").text_at("status") == "no_floor"
  })
}

test "two missing pixels stay if they share a side, and are filled if they meet at a corner" {
  with_slow_jobs(1s, () => {
    rank_in("H", box_with([hole(15, 18), hole(15, 19)], 5))
    expect_box(column: 24, area: 423, rest: (2215, 2, 0))
    rank_in("H", box_with([hole(15, 19), (14, 14, 18, 18, F64.nan())], 6))
    expect_whole_box()
  })
}

test "a hole beside a dent gets the mean depth, unless the dent is 5 mm deep" {
  with_slow_jobs(1s, () => {
    shallow = box_with([hole(16, 19), (15, 15, 19, 19, 0.8798828125)], 7)
    expect shallow.depth_at(16, 19) == 876_220
    rank_in("H", shallow)
    expect candidates().has((20, 20, 779))
    expect_box(column: 24, area: 425, rest: (2215, 0, 0))

    rank_in("H", box_with([hole(16, 19), (15, 15, 19, 19, 0.88037109375)], 8))
    expect candidates().has((20, 20, 0))
    expect_box(column: 24, area: 423, rest: (2215, 1, 1))
  })
}

test "a hole in the floor is filled, but not one at a box's rim or beside the margin" {
  with_slow_jobs(1s, () => {
    rank_in("H", box_with([hole(35, 45), hole(8, 19), hole(2, 45)], 9))
    expect_box(column: 20, area: 424, rest: (2214, 2, 0))
  })
}

// Each of the box's 96 pixels whose row and column are both odd is missing.
fn riddled_box(number: SceneNumber) -> Scene {
  box_with(List.filled_by(96, i => hole(9 + 2 * (i / 12), 9 + 2 * (i % 12))), number)
}

test "fill_holes=0 is the same as none, and a waiting scene keeps fill_holes=1 through a crash" {
  with_slow_jobs(1s, () => {
    expect send(riddled_box(10), "&fill_holes=0").status() == 202
    expect becomes_true(2s, () => is_ranked("H", 10))
    expect fetch("H", "items").json_at("items") == "[]" and counts() == (2215, 96, 329)
    expect send(riddled_box(10), "").status() == 202

    expect send(riddled_box(11), "&fill_holes=1").status() == 202
    if each(false, true) {
      expect fetch("H", "ranking").text_at("status") == "scoring"
      kill()
      start([])
    }

    expect becomes_true(2s, () => is_ranked("H", 11))
    expect_whole_box()
  })
}

test "fill_holes is part of the scene, and any value but 0 or 1 gets 400" {
  with_slow_jobs(1s, () => {
    rank_in("H", riddled_box(11))
    shown = fetch("H", "items").body
    expect send(riddled_box(11), "&fill_holes=1").status() == 202
      and fetch("H", "items").body == shown

    for option in ["&fill_holes=0", ""] {
      expect_error(send(riddled_box(11), option), 409, "number_reused")
      expect fetch("H", "items").body == shown
    }

    for value in ["=2", "=true", "=", "", "=-1", "=01", "=%2B1", "=1.0", "=1&fill_holes=0"] {
      refused = send(riddled_box(12), "&fill_holes{value}")
      expect refused.status() == 400 and refused.text_at("message").contains("fill_holes")
      expect fetch("H", "items").body == shown
    }
  })
}

// The last release without `fill_holes` wrote this. Both of its bins have the scene below.
const journal_before_filling: [u8] = embed "before_filling.journal"

test "data from before fill_holes opens, and its scenes aren't filled" {
  files = [("old/state.0", "".bytes), ("old/state.1", journal_before_filling)]
  with_slow_jobs(1s, ["DATA=old"], files, () => {
    (scene, bin) = (box_with([hole(15, 19)], 2, usual), each("ranked", "waiting"))
    expect fetch(bin, "ranking").text_at("status")
      == if bin == "ranked" { "ranked" } else { "scoring" }
    expect becomes_true(2s, () => is_ranked(bin, 2))

    for option in ["", "&fill_holes=0"] { expect send(scene, option, bin).status() == 202 }
    expect_error(send(scene, "&fill_holes=1", bin), 409, "number_reused")

    expect candidates(bin) == plain.ranking(scene)
    expect_box(column: 24, area: 424, rest: (2215, 1, 0), bin: bin)
  })
}
