// What the items route shows as a bin's scenes come and go.
import server/scenarios { anonymous, becomes_true, kill, start }
import ./clients { cell, expect_error, fetch, fill_backlog, is_ranked, rank_in, upload }
import ./samples { big, bin_with, bin_with_81_boxes, floorless, small, usual }
import ./scenes { Layout }
import ./servers { with_slow_jobs }

with scenarios

fn expect_no_items(number: Int, status: Str) {
  expect fetch("A", "items").body
    == "\{\"bin\":\"A\",\"scene\":{number},\"status\":\"{status}\",\"items\":[],\"rest\":null}"
}

test "an empty bin has no items, though its ranking has points" {
  with_slow_jobs(1s, ["WORKERS=2"], () => {
    expect fetch("A", "items").status() == 404 and anonymous().get("/bins/A/items").status() == 401

    rank_in("A", bin_with([], Layout { ..usual, floor_mm: 1000 }, 0))
    expect fetch("A", "items").body
      == `{"bin":"A","scene":0,"status":"ranked","items":[],`
        + `"rest":{"floor":2640,"missing":0,"other":0}}`
    expect fetch("A", "ranking").int_at("candidates.size") == 117
    expect anonymous().get("/bins/A/items").status() == 401
  })
}

test "items come with the ranking's event, change nothing in it, and outlast a crash" {
  with_slow_jobs(1s, ["WORKERS=2"], () => {
    rank_in("A", bin_with([big, small], floorless, 1))
    without_floor = fetch("A", "ranking").json_at("candidates")
    live = cell("south").stream("/bins/A/events")
    expect live.read_for(200ms).size == 1

    _ = upload(cell("north"), "A", bin_with([big, small], usual, 2))
    expect live.read_for(200ms).size == 1
    expect_no_items(2, "scoring")
    expect live.read_for(3s).size == 1
    expect fetch("A", "ranking").json_at("candidates") == without_floor
    expect fetch("A", "ranking").json_at("candidates.0") == `{"row":20,"column":20,"score":887}`

    for _ in 0..2 {
      expect fetch("A", "items").body
        == `{"bin":"A","scene":2,"status":"ranked","items":[`
          + `{"row":16,"column":20,"depth_um":875000,"score":887,"area":425},`
          + `{"row":32,"column":48,"depth_um":937500,"score":856,"area":221}],`
          + `"rest":{"floor":1994,"missing":0,"other":0}}`
      kill()
      start([])
    }
  })
}

test "a repeated or faulty upload leaves the items, and a refused one withdraws them" {
  with_slow_jobs(1s, ["WORKERS=2"], () => {
    (north, boxes) = (cell("north"), bin_with_81_boxes(9))
    rank_in("A", boxes)
    listed = fetch("A", "items")
    expect listed.int_at("items.size") == 64 and listed.int_at("rest.other") == 425

    expect upload(north, "A", boxes).status() == 202 and fetch("A", "items").body == listed.body
    for other in [bin_with_81_boxes(9, 991), bin_with_81_boxes(9, none)] {
      expect_error(upload(north, "A", other), 409, "number_reused")
      expect fetch("A", "items").body == listed.body
    }

    for floor in ["floor_mm=0", "floor_mm=100001", "floor_mm=990.5", "floor=990"] {
      path = "/bins/A/scenes/10?width=73&height=73&margin=0&{floor}"
      expect north.call_with_bytes("PUT", path, boxes.depths).status() == 400
      expect fetch("A", "items").body == listed.body
    }

    fill_backlog("north")
    expect upload(north, "A", bin_with_81_boxes(10)).status() == 429
    expect_no_items(10, "refused")
  })
}

test "a scene without a floor is ranked, and doesn't keep the last one's items" {
  with_slow_jobs(1s, ["WORKERS=2"], () => {
    rank_in("A", bin_with([big], usual, 10))
    _ = upload(cell("north"), "A", bin_with([big], floorless, 11))
    expect_no_items(11, "scoring")
    expect becomes_true(2s, () => is_ranked("A", 11))
    expect_no_items(11, "no_floor")
  })
}
