// The routes. Any cell that's signed in may use any bin.
import error
import json { Json }
import settings
import server/http { Accepted, Order, Reply, Request, Response, SignedIn }
import server/updates
import server/verbs { Verbs }
import ./items { Item, Rest }
import ./queries { Declared, declared_layout }
import ./refusals
import ./scenes { Scene, SceneNumber }
import ./state { Bin, BinId, Waiting, database }

pub fn add_routes(edit router: http.Router<Text>) {
  router.with(http.Options { max_body: scenes.max_bytes }, group => {
    group.write("PUT /bins/:bin/scenes/:number", upload)
  })

  router.read("GET /bins/:bin/ranking", show_ranking)
  router.read("GET /bins/:bin/items", show_items)
  router.stream("GET /bins/:bin/events", watch_ranking)
}

pub data MemoryLimit { bytes: Size }

data Uploaded is Json { bin: Text, scene: SceneNumber }

fn upload(
  cell: SignedIn<Text>,
  request: Request,
  bin: BinId,
  number: SceneNumber,
  declared: http.Later<Declared>,
  body: http.Body,
) -> Response {
  layout = declared_layout(request, declared)
  scene = request.compute(() => {
    parsed = Scene.from_upload(number, layout, body.bytes)
      else fail error.bad_request("the body needs two bytes for each pixel", code: "wrong_size")
    Frozen.of(parsed)
  })

  // A bin never goes back, so this needs no change, which could be stopped for lack of memory.
  if database.state().newest_number(bin) is some(newest) and number < newest { fail stale(newest) }

  memory_limit = settings.Given<MemoryLimit>.get().bytes
  database.write(request, cell, (state, tx) => {
    waiting = Waiting { cell: tx.user_id, received_at: tx.now, scene }
    match state.receive(bin, waiting, memory_limit) {
      :accepted | :repeated => Accepted(Uploaded { bin, scene: number }).respond()
      :number_reused => fail error.conflict("another scene has that number", code: "number_reused")
      :stale(newest) => fail stale(newest)
      :backlog_full =>
        fail error.new(429, "this cell has too many scenes waiting", code: "backlog_full")
    }
  }) catch e {
    // A write that's refused saves nothing, so this takes a change of its own. If that fails, the
    // cell gets its error and not the 429.
    if e.status == 429 { refusals.save(bin, number) }
    fail e
  }
}

fn stale(newest: SceneNumber) -> error.Error {
  error.conflict("the bin is at scene {newest}", code: "stale_scene")
}

// Answers each request as usual, but notes an upload's bin and number before its body is read.
pub data NotingRefusals {}

pub NotingRefusals is Order<Text> {
  fn answer(self, edit arrived: http.Arrived<Text>, steps: http.OrderSteps<Text>) -> Response {
    usual = http.UsualOrder {}
    (bin, number) = announced_scene(edit arrived) else return usual.answer(edit arrived, steps)
    refusals.save_if_out_of_room(bin, number, () => usual.answer(edit arrived, steps))
  }
}

// Returns none unless this is a cell's upload, and all that comes before its body is well formed.
fn announced_scene(edit arrived: http.Arrived<Text>) -> (BinId, SceneNumber)? {
  if arrived.request().method != "PUT" { return none }

  {
    arrived.require_path()
    route = arrived.require_route()
    arrived.require_caller()
    request = arrived.request()
    layout = declared_layout(request, request.any_sent().read<http.Later<Declared>>())

    // A body that's sent in chunks has no length, and is taken to have the right one.
    size = 2 * layout.width * layout.height
    if size > scenes.max_bytes { return none }
    if request.header("content-length") is some(length) and length.to_int() != size { return none }

    [("bin", bin), ("number", number)] = arrived.values(route) else return none
    (try BinId.of(bin), try SceneNumber.of(try number.to_int()))
  } catch _ {
    none  // The usual order finds the same fault, and answers it.
  }
}

type Status = scoring | ranked | refused

fn status_of(stored: Bin) -> Status {
  match stored {
    :waiting(_) => :scoring
    :ranked(_) => :ranked
    :refused(_) => :refused
  }
}

data Point { row: Int, column: Int, score: Int }
data RankingReply is Json { bin: Text, scene: SceneNumber, status: Status, candidates: List<Point> }

fn show_ranking(_: SignedIn<Text>, bin: BinId) -> RankingReply {
  reply_for(bin, error.found(database.state().bins.get(bin)))
}

fn reply_for(bin: BinId, stored: Bin) -> RankingReply {
  // A controller gets the whole stored ranking in its order, and no points until there is one.
  claim result.bin == bin and result.scene == stored.scene_number()
  claim if stored is :ranked(ranked) {
    result.status is :ranked
      and result.candidates.size == ranked.ranking.candidates.size
      and every i, point in ranked.ranking.candidates {
        sent = result.candidates[i]
        sent.row == point.row and sent.column == point.column and sent.score == point.score
      }
  } else {
    result.status == (if stored is :refused(_) { :refused } else { :scoring })
      and result.candidates.is_empty()
  }

  (scene, status) = (stored.scene_number(), status_of(stored))
  match stored {
    :waiting(_) | :refused(_) => RankingReply { bin, scene, status, candidates: [] }
    :ranked(ranked) => {
      candidates = ranked.ranking.candidates.map(it => Point {
        row: it.row,
        column: it.column,
        score: it.score,
      })

      RankingReply { bin, scene, status, candidates }
    }
  }
}

type ItemsStatus = scoring | ranked | refused | no_floor

data ItemsReply {
  bin: Text,
  scene: SceneNumber,
  status: ItemsStatus,
  items: List<Item> = [],
  rest: Rest? = none,
}

ItemsReply is Json { writes_null = true }

fn show_items(_: SignedIn<Text>, bin: BinId) -> ItemsReply {
  items_reply_for(bin, error.found(database.state().bins.get(bin)))
}

fn items_reply_for(bin: BinId, stored: Bin) -> ItemsReply {
  // A controller gets all of the items that were stored with the ranking, and none until then.
  claim result.bin == bin and result.scene == reply_for(bin, stored).scene
  claim if stored is :ranked(ranked) and ranked.ranking.contents is some(contents) {
    result.status is :ranked and result.items == contents.items and result.rest == contents.rest
  } else {
    result.items.is_empty() and result.rest is none and match reply_for(bin, stored).status {
      :scoring => result.status is :scoring
      :refused => result.status is :refused
      :ranked => result.status is :no_floor
    }
  }

  scene = stored.scene_number()
  match stored {
    :waiting(_) => ItemsReply { bin, scene, status: :scoring }
    :refused(_) => ItemsReply { bin, scene, status: :refused }
    :ranked(ranked) => {
      contents = ranked.ranking.contents else return ItemsReply { bin, scene, status: :no_floor }
      ItemsReply { bin, scene, status: :ranked, items: contents.items, rest: contents.rest }
    }
  }
}

// A controller may start listening before the bin's first scene. A bin never returns to an earlier
// number and status, so no change can be undone between two looks and go unreported.
fn watch_ranking(cell: SignedIn<Text>, edit out: http.Stream, bin: BinId, request: Request) {
  updates.notify_on_change(request, cell.id, edit out, () => {
    progress = database.state().bins.read(bin, it => (it.scene_number(), status_of(it)))
    some(progress)  // A plain none would end the stream.
  })
}
