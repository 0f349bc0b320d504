// The routes that show a bin to its controllers. Any cell that's signed in may read any bin.
import error
import json { Json }
import server/http { Request, SignedIn }
import server/updates
import server/verbs { Verbs }
import ./items { Item, Rest }
import ./scenes { SceneNumber }
import ./state { Bin, BinId, database }

pub fn add_routes(edit router: http.Router<Text>) {
  router.read("GET /bins/:bin/ranking", show_ranking)
  router.read("GET /bins/:bin/items", show_items)
  router.stream("GET /bins/:bin/events", watch_ranking)
}

// Only the items route gives `no_floor`, in place of `ranked`.
type Status = scoring | ranked | refused | no_floor

fn status_of(stored: Bin) -> Status {
  match stored {
    :waiting(_) => :scoring
    :ranked(_) => :ranked
    :refused(_) => :refused
  }
}

data Point { row: Int, column: Int, score: Int }
data RankingReply is Json { bin: Text, scene: SceneNumber, status: Status, candidates: List<Point> }

fn show_ranking(_: SignedIn<Text>, bin: BinId) -> RankingReply {
  reply_for(bin, error.found(database.state().bins.get(bin)))
}

fn reply_for(bin: BinId, stored: Bin) -> RankingReply {
  // A controller gets the whole stored ranking in its order, and no points until there is one.
  claim result.bin == bin and result.scene == stored.scene_number()
  claim if stored is :ranked(ranked) {
    result.status is :ranked
      and result.candidates.size == ranked.ranking.candidates.size
      and every i, point in ranked.ranking.candidates {
        sent = result.candidates[i]
        sent.row == point.row and sent.column == point.column and sent.score == point.score
      }
  } else {
    result.status == (if stored is :refused(_) { :refused } else { :scoring })
      and result.candidates.is_empty()
  }

  (scene, status) = (stored.scene_number(), status_of(stored))
  :ranked(ranked) = stored else return RankingReply { bin, scene, status, candidates: [] }
  candidates =
    ranked.ranking.candidates.map(it => Point { row: it.row, column: it.column, score: it.score })

  RankingReply { bin, scene, status, candidates }
}

data ItemsReply {
  bin: Text,
  scene: SceneNumber,
  status: Status,
  items: List<Item> = [],
  rest: Rest? = none,
}

ItemsReply is Json { writes_null = true }

fn show_items(_: SignedIn<Text>, bin: BinId) -> ItemsReply {
  items_reply_for(bin, error.found(database.state().bins.get(bin)))
}

fn items_reply_for(bin: BinId, stored: Bin) -> ItemsReply {
  // A controller gets all of the items that were stored with the ranking, and none until then.
  claim result.bin == bin and result.scene == reply_for(bin, stored).scene
  claim if stored is :ranked(ranked) and ranked.ranking.contents is some(contents) {
    result.status is :ranked and result.items == contents.items and result.rest == contents.rest
  } else {
    result.items.is_empty() and result.rest is none and match reply_for(bin, stored).status {
      :scoring => result.status is :scoring
      :refused => result.status is :refused
      :ranked => result.status is :no_floor
      :no_floor => false
    }
  }

  (scene, status) = (stored.scene_number(), status_of(stored))
  :ranked(ranked) = stored else return ItemsReply { bin, scene, status }
  contents = ranked.ranking.contents else return ItemsReply { bin, scene, status: :no_floor }
  ItemsReply { bin, scene, status, items: contents.items, rest: contents.rest }
}

// A controller may start listening before the bin's first scene. A bin never returns to an earlier
// number and status, so no change can be undone between two looks and go unreported.
fn watch_ranking(cell: SignedIn<Text>, edit out: http.Stream, bin: BinId, request: Request) {
  updates.notify_on_change(request, cell.id, edit out, () => {
    progress = database.state().bins.read(bin, it => (it.scene_number(), status_of(it)))
    some(progress)  // A plain none would end the stream.
  })
}
