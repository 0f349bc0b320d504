// The route that takes a scene. Any cell that's signed in may upload to any bin.
import error
import json { Json }
import settings
import server/http { Accepted, Request, Response, SignedIn }
import server/verbs { Verbs }
import ./queries { Declared, declared_layout }
import ./refusals
import ./scenes { Scene, SceneNumber }
import ./state { BinId, Waiting, database }

pub fn add_routes(edit router: http.Router<Text>) {
  router.with(http.Options { max_body: scenes.max_bytes }, group => {
    group.write("PUT /bins/:bin/scenes/:number", put_scene)
  })
}

pub data MemoryLimit { bytes: Size }

data Uploaded is Json { bin: Text, scene: SceneNumber }

fn put_scene(
  cell: SignedIn<Text>,
  request: Request,
  bin: BinId,
  number: SceneNumber,
  declared: http.Later<Declared>,
  body: http.Body,
) -> Response {
  layout = declared_layout(request, declared)
  scene = request.compute(() => {
    parsed = Scene.from_upload(number, layout, body.bytes)
      else fail error.bad_request("the body needs two bytes for each pixel", code: "wrong_size")
    Frozen.of(parsed)
  })

  // A bin never goes back, so this needs no change, which could be stopped for lack of memory.
  if database.state().newest_number(bin) is some(newest) and number < newest { fail stale(newest) }

  memory_limit = settings.Given<MemoryLimit>.get().bytes
  refusals.record_if_cell_is_full(bin, number, () => database.write(request, cell, (state, tx) => {
    waiting = Waiting { cell: tx.user_id, received_at: tx.now, scene }
    match state.receive(bin, waiting, memory_limit) {
      :accepted | :repeated => Accepted(Uploaded { bin, scene: number }).respond()
      :number_reused => fail error.conflict("another scene has that number", code: "number_reused")
      :stale(newest) => fail stale(newest)
      :backlog_full =>
        fail error.new(429, "this cell has too many scenes waiting", code: "backlog_full")
    }
  }))
}

fn stale(newest: SceneNumber) -> error.Error {
  error.conflict("the bin is at scene {newest}", code: "stale_scene")
}
