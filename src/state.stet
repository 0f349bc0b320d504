// The stored data, and the rules that it follows. Each change is on disk before it's acknowledged.
import server/saved_state { Tx }
import server/store
import ./rankings { Ranking }
import ./scenes { Digest, Scene, SceneNumber }

// Waiting scenes are in memory, so one cell mustn't be able to fill it.
pub const max_waiting_per_cell = 32

// A cell's waiting scenes may take one of these. It's small because saving a scene takes several
// times its size, and the server turns work away once three quarters of the memory is in use.
const memory_shares = 10

pub type BinId = Text where 1 <= it.size <= 200

// A bin holds its newest scene or that scene's ranking, and never both. So a new scene withdraws
// the old ranking, whose items may have moved, and a scored scene takes no more room. If there was
// no room for its newest scene, it holds just that scene's number.
pub type Bin = waiting(Waiting) | ranked(Ranked) | refused(SceneNumber)

pub data Waiting { cell: Text, received_at: Moment, scene: Frozen<Scene> }
pub data Ranked { scene_digest: Digest, ranking: Ranking }

// The highest scene number that has been received for this bin.
pub fn Bin.scene_number(self) -> SceneNumber {
  match self {
    :waiting(waiting) => waiting.scene.number
    :ranked(ranked) => ranked.ranking.scene_number
    :refused(number) => number
  }
}

// A refused number doesn't stand for any scene yet.
fn Bin.scene_digest(self) -> Digest? {
  match self {
    :waiting(waiting) => waiting.scene.digest
    :ranked(ranked) => ranked.scene_digest
    :refused(_) => none
  }
}

pub data BinIndexes { waiting_since: store.Index<Moment>, waiting_for: store.Index<Text> }

BinIndexes is store.Indexes<Text, Bin> {
  fn add_keys(edit self, _id: Text, bin: Bin) {
    :waiting(waiting) = bin else return
    @waiting_since.add(waiting.received_at)
    @waiting_for.add_amount(waiting.cell, waiting.scene.depths.size)
  }
}

pub type State {
  pub readonly bins: store.Table<Text, Bin, store.InMemory, BinIndexes> = store.Table(),
}

pub State is store.Tables

pub const database = saved_state.Database<State>.new()

pub type Receipt = accepted | repeated | number_reused | stale(SceneNumber) | backlog_full

// Makes the uploaded scene the bin's newest, unless the bin has had a higher number, or has
// accepted a scene with this one. `memory_limit` is the server's, in bytes.
pub fn State.receive(edit self, id: BinId, upload: Waiting, memory_limit: Size) -> Receipt {
  claim @bins.differs_only_at(old @bins, id)
  claim if result is :accepted {
    @bins.row(id) is some(:waiting(stored)) and identical(stored, upload)
  } else {
    identical(@bins.row(id), (old @bins).row(id))
  }

  // Only the cell's own backlog can keep out a newer scene, or one that's sent again after a
  // refusal.
  claim (result is :accepted | :backlog_full)
    == (upload.scene.number > ((old @bins).row(id)?.scene_number() else -1)
      or (old @bins).row(id) is some(:refused(number)) and number == upload.scene.number)
  claim if result is :accepted | :backlog_full {
    replaces_own = (old @bins).row(id) is some(:waiting(was)) and was.cell == upload.cell
    replaced = if (old @bins).row(id) is some(was) { was.bytes_for(upload.cell) } else { 0 }
    others = (old self).backlog_bytes(upload.cell) - replaced
    is_over_share = others != 0 and 10 * (others + upload.scene.depths.size) > memory_limit
    (result is :backlog_full)
      == (is_over_share or (old self).backlog(upload.cell) >= 32 and not replaces_own)
  }

  // No upload leaves its cell with more than its share, unless that's all in this one scene. The
  // prover doesn't follow an index's total through a `put`.
  tested claim if result is :accepted {
    bytes = @backlog_bytes(upload.cell)
    10 * bytes <= memory_limit or bytes == upload.scene.depths.size
  }

  // A cell is only told that its scene is stored already if the bin has that very scene.
  claim if (old @bins).row(id) is some(was) and upload.scene.number <= was.scene_number() {
    if upload.scene.number < was.scene_number() {
      result is :stale(newest) and newest == was.scene_number()
    } else if was is :refused(_) {
      result is :accepted | :backlog_full
    } else if upload.scene.digest == was.scene_digest() {
      result is :repeated
    } else {
      result is :number_reused
    }
  }

  scene = upload.scene
  if @bins.get(id) is some(bin) {
    if scene.number < bin.scene_number() { return :stale(bin.scene_number()) }
    if scene.number == bin.scene_number() and bin.scene_digest() is some(digest) {
      return if scene.digest == digest { :repeated } else { :number_reused }
    }
  }

  if @is_cell_full(id, upload, memory_limit) { return :backlog_full }
  @bins.put(id, :waiting(upload))
  :accepted
}

// Whether this scene would give its cell too many waiting, or more than its share of the memory. A
// scene of the cell's own that it replaces doesn't count. A cell with nothing else waiting can
// always send a scene, however large.
fn State.is_cell_full(self, id: Str, upload: Waiting, memory_limit: Size) -> Bool {
  var other_bytes: Int = @bins.sum_by(it => it.waiting_for, upload.cell)
  if @bins.get(id) is some(:waiting(replaced)) and replaced.cell == upload.cell {
    other_bytes -= replaced.scene.depths.size
  } else if @bins.count_by(it => it.waiting_for, upload.cell) >= max_waiting_per_cell {
    return true
  }

  other_bytes != 0 and other_bytes + upload.scene.depths.size > memory_limit / memory_shares
}

// Records that there was no room for the bin's scene with this number.
pub fn State.refuse(edit self, id: BinId, number: SceneNumber) {
  claim @bins.differs_only_at(old @bins, id)
  claim if number > ((old @bins).row(id)?.scene_number() else -1) {
    @bins.row(id) is some(:refused(stored)) and stored == number
  }

  // The bin is left with nothing from an older scene.
  claim @bins.row(id) is some(bin) and bin.scene_number() >= number

  // A scene that's as new keeps its ranking, or its place in line.
  claim if (old @bins).row(id) is some(was) and was.scene_number() >= number {
    identical(@bins.row(id), (old @bins).row(id))
  }

  if @bins.get(id) is some(bin) and number <= bin.scene_number() { return }
  @bins.put(id, :refused(number))
}

// Returns none if the bin has had no scene.
pub fn State.newest_number(self, id: Str) -> SceneNumber? {
  @bins.read(id, bin => bin.scene_number())
}

// How many of the cell's scenes are waiting.
spec fn State.backlog(self, cell: Text) -> Int {
  @bins.rows_with(it => it.waiting_for, cell).size()
}

// What the cell's waiting scenes take.
spec fn State.backlog_bytes(self, cell: Text) -> Int { @bins.sum_by(it => it.waiting_for, cell) }

spec fn Bin.bytes_for(self, cell: Text) -> Int {
  :waiting(waiting) = self else return 0
  if waiting.cell == cell { waiting.scene.depths.size } else { 0 }
}

// For a bin that was found by one of `BinIndexes`.
fn Bin.into_waiting(take self) -> Waiting {
  :waiting(waiting) = take self else panic("only waiting bins are indexed")
  waiting
}

// What all cells' waiting scenes take.
pub fn State.waiting_bytes(self) -> Int {
  var bytes = 0
  for row in @bins.all_by(it => it.waiting_since) {
    bytes += row.value().into_waiting().scene.depths.size
  }

  bytes
}

pub data Job { cell: Text, bin: Text, scene_number: SceneNumber }

fn Waiting.job(self, take bin: Text) -> Job {
  Job { cell: @cell, bin, scene_number: @scene.number }
}

// A job for each scene that has no ranking yet, oldest first.
pub fn State.waiting_jobs(self) -> List<Job> {
  @bins.all_by(it => it.waiting_since).map(row => row.value().into_waiting().job(row.key()))
}

// One cell's part of `waiting_jobs`.
pub fn State.waiting_jobs_of(self, cell: Str) -> List<Job> {
  var found = @bins
    .all_with_key(it => it.waiting_for, cell)
    .map(row => (row.key(), row.value().into_waiting()))
  found.sort_by(((_, waiting)) => waiting.received_at)
  found.map(((bin, waiting)) => waiting.job(bin))
}

// Returns none if the bin has moved on to a newer scene, or has its ranking already.
pub fn State.waiting_scene(self, id: Str, number: SceneNumber) -> Frozen<Scene>? {
  :waiting(waiting) = try @bins.get(id) else return none
  if waiting.scene.number == number { waiting.scene } else { none }
}

// Stores a finished job's ranking if the bin is still waiting for it, and returns whether it did.
pub fn State.finish(edit self, id: Str, ranking: Ranking) -> Bool {
  claim result
    == ((old @bins).row(id) is some(:waiting(waiting))
      and waiting.scene.number == ranking.scene_number)
  claim @bins.differs_only_at(old @bins, id)
  claim if result {
    @bins.row(id) is some(:ranked(stored)) and identical(stored.ranking, ranking)
  } else {
    identical(@bins.row(id), (old @bins).row(id))
  }

  scene = @waiting_scene(id, ranking.scene_number) else return false
  @bins.put(id, :ranked(Ranked { scene_digest: scene.digest, ranking }))
  true
}

pub State is saved_state.Stored {
  // This runs after every change, whichever route or job made it. If a rule is broken, nothing is
  // saved.
  fn rules(before: State, after: State, edit tx: Tx) {
    // A new table won't compile until it's listed here.
    State { bins } = after

    moves_forward = bins.all_changes(before.bins, (_, old_bin, new_bin) => {
      bin = new_bin else return false
      was = old_bin else return bin is not :ranked(_)
      match bin {
        :refused(number) => number > was.scene_number()
        :waiting(_) if was is :refused(number) => bin.scene_number() >= number
        :waiting(_) => bin.scene_number() > was.scene_number()
        :ranked(_) => was is :waiting(_) and bin.scene_number() == was.scene_number()
      }
    })

    kept_order =
      tx.keeps_rule("a bin moves on to a newer number, its scene or its ranking", moves_forward)
    proved require kept_order

    keeps_digest = bins.all_changes(before.bins, (_, old_bin, new_bin) => {
      bin = new_bin else return true
      was = old_bin else return true
      digest = was.scene_digest() else return true
      bin.scene_number() != was.scene_number() or bin.scene_digest() == digest
    })

    kept_digest = tx.keeps_rule("a scene number stands for one scene", keeps_digest)
    proved require kept_digest

    within_limit = bins.all_changes(before.bins, (_, _, new_bin) => {
      some(:waiting(waiting)) = new_bin else return true
      backlog = bins.count_by(it => it.waiting_for, waiting.cell)
      backlog <= max(max_waiting_per_cell, before.bins.count_by(it => it.waiting_for, waiting.cell))
    })

    kept_limit = tx.keeps_rule("a cell's backlog doesn't grow past its limit", within_limit)
    proved require kept_limit
  }
}
