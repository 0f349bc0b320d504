// The stored data, and the rules that it follows. Each change is on disk before it's acknowledged.
import server/saved_state { Tx }
import server/store
import ./scenes { Digest, Scene, SceneNumber }

pub type BinId = Text where 1 <= it.size <= 200

pub data Bin { cell: Text, scene: Frozen<Scene> }

// The highest scene number that has been received for this bin.
pub fn Bin.scene_number(self) -> SceneNumber { @scene.number }

fn Bin.scene_digest(self) -> Digest { @scene.digest }

pub type State { pub readonly bins: store.Table<Text, Bin> = store.Table() }
pub State is store.Tables

pub const database = saved_state.Database<State>.new()

pub type Receipt = accepted | repeated | number_reused | stale(SceneNumber)

// Makes `scene` the bin's newest, unless the bin has had one with a number that's as high.
pub fn State.receive(edit self, id: BinId, cell: Str, scene: Frozen<Scene>) -> Receipt {
  if @bins.get(id) is some(bin) {
    if scene.number < bin.scene_number() { return :stale(bin.scene_number()) }
    if scene.number == bin.scene_number() {
      return if scene.digest == bin.scene_digest() { :repeated } else { :number_reused }
    }
  }

  @bins.put(id, Bin { cell, scene })
  :accepted
}

pub State is saved_state.Stored {
  // This runs after every change, whichever route or job made it. If a rule is broken, nothing is
  // saved.
  fn rules(before: State, after: State, edit tx: Tx) {
    // A new table won't compile until it's listed here.
    State { bins } = after

    moves_forward = bins.all_changes(before.bins, (_, old_bin, new_bin) => {
      was = old_bin else return true
      new_bin is some(bin) and bin.scene_number() > was.scene_number()
    })

    tx.guard_rule("a bin only moves on to a newer scene", moves_forward)
  }
}
