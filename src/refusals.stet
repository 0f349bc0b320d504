// A scene that's turned away for lack of room has still been received. Its bin's items have moved,
// so its number is saved, which withdraws the bin's older scene or ranking.
import side_effects
import server/rules
import ./scenes { SceneNumber }
import ./state { BinId, database }

// Returns once the bin is at this number or a higher one, on disk.
pub fn save(bin: BinId, number: SceneNumber) {
  // The cell should still send its scene again. If this counted as part of its upload, the refusal
  // would lose its Retry-After.
  side_effects.ignore(() => database.change(rules.no_caller(), (state, tx) => {
    // New bins mustn't use up the last of the room, which rankings and withdrawals need.
    if state.bins.has(bin) { tx.allow_when_full() }
    state.refuse(bin, number)
  }))
}
