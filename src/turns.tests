import random

const cells = ["north", "south", "east", "dock"]

fn ask_for_all(edit turns: Turns, edit queue: List<Turn>) {
  for cell in cells {
    if turns.ask(cell) is some(turn) { queue.push(turn) }
  }
}

test "each cell is a tenant of its own, and has one turn in the queue at a time" {
  var turns = Turns.new(), queue = List<Turn>()
  for _ in 0..2 {
    ask_for_all(edit turns, edit queue)
    turns.forget_if_any_lost(queue.size)
  }

  turns.arrive(queue.remove(1))
  ask_for_all(edit turns, edit queue)
  expect queue.map(turn => turn.tenant) == [1, 3, 4, 2]
}

test "after turns are lost, every cell is soon back to exactly one" (seed: Int) {
  var rng = random.new(seed), turns = Turns.new(), queue = List<Turn>()
  for _ in 0..rng.below(30) {
    ask_for_all(edit turns, edit queue)
    if rng.below(3) == 0 { turns.forget_if_any_lost(queue.size) }
    if queue.is_empty() { continue }
    turn = queue.remove(rng.below(queue.size))
    if rng.below(3) > 0 { turns.arrive(turn) }
  }

  // The cells stay busy. One round clears any spare turns, and the next finds any that are missing.
  for _ in 0..2 {
    turns.forget_if_any_lost(queue.size)
    ask_for_all(edit turns, edit queue)
    for _ in 0..queue.size {
      turns.arrive(queue.remove(0))
      ask_for_all(edit turns, edit queue)
    }
  }

  for cell in cells { expect queue.count(turn => turn.cell == cell) == 1 }
}
