// Brings a large campground's plan within a limit on moves.
import ./board { Board }
import ./routes { Edge, Network, Tally }

const keep: u8 = 0
const skip: u8 = 1

// Keeps the whole steps that save the most gaps within the limit, and undoes the rest.
pub fn keep_best_steps(edit board: Board, max_moves: Size) {
  steps = board.undo_steps()
  var network = Network()
  for at, step in steps {
    network.add(Edge {
      choice: keep,
      to: u32(at + 1),
      tally: Tally { moves: i32(step.moves.size) },
    })

    network.add(Edge { choice: skip, to: u32(at + 1), tally: Tally { gaps: i32(step.saving) } })
    network.end_node()
  }

  for at, choice in network.best_choices(max_moves) {
    if choice == keep { board.make(steps[at].moves) }
  }
}
