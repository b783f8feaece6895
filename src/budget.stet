// Brings a large campground's plan within a limit on moves.
//
// It keeps the best choice of the plan's steps. Then it makes single moves and exchanges, the most
// rewarding first, until none would help within the limit.
import ./board { Board, Move }
import ./routes { Edge, Network, Tally }

const keep: u8 = 0
const skip: u8 = 1

pub fn cut_down(edit board: Board, max_moves: Size) {
  keep_best_steps(edit board, max_moves)
  while improve(edit board, max_moves) or board.drop_useless_steps() {}
}

// Keeps the whole steps that save the most gaps within the limit, and undoes the rest.
fn keep_best_steps(edit board: Board, max_moves: Size) {
  steps = board.undo_steps()
  var network = Network()
  for at, step in steps {
    network.add(Edge {
      choice: keep,
      to: u32(at + 1),
      tally: Tally { moves: i32(step.moves.size) },
    })

    network.add(Edge { choice: skip, to: u32(at + 1), tally: Tally { gaps: i32(step.saving) } })
    network.end_node()
  }

  for at, choice in network.best_choices(max_moves) {
    if choice == keep { board.make(steps[at].moves) }
  }
}

// A move of one party, or an exchange of two.
data Change { moves: List<Move>, saving: Int, extra_moves: Int }

fn Change.new(board: Board, take moves: List<Move>, saving: Int) -> Change {
  away_after = moves.count(move => move != board.move_back(move.party))
  away_before = moves.count(move => board.is_moved(move.party))
  Change { moves, saving, extra_moves: away_after - away_before }
}

fn Change.helps(self) -> Bool { @saving > 0 or (@saving == 0 and @extra_moves < 0) }

// Those that use up none of the limit come first, and then those that save the most for each move.
fn Change.rank(self) -> (Bool, Int, Int) {
  (@extra_moves > 0, -2 * @saving / max(@extra_moves, 1), @extra_moves)
}

// Returns the gaps that a party's move saves, with `partner` out of the way. It's none if the party
// can't go there.
fn saving_of(board: Board, move: Move, partner: Size? = none) -> Int? {
  if not board.may_put(move.party, move.site) { return none }
  there = try board.gaps_added(move.party, move.site, partner)
  here = try board.gaps_added(move.party, board.placement[move.party], partner)
  here - there
}

// Returns the party's helpful moves, and exchanges with stays that are less than two nights away.
fn helpful_changes(board: Board, party: Size) -> List<Change> {
  var changes = List<Change>()
  for site in 0..board.ground.sites.size {
    if site == board.placement[party] or not board.may_put(party, site) { continue }
    move = Move { party, site }
    if saving_of(board, move) is some(saving) { changes.push(Change(board, [move], saving)) }

    for partner in board.neighbors(party, site) {
      in_return = Move { party: partner, site: board.placement[party] }
      own = saving_of(board, move, partner) else continue
      partners = saving_of(board, in_return, party) else continue
      changes.push(Change(board, [move, in_return], own + partners))
    }
  }

  changes.retain(change => change.helps())
  changes.sort_by(change => change.rank())
  changes
}

// A moved party that could go back to the site that it booked, and the gaps that would add.
data Refund { party: Size, loss: Int }

// Returns them with the smallest loss first.
fn refunds_on(board: Board) -> List<Refund> {
  board.moved_parties()
    .filter_map(party => Refund { party, loss: -(try saving_of(board, board.move_back(party))) })
    .sorted_by(refund => refund.loss)
}

// Makes a change that goes one move over the limit, if sending someone back then loses less than it
// saves. That covers an exchange of two parties whose stays are far apart.
fn make_with_refund(edit board: Board, change: Change, edit refunds: List<Refund>) -> Bool {
  worthwhile = refunds.partition_point(refund => refund.loss < change.saving)
  if worthwhile == 0 { return false }

  undo = change.moves.map(move => Move { party: move.party, site: board.placement[move.party] })
  board.make(change.moves)
  for at in 0..worthwhile {
    back = board.move_back(refunds[at].party)
    if board.is_moved(back.party)
        and saving_of(board, back) is some(saving)
        and change.saving + saving > 0 {
      board.make([back])
      _ = refunds.remove(at)
      return true
    }
  }

  board.make(undo)
  false
}

// Gives each party that might help a turn. Returns true if it gained.
fn improve(edit board: Board, max_moves: Size) -> Bool {
  candidates = Set.of(board.parties_beside_gaps() + board.gap_fillers() + board.moved_parties())
  var ranked = candidates.keys().filter_map(party => {
    changes = helpful_changes(board, party)
    ((try changes.first()).rank(), board.booking(party).arrive, party)
  })

  ranked.sort()

  var spare = max_moves - board.moved_parties().size
  var refunds = refunds_on(board)
  var has_gained = false
  for (_, _, party) in ranked {
    // They're worked out again, since an earlier turn may have changed them.
    for change in helpful_changes(board, party) {
      if change.extra_moves <= spare {
        board.make(change.moves)
        spare -= change.extra_moves
      } else if change.extra_moves == spare + 1
          and make_with_refund(edit board, change, edit refunds) {
        spare = 0
      } else {
        continue
      }

      has_gained = true
      break
    }
  }

  has_gained
}
