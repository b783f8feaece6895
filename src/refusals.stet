// Works out what's left of a plan when some guests refuse to move. It only ever takes moves out.
import unicode
import ./board { Board, Move }
import ./campground { Campground, Reservation }
import ./plan { Plan }

// `refused` has ids with no spaces around them.
pub fn has_refused(refused: Set<Text>, party: Reservation) -> Bool {
  refused.has(unicode.trim(party.id))
}

// Returns the ids that belong to no reservation.
pub fn unknown_ids(reservations: [Reservation], refused: Set<Text>) -> Set<Text> {
  refused.difference(Set.of(reservations.map(party => copy unicode.trim(party.id))))
}

// Returns a site for each reservation. A move stands unless its party refused, its new site is no
// longer free, or its step no longer saves a gap.
pub fn placement_after(ground: Campground, whole: Plan, refused: Set<Text>) -> List<Size> {
  var board = Board(ground)
  board.make(whole.moved.map(party => Move { party, site: whole.reservations[party].site }))

  refusers = whole.moved.filter(party => has_refused(refused, ground.reservations[party]))
  board.make(held_back(board, refusers).map(party => board.move_back(party)))
  _ = board.drop_useless_steps()
  board.placement
}

// Returns the refusers, those who were to take their places, those who were to take theirs, and so
// on.
fn held_back(board: Board, refusers: [Size]) -> List<Size> {
  var found = Set<Size>(), waiting = copy refusers
  while waiting.pop() is some(party) {
    if found.has(party) { continue }
    found.add(party)
    waiting.extend(board.occupants(board.booking(party).site, board.dates(party)))
  }

  found.into_list()
}
