// Works out what's left of a plan when some guests refuse to move. It only ever takes moves out.
//
// `refused` has those guests' ids, with no spaces around them.
import unicode
import ./board { Board, Move }
import ./campground { Campground, Reservation }
import ./plan { Plan }

// Returns the ids that belong to no reservation.
pub fn unknown_ids(reservations: [Reservation], refused: Set<Text>) -> Set<Text> {
  claim every id: Text {
    result.has(id)
      == (refused.has(id) and every party in reservations { unicode.trim(party.id) != id })
  }

  refused.difference(Set.of(reservations.map(party => copy unicode.trim(party.id))))
}

// Returns a site for each reservation. A move stands unless its party refused, its new site is no
// longer free, or its step no longer saves a gap.
pub fn placement_after(ground: Campground, whole: Plan, refused: Set<Text>) -> List<Size> {
  proved require whole.reservations.size == ground.reservations.size

  // Whoever moves didn't refuse, and goes where the whole plan sent them.
  claim result.size == ground.reservations.size and every at, party in ground.reservations {
    if result[at] != party.site {
      not refused.has(unicode.trim(party.id)) and result[at] == whole.reservations[at].site
    }
  }

  var board = Board(ground)
  board.make(whole.moved.map(party => Move { party, site: whole.reservations[party].site }))

  refusers = whole.moved.filter(party => refused.has(unicode.trim(ground.reservations[party].id)))
  board.make(held_back(board, refusers).map(party => board.move_back(party)))
  _ = board.drop_useless_steps()
  board.placement
}

// Returns the parties that the whole plan moves, that didn't refuse, and that now stay.
pub fn called_off(whole: Plan, refused: Set<Text>, still_moving: [Size]) -> List<Size> {
  claim every party: Size {
    result.has(party)
      == (whole.moved.has(party)
        and not still_moving.has(party)
        and not refused.has(unicode.trim(whole.reservations[party].id)))
  }

  claim if whole.moved.all_distinct(party => party) { result.all_distinct(party => party) }

  moving = Set.of(still_moving)
  whole.moved.filter(party => {
    not moving.has(party) and not refused.has(unicode.trim(whole.reservations[party].id))
  })
}

// Returns the refusers, those who were to take their places, those who were to take theirs, and so
// on.
fn held_back(board: Board, refusers: [Size]) -> List<Size> {
  claim every party in refusers { result.has(party) }

  var found = Set<Size>(), waiting = copy refusers
  while waiting.pop() is some(party) {
    invariant every refuser in refusers { found.has(refuser) or waiting.has(refuser) }

    if found.has(party) { continue }
    found.add(party)
    waiting.extend(board.occupants(board.booking(party).site, board.dates(party)))
  }

  found.into_list()
}
