// Looks for the placement with the fewest gaps, and among those, the fewest moves.
//
// Sites that suit nobody who may move are set aside first, so that they can't sway it.
//
// A small campground is then solved exactly. In a larger one, the search goes round the trouble
// spots, which are the parties that are beside a gap or have been moved. For each it picks a few
// sites and the surrounding dates, and gives those their best arrangement. It ends with a sweep,
// after which no move of one party, and no exchange of two, would improve the plan, and every step
// saves a gap.
//
// A limit on moves comes into play only if that plan goes over it.
import random
import ./arrange { max_lanes }
import ./board { Board, Window, all_dates }
import ./budget
import ./campground { Campground }
import ./excerpt { Excerpt }

// These trade time for better plans, and were tuned on seasons of 12 to 500 sites.
const max_passes = 20
const usual_tries_per_pass = 10_000
const sites_sampled = 24
const max_margin_days = 14

// A low cost at first gives the gaps that are easy to close the first pick of the empty sites.
const opening_gap_cost = 2

// Returns a site for each reservation. The same bookings always get the same answer.
pub fn best_placement(
  ground: Campground,
  tries_per_pass: Size = usual_tries_per_pass,
) -> List<Size> {
  in_play = Excerpt(ground, ground.sites_in_play())
  in_play.whole_placement(search_as_given(in_play.ground, tries_per_pass))
}

// This sets no site aside.
fn search_as_given(ground: Campground, tries_per_pass: Size = usual_tries_per_pass) -> List<Size> {
  var board = Board(ground)
  gap_cost = ground.reservations.size + 1  // No number of moves costs as much as this.
  if ground.sites.size <= max_lanes {
    solve_exactly(edit board, gap_cost)
  } else {
    improve_piecemeal(edit board, gap_cost, tries_per_pass)
  }

  board.placement
}

fn solve_exactly(edit board: Board, gap_cost: Size) {
  sites: List<Size> = List.filled_by(board.ground.sites.size, site => site)
  board.rearrange(sites, all_dates, gap_cost)
  if exceeded_limit(board) is some(max_moves) { board.rearrange_within(sites, max_moves) }
}

fn improve_piecemeal(edit board: Board, gap_cost: Size, tries_per_pass: Size) {
  var rng = random.new(1)
  for cost in [opening_gap_cost, gap_cost] {
    for _ in 0..max_passes {
      if not explore(edit board, cost, tries_per_pass, edit rng) { break }
    }
  }

  while sweep(edit board, gap_cost) or board.drop_useless_steps() {}
  if exceeded_limit(board) is some(max_moves) { budget.cut_down(edit board, max_moves) }
}

// Returns the limit on moves, if the board has more than that.
fn exceeded_limit(board: Board) -> Size? {
  max_moves = try board.ground.limits.max_moves
  if board.moved_parties().size > max_moves { max_moves } else { none }
}

// Tries the simple changes that sampling may have missed: closing each gap with the help of any one
// other site, and sending each moved party back. Returns true if it gained.
fn sweep(edit board: Board, gap_cost: Size) -> Bool {
  var has_gained = false
  for party in board.parties_beside_gaps() {
    for site in 0..board.ground.sites.size {
      if trade_with(edit board, party, site, gap_cost) { has_gained = true }
    }
  }

  for party in board.moved_parties() {
    if trade_with(edit board, party, board.booking(party).site, gap_cost) { has_gained = true }
  }

  has_gained
}

fn trade_with(edit board: Board, party: Size, site: Size, gap_cost: Size) -> Bool {
  current = board.placement[party]
  site != current
    and board.rearrange(
      [current, site],
      trade_window(board, party, site),
      gap_cost,
      keeps_ties: false,
    )
}

// Returns the weeks around a party, stretched over each stay on the other site that it might be
// exchanged with. A stay that's two or more nights away is left out, since exchanging those is two
// separate moves, and only helps if one of them does.
fn trade_window(board: Board, party: Size, site: Size) -> Window {
  var window = board.dates(party).widened(max_margin_days)
  for other in board.neighbors(party, site) {
    // Stretching only over empty nights keeps a long stay from adding to the work.
    in_the_way = board.occupants(board.placement[party], board.dates(other))
    if in_the_way.all(each => each == party) { window = window.covering(board.dates(other)) }
  }

  window
}

// Makes one pass, in which every trouble spot is tried at least once. Returns true if it gained.
fn explore(edit board: Board, gap_cost: Size, min_tries: Size, edit rng: random.Rng) -> Bool {
  var has_gained = false, tries = 0
  while tries < min_tries {
    var spots = board.parties_beside_gaps() + board.moved_parties()
    if spots.is_empty() { break }
    rng.shuffle(edit spots)
    for party in spots {
      sites = promising_sites(board, party, edit rng)
      window = board.dates(party).widened(rng.between(2, max_margin_days))
      if board.rearrange(sites, window, gap_cost) { has_gained = true }
    }

    tries += spots.size
  }

  has_gained
}

// Starts from a party's site, and adds sites that might take it, or take those who'd be in its way.
fn promising_sites(board: Board, first: Size, edit rng: random.Rng) -> List<Size> {
  var sites: List<Size> = [board.placement[first]], involved: List<Size> = [first]
  for _ in 1..max_lanes {
    party = involved[rng.below(involved.size)]
    booked = board.booking(party).site
    site = if not sites.has(booked) and rng.chance(0.5) {
      booked
    } else {
      easy_site(board, party, sites, edit rng) else continue
    }

    sites.push(site)
    involved.extend(board.neighbors(party, site))
  }

  // Ties go by the order of the sites, so this lets the search drift among equally good plans.
  rng.shuffle(edit sites)
  sites
}

// Returns the site that would be easiest to clear for a party, of a sample that aren't yet chosen.
fn easy_site(board: Board, party: Size, chosen: [Size], edit rng: random.Rng) -> Size? {
  var best: Size? = none, least = Int.max_value()
  for _ in 0..sites_sampled {
    site = rng.below(board.ground.sites.size)
    if chosen.has(site) { continue }
    effort = effort_to_clear(board, site, party)
    if effort < least { (best, least) = (site, effort) }
  }

  best
}

// This is only a ranking. Even a site that the party can't have may be of use to its neighbors.
fn effort_to_clear(board: Board, site: Size, party: Size) -> Int {
  if not board.may_put(party, site) { return 1000 }
  board.occupants(site, board.dates(party)).sum(other => {
    if not board.may_move(other) { return 100 }
    if board.is_moved(other) { 1 } else { 2 }
  })
}
