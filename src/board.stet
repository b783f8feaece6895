// A working copy of the bookings, on which parties can be moved. The search builds a plan on it,
// and limits and refusals take moves back out.
import ./arrange { Lane, leaves_gap, long_ago, max_lanes }
import ./campground { Campground, Day, Length, Reservation }
import ./steps

// The nights from `from` up to, but not including, `to`.
pub data Window { from: Int, to: Int }

pub fn Window.widened(self, days: Int) -> Window { Window { from: @from - days, to: @to + days } }

// How many nights to look beyond a stay: one for a gap beside it, and one for the party on the far
// side of that gap.
const gap_reach = 2

fn Window.surroundings(self) -> Window { @widened(gap_reach) }

pub fn Window.covering(self, other: Window) -> Window {
  Window { from: min(@from, other.from), to: max(@to, other.to) }
}

pub const all_dates = Window { from: -1 << 32, to: 1 << 32 }

pub data Move { party: Size, site: Size }

// A party is a position in the campground's reservations.
pub type Board {
  pub readonly ground: read Campground,
  pub readonly placement: List<Size>,  // The site that each party is on now.
  parties_on: List<List<Size>>,        // Each site's parties, in order of arrival.
  movable: List<Bool>,                 // Whether each party may leave the site that it booked.
  // Parties that need the same things share a row of `suitable`, which has an entry for each site.
  needs_of: List<Size>,
  suitable: List<List<Bool>>,
}

pub fn Board.new(ground: read Campground) -> Board {
  claim result.ground == ground
    and result.placement == ground.reservations.map(booking => booking.site)

  var parties_on = List.filled(ground.sites.size, List<Size>())
  var rows = Map<(Length, List<Text>), Size>()
  var needs_of = List<Size>()
  var suitable = List<List<Bool>>()
  for party, booking in ground.reservations {
    parties_on[booking.site].push(party)
    row = rows.get_or_insert((booking.vehicle_length, booking.hookups), suitable.size)
    if row == suitable.size { suitable.push(ground.sites.map(site => site.suits(booking))) }
    needs_of.push(row)
  }

  for edit parties in parties_on { parties.sort_by(party => ground.reservations[party].arrive) }
  placement = ground.reservations.map(booking => booking.site)
  Board { ground, placement, parties_on, movable: ground.movable(), needs_of, suitable }
}

pub fn Board.booking(self, party: Size) -> read Reservation { @ground.reservations[party] }

pub fn Board.dates(self, party: Size) -> Window {
  Window { from: @booking(party).arrive, to: @booking(party).depart }
}

pub fn Board.may_move(self, party: Size) -> Bool { @movable[party] }

pub fn Board.is_moved(self, party: Size) -> Bool { @placement[party] != @booking(party).site }

pub fn Board.may_put(self, party: Size, site: Size) -> Bool {
  if not @may_move(party) { return site == @booking(party).site }
  @suitable[@needs_of[party]][site]
}

// Returns where the parties that have a night in the window start and end in the site's list.
fn Board.span(self, site: Size, window: Window) -> (Size, Size) {
  parties = @parties_on[site]
  (
    parties.partition_point(party => @booking(party).depart <= window.from),
    parties.partition_point(party => @booking(party).arrive < window.to),
  )
}

// Returns the parties that have a night on the site in the window.
pub fn Board.occupants(self, site: Size, window: Window) -> [Size] {
  (start, end) = @span(site, window)
  @parties_on[site][start..end]
}

// Returns the parties on the site whose stays overlap this party's, or are at most a night from it.
pub fn Board.neighbors(self, party: Size, site: Size) -> [Size] {
  @occupants(site, @dates(party).surroundings())
}

// Returns true if there's a gap before one of a site's parties, which are in order of arrival.
fn Board.has_gap_before(self, parties: [Size], at: Size) -> Bool {
  empty_from = if at > 0 { @booking(parties[at - 1]).depart } else { long_ago }
  leaves_gap(empty_from, @booking(parties[at]).arrive, @ground.today)
}

// A gap closes only if a party beside it leaves, or one comes that arrives on its night. Returns
// true if the manager's dates allow one of those.
fn Board.is_gap_in_reach(self, parties: [Size], at: Size) -> Bool {
  limits = @ground.limits
  arrive = @booking(parties[at]).arrive
  limits.covers(arrive)
    or limits.covers(arrive - 1)
    or (at > 0 and limits.covers(@booking(parties[at - 1]).arrive))
}

// Leaves out the gaps that are out of reach, where a search would only waste its time.
pub fn Board.parties_beside_gaps(self) -> List<Size> {
  var found = List<Size>()
  for parties in @parties_on {
    for at, party in parties {
      if not @has_gap_before(parties, at) or not @is_gap_in_reach(parties, at) { continue }
      if at > 0 { found.push(parties[at - 1]) }
      found.push(party)
    }
  }

  found
}

// Returns the parties that stay for just one night, on which some site has a gap.
pub fn Board.gap_fillers(self) -> List<Size> {
  var nights = Set<Window>()
  for parties in @parties_on {
    for at, party in parties {
      arrive = @booking(party).arrive
      if @has_gap_before(parties, at) { nights.add(Window { from: arrive - 1, to: arrive }) }
    }
  }

  @parties_on.flat_map(parties => parties.filter(party => nights.has(@dates(party))))
}

pub fn Board.moved_parties(self) -> List<Size> {
  var found = List<Size>()
  for party in 0..@placement.size {
    if @is_moved(party) { found.push(party) }
  }

  found
}

// Returns the cost of having these parties on the site, one after another.
fn Board.cost(self, site: Size, parties: [Size], gap_cost: Size) -> Int {
  var cost = 0
  for at, party in parties {
    if site != @booking(party).site { cost += 1 }
    if @has_gap_before(parties, at) { cost += gap_cost }
  }

  cost
}

fn Board.as_stay(self, party: Size, sites: [Size], window: Window) -> arrange.Stay {
  booking = @booking(party)
  is_inside = window.from <= booking.arrive and booking.depart <= window.to
  var allowed = [false; max_lanes], booked: Lane? = none
  for lane, site in sites {
    allowed[lane] = if is_inside { @may_put(party, site) } else { site == @placement[party] }
    if site == booking.site { booked = Lane(lane) }
  }

  arrange.Stay { arrive: booking.arrive, depart: booking.depart, allowed, booked }
}

// Gives the parties that are on these sites, and wholly inside the window, their cheapest
// arrangement. Returns true if that's cheaper than the one that they had. One that's only as cheap
// is used if `keeps_ties` is set.
pub fn Board.rearrange(
  edit self,
  sites: [Size],
  window: Window,
  gap_cost: Size,
  keeps_ties: Bool = true,
) -> ignorable Bool {
  by_lane = @arranged(sites, window, stays => {
    arrange.cheapest(stays, @ground.today, gap_cost)
      else panic("the parties fit where they are now")
  })

  var saving = 0
  for lane, site in sites {
    saving += @cost(site, @occupants(site, window.surroundings()), gap_cost)
    saving -= @cost(site, by_lane[lane], gap_cost)
  }

  if saving > 0 or keeps_ties { @adopt(sites, window, by_lane) }
  saving > 0
}

// Gives the parties on these sites their best arrangement that has at most this many moves.
pub fn Board.rearrange_within(edit self, sites: [Size], max_moves: Size) {
  by_lane =
    @arranged(sites, all_dates, stays => arrange.best_within(stays, @ground.today, max_moves))
  @adopt(sites, all_dates, by_lane)
}

// Returns the parties that each site would have in and around the window, on the lanes that
// `choose` gives them.
fn Board.arranged(
  self,
  sites: [Size],
  window: Window,
  choose: fn([arrange.Stay]) -> List<Lane>,
) -> List<List<Size>> {
  require sites.size <= max_lanes

  var parties = List<Size>()
  for site in sites { parties.extend(@occupants(site, window.surroundings())) }
  parties.sort_by(party => @booking(party).arrive)

  var by_lane = List.filled(sites.size, List<Size>())
  for at, lane in choose(parties.map(party => @as_stay(party, sites, window))) {
    by_lane[lane].push(parties[at])
  }

  by_lane
}

// Puts the parties where `arranged` said, for the same sites and window.
fn Board.adopt(edit self, sites: [Size], window: Window, by_lane: [List<Size>]) {
  for lane, site in sites {
    for party in by_lane[lane] { @placement[party] = site }

    (start, end) = @span(site, window.surroundings())
    edit all = @parties_on[site]
    later = all.split_off(end)
    all.truncate(start)
    all.extend(by_lane[lane])
    all.extend(later)
  }
}

// Returns how many more gaps the site has with the party on it than without, once `leaving` has
// left. It's none if someone else is in the way.
pub fn Board.gaps_added(self, party: Size, site: Size, leaving: Size? = none) -> Int? {
  booking = @booking(party)
  var empty_from = long_ago, next_arrival: Day? = none
  for other in @neighbors(party, site) {
    if other == party or other == leaving { continue }
    neighbor = @booking(other)
    if neighbor.arrive >= booking.depart {
      next_arrival = neighbor.arrive
      break
    }

    if neighbor.depart > booking.arrive { return none }
    empty_from = neighbor.depart
  }

  var added = 0
  if leaves_gap(empty_from, booking.arrive, @ground.today) { added += 1 }
  if next_arrival is some(day) {
    if leaves_gap(booking.depart, day, @ground.today) { added += 1 }
    if leaves_gap(empty_from, day, @ground.today) { added -= 1 }
  }

  added
}

// Makes moves that fit when they're made together. Returns how many fewer gaps there are.
pub fn Board.make(edit self, moves: [Move]) -> ignorable Int {
  claim @ground == old @ground and @placement.size == (old @placement).size
  claim every party, site in @placement {
    if moves.any(move => move.party == party) {
      moves.has(Move { party, site })
    } else {
      site == (old @placement)[party]
    }
  }

  var saving = 0
  for Move { party, .. } in moves {
    site = @placement[party]
    saving += (@gaps_added(party, site) else panic("a party fits where it is"))
    (at, _) = @span(site, @dates(party))
    _ = @parties_on[site].remove(at)
  }

  for Move { party, site } in moves {
    saving -= (@gaps_added(party, site) else panic("the moves fit"))
    (at, _) = @span(site, @dates(party))
    @parties_on[site].insert(at, party)
    @placement[party] = site
  }

  saving
}

pub fn Board.move_back(self, party: Size) -> Move { Move { party, site: @booking(party).site } }

// The party had that site in `earlier`, or it's the one that it booked.
spec fn is_nothing_new(ground: Campground, earlier: [Size], party: Int, site: Size) -> Bool {
  earlier.get(party) == site or ground.reservations.get(party)?.site == site
}

// A step that has been undone, and how many gaps it would save.
pub data UndoneStep { moves: List<Move>, saving: Int }

// Sends every party back to the site that it booked.
pub fn Board.undo_steps(edit self) -> List<UndoneStep> {
  claim @ground == old @ground and @placement.size == (old @placement).size
  claim every party, site in @placement { is_nothing_new(@ground, old @placement, party, site) }
  claim every step in result {
    every move in step.moves {
      is_nothing_new(@ground, old @placement, move.party, move.site)
    }
  }

  var undone = List<UndoneStep>()
  for group in steps.linked_groups(@ground.reservations, @placement) {
    moves = group.map(party => Move { party, site: @placement[party] })
    undone.push(UndoneStep { moves, saving: -@make(group.map(party => @move_back(party))) })
  }

  undone
}

// Undoes each step that saves nothing. Returns true if there was one.
pub fn Board.drop_useless_steps(edit self) -> Bool {
  claim @placement.size == (old @placement).size
  claim every party, site in @placement { is_nothing_new(old @ground, old @placement, party, site) }

  undone = @undo_steps()
  for step in undone {
    if step.saving > 0 { @make(step.moves) }
  }

  undone.any(step => step.saving <= 0)
}
