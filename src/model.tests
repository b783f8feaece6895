// The spec's rules, worked out slowly and night by night, for tests to compare the program with.
import ./campground { Campground, Reservation }

fn parties_on(reservations: [Reservation], site: Int, night: Int) -> Int {
  reservations.count(party => party.site == site and party.arrive <= night < party.depart)
}

pub fn is_double_booked(reservations: [Reservation]) -> Bool {
  for party in reservations {
    for night in party.arrive..party.depart {
      if parties_on(reservations, party.site, night) > 1 { return true }
    }
  }

  false
}

// Returns the site and the night of each gap, in order.
pub fn gaps(reservations: [Reservation], today: Int) -> List<(Int, Int)> {
  last_site = reservations.map(party => party.site).max() else return []
  last_day = reservations.map(party => party.depart).max() else return []
  var found = List<(Int, Int)>()
  for site in 0..=last_site {
    for night in today..last_day {
      counts = [night - 1, night, night + 1].map(day => parties_on(reservations, site, day))
      if counts == [1, 0, 1] or (night == today and counts == [0, 0, 1]) {
        found.push((site, night))
      }
    }
  }

  found
}

// Returns every way to give each of the parties a site.
pub fn all_placements(party_count: Int, site_count: Size) -> List<List<Size>> {
  if party_count == 0 { return [[]] }
  var all = List<List<Size>>()
  for others in all_placements(party_count - 1, site_count) {
    for site in 0..site_count { all.push(others + [site]) }
  }

  all
}

pub fn placed(ground: Campground, placement: [Size]) -> List<Reservation> {
  List.filled_by(placement.size, at => Reservation {
    ..ground.reservations[at],
    site: placement[at],
  })
}

pub fn move_count(ground: Campground, placement: [Size]) -> Int {
  var count = 0
  for at, party in ground.reservations {
    if placement[at] != party.site { count += 1 }
  }

  count
}

// This covers the names that the tests give out, which are ASCII apart from the Turkish ı and İ.
fn plain_name(party: Reservation) -> Text {
  party.guest.trim().replace("ı", "i").replace("İ", "i").lower_ascii()
}

// Returns true if the party's guest also has its site on the night before or the night after.
fn is_part_of_longer_stay(reservations: [Reservation], party: Reservation) -> Bool {
  name = plain_name(party)
  name != "" and reservations.any(other => {
    other.site == party.site
      and [party.arrive - 1, party.depart].any(night => other.arrive <= night < other.depart)
      and plain_name(other) == name
  })
}

pub fn is_free_to_move(ground: Campground, party: Reservation) -> Bool {
  has_arrived = party.arrive <= ground.today
  if party.is_guaranteed or has_arrived { return false }
  if ground.limits.move_from is some(first) and party.arrive < first { return false }
  if ground.limits.move_until is some(last) and party.arrive > last { return false }
  not is_part_of_longer_stay(ground.reservations, party)
}

pub fn is_allowed(ground: Campground, placement: [Size]) -> Bool {
  for at, party in ground.reservations {
    site = ground.sites[placement[at]]
    if placement[at] != party.site and not is_free_to_move(ground, party) { return false }
    if party.vehicle_length > site.max_length { return false }
    if party.hookups.any(hookup => not site.hookups.has(hookup)) { return false }
  }

  if ground.limits.max_moves is some(limit) and move_count(ground, placement) > limit {
    return false
  }

  not is_double_booked(placed(ground, placement))
}

// Returns the number of gaps and then of moves, so a lower score is a better plan.
pub fn score(ground: Campground, placement: [Size]) -> (Int, Int) {
  (gaps(placed(ground, placement), ground.today).size, move_count(ground, placement))
}

pub fn best_score(ground: Campground) -> (Int, Int)? {
  all_placements(ground.reservations.size, ground.sites.size)
    .filter(placement => is_allowed(ground, placement))
    .map(placement => score(ground, placement))
    .min()
}

fn are_linked(ground: Campground, placement: [Size], one: Size, other: Size) -> Bool {
  (first, second) = (ground.reservations[one], ground.reservations[other])
  nights_between = max(first.arrive, second.arrive) - min(first.depart, second.depart)
  nights_between <= 1
    and [first.site, placement[one]].any(site => site == second.site or site == placement[other])
}

// Returns the parties in each step, all in the order of the reservations.
pub fn steps(ground: Campground, placement: [Size]) -> List<List<Size>> {
  var found = List<List<Size>>()
  for at, party in ground.reservations {
    if placement[at] == party.site { continue }
    linked = found.filter(step => step.any(other => are_linked(ground, placement, at, other)))
    found.retain(step => not linked.has(step))
    found.push(linked.flat_map(step => step).sorted() + [at])
  }

  found.sorted()
}

// Returns the placement in which only these parties make their moves.
pub fn only_moving(ground: Campground, placement: [Size], parties: [Size]) -> List<Size> {
  List.filled_by(placement.size, at => {
    if parties.has(at) { placement[at] } else { ground.reservations[at].site }
  })
}

pub fn gaps_saved(ground: Campground, placement: [Size]) -> Int {
  gaps(ground.reservations, ground.today).size - score(ground, placement).0
}

pub fn has_useless_step(ground: Campground, placement: [Size]) -> Bool {
  steps(ground, placement).any(step => gaps_saved(ground, only_moving(ground, placement, step)) < 1)
}

// Returns every choice of the numbers below `count`.
pub fn all_choices(count: Size) -> List<List<Size>> {
  var all: List<List<Size>> = [[]]
  for number in 0..count { all += all.map(choice => choice + [number]) }
  all
}

// Tries every move of one party, and every exchange of two parties' sites.
pub fn expect_no_move_or_exchange_helps(ground: Campground, placement: [Size]) {
  expect is_allowed(ground, placement)
  expect not has_useless_step(ground, placement)

  current = score(ground, placement)
  for party in 0..placement.size {
    for site in 0..ground.sites.size {
      var other = copy placement
      other[party] = site
      expect not is_allowed(ground, other) or score(ground, other) >= current
    }

    for partner in 0..party {
      var other = copy placement
      other.swap(party, partner)
      expect not is_allowed(ground, other) or score(ground, other) >= current
    }
  }
}

// Keeps the refusers where they booked, then whoever has moved into a double booking, until nobody
// has, and then everyone in a step that saves nothing.
pub fn after_refusals(ground: Campground, whole: [Size], refusers: [Size]) -> List<Size> {
  var movers = steps(ground, whole).flat_map(step => step).filter(at => not refusers.has(at))
  loop {
    now = placed(ground, only_moving(ground, whole, movers))
    blocked = movers.filter(at => {
      now.count(other => is_double_booked([now[at], other])) > 1  // One of those is itself.
    })

    if blocked.is_empty() { break }
    movers.retain(at => not blocked.has(at))
  }

  useful = steps(ground, only_moving(ground, whole, movers))
    .filter(step => gaps_saved(ground, only_moving(ground, whole, step)) >= 1)
  only_moving(ground, whole, useful.flat_map(step => step))
}
