import random
import ./campground { Limits, Reservation, Site }
import ./model { expect_no_move_or_exchange_helps }
import ./samples {
  SmallDay, guaranteed, plain_ground, plain_site, random_ground, stay, with_guests,
}

type SmallCount = Int where 0 <= it <= 3

test "a small campground gets the fewest gaps, and then the fewest moves" (
  seed: u64,
  site_count: SmallCount,
) {
  var ground = random_ground(seed, site_count, 8)
  ground.reservations.truncate(7)
  if each(false, true) { ground = with_guests(ground, seed) }
  if each(false, true) { ground = samples.with_limits(ground, seed) }
  placement = best_placement(ground)
  expect model.is_allowed(ground, placement)
  expect model.score(ground, placement) == model.best_score(ground)
}

test "a gap is worth closing however many parties that moves" {
  // The stays on the two sites overlap like bricks, so one can only move if they all do.
  party_count = each(20, 300)
  var reservations: List<Reservation> = [guaranteed(0, 1, 3)]
  for day in 4..4 + party_count by 2 { reservations.push(stay(0, day, day + 2)) }
  for day in 5..5 + party_count by 2 { reservations.push(stay(1, day, day + 2)) }

  ground = plain_ground(2, today: -1, reservations)
  expect model.score(ground, best_placement(ground)) == (0, party_count)
}

test "five sites are solved all at once, at any date, with no sampling" {
  // The party after the gap only fits the next site, and so does each party that's in the way.
  today = each(0, -719_528, 2_932_890)

  // Any beyond five suit nobody who's free to move, so they don't count.
  site_count = each(5, 6, 30)
  var sites = List.filled_by(site_count, number => plain_site("{number}"))
  var reservations: List<Reservation> = [guaranteed(0, today + 1, today + 3)]
  for site in 0..4 {
    for suitable in [site, site + 1] { sites[suitable].hookups.push("kind {site}") }
    reservations.push(Reservation { ..stay(site, today + 4, today + 6), hookups: ["kind {site}"] })
  }

  expect best_placement(Campground { sites, reservations, today }, tries_per_pass: 0)
    == [0, 1, 2, 3, 4]
}

test "a chain of moves is found among many sites" {
  // The party after the gap only fits site 20, whose party only fits site 40, whose party only fits
  // site 60.
  var sites = List.filled_by(80, number => plain_site("{number}"))
  var reservations: List<Reservation> = [guaranteed(0, 1, 3)]
  for site in [0, 20, 40] {
    for suitable in [site, site + 20] { sites[suitable].hookups.push("kind {site}") }
    reservations.push(Reservation { ..stay(site, 4, 6), hookups: ["kind {site}"] })
  }

  expect search_as_given(Campground { sites, reservations, today: 0 }) == [0, 20, 40, 60]
}

test "a large campground's plan keeps the rules and closes most gaps" {
  ground = random_ground(each(1, 2), 12, 40)
  placement = best_placement(ground, tries_per_pass: 50)
  expect model.is_allowed(ground, placement)
  expect 2 * model.score(ground, placement).0 < model.gaps(ground.reservations, ground.today).size
  expect best_placement(ground, tries_per_pass: 50) == placement
}

test "even with no sampling, no move or exchange would improve the plan" {
  ground = random_ground(u64(each(0..20)), 7, 16)
  expect_no_move_or_exchange_helps(ground, best_placement(ground, tries_per_pass: 0))
}

test "no move or exchange would improve the plan, whatever the day" (
  seed: u64,
  today: SmallDay,
  tries_per_pass: SmallCount,
) {
  ground = Campground { ..random_ground(seed, 6, 20), today }
  expect_no_move_or_exchange_helps(ground, best_placement(ground, tries_per_pass))
}

test "no move or exchange would improve the plan, however long the stays" (
  seed: u64,
  extra_sites: SmallCount,
  tries_per_pass: SmallCount,
) {
  ground = samples.ground_with_long_stays(seed, 6 + extra_sites)
  expect_no_move_or_exchange_helps(ground, best_placement(ground, tries_per_pass))
  expect_no_move_or_exchange_helps(ground, search_as_given(ground, tries_per_pass))
}

test "an exchange is found however far the other stay runs, in either direction" {
  sites = List.filled_by(6, number => Site {
    ..plain_site("{number}"),
    max_length: if number < 2 { 30 } else { 0 },
  })

  nights = each(3, 17, 18, 19, 400, 100_000)
  var reservations: List<Reservation> = each(
    [guaranteed(0, -2, 0), stay(0, 1, 3), stay(1, 0, nights)],
    [guaranteed(0, 0, 2), stay(0, -3, -1), stay(1, -nights, 0)],
  )
  for edit party in reservations { party.vehicle_length = 20 }
  expect search_as_given(Campground { sites, reservations, today: -200_000 }, tries_per_pass: 0)
    == [0, 1, 0]
}

test "a large campground's plan works around guests' bookings in a row" (seed: u64) {
  ground = with_guests(random_ground(seed, 6, 20), seed)
  expect_no_move_or_exchange_helps(ground, best_placement(ground, tries_per_pass: 3))
}

test "a sweep sends back a party that has no reason to move" {
  ground = plain_ground(2, today: 0, [stay(0, 1, 3), stay(0, 4, 6)])
  var board = Board(ground)
  expect sweep(edit board, 2) and board.moved_parties().size == 1

  // Now that a gap costs nothing, the move is a waste.
  expect sweep(edit board, 0) and board.placement == [0, 0]
}

test "the sweep is repeated until it gains nothing" {
  // The gap on site 0 can only be closed by a move to site 1, whose party has to leave first.
  var sites = List.filled_by(6, number => plain_site("{number}"))
  for site in [0, 1] { sites[site].hookups.push("water") }
  for site in [1, 2] { sites[site].hookups.push("power") }
  reservations: List<Reservation> = [
    guaranteed(0, 1, 3),
    Reservation { ..stay(0, 4, 6), hookups: ["water"] },
    Reservation { ..stay(1, 3, 7), hookups: ["power"] },
    guaranteed(1, 1, 2),
  ]

  expect search_as_given(Campground { sites, reservations, today: 0 }, tries_per_pass: 0)
    == [0, 1, 2, 1]
}

test "tomorrow's arrival is moved to a site that's taken tonight" {
  ground = plain_ground(each(2, 30), today: 0, [stay(0, 1, 3), stay(1, 0, 1)])
  expect best_placement(ground, tries_per_pass: 0) == [1, 1]
}

test "a gap can be filled by a one-night stay from another site" {
  (site, other) = each((0, 17), (17, 0), (0, 29))
  ground =
    plain_ground(30, today: 0, [guaranteed(site, 1, 3), guaranteed(site, 4, 6), stay(other, 3, 4)])
  expect best_placement(ground, tries_per_pass: 0) == [site, site, site]
}

test "a large campground's plan keeps to the dates" (seed: u64, first: SmallDay, days: SmallDay) {
  limits = Limits { move_from: first, move_until: first + days }
  ground = Campground { ..random_ground(seed, 6, 20), limits }
  expect_no_move_or_exchange_helps(ground, best_placement(ground, tries_per_pass: 3))
}

test "a step that saves nothing is dropped, where the sweep alone would keep it" {
  ground = random_ground(10_441, 6, 60)  // About one campground in 10,000 of this size has one.
  expect not model.has_useless_step(ground, best_placement(ground, tries_per_pass: 0))
}

fn limited(take ground: Campground, max_moves: Size) -> Campground {
  ground.limits.max_moves = max_moves
  ground
}

test "a limit that the plan keeps anyway doesn't change it" (seed: u64, spare: SmallCount) {
  ground = random_ground(seed, each(5, 7), 20)
  placement = best_placement(ground, tries_per_pass: 1)
  max_moves = model.move_count(ground, placement) + spare
  expect best_placement(limited(ground, max_moves), tries_per_pass: 1) == placement
}

test "no choice of the whole plan's steps does better within a limit" (seed: u64) {
  ground = random_ground(seed, each(5, 7), 20)
  whole = best_placement(ground, tries_per_pass: 0)
  steps = model.steps(ground, whole)
  savings = steps.map(step => model.gaps_saved(ground, model.only_moving(ground, whole, step)))
  for max_moves in 0..model.move_count(ground, whole) {
    placement = best_placement(limited(ground, max_moves), tries_per_pass: 0)
    expect model.is_allowed(limited(ground, max_moves), placement)
    saving = model.gaps_saved(ground, placement)
    for choice in model.all_choices(steps.size) {
      expect choice.sum(at => steps[at].size) > max_moves or choice.sum(at => savings[at]) <= saving
    }
  }
}

test "no move or exchange would improve a plan within its limit" (
  seed: u64,
  max_moves: SmallCount,
) {
  ground =
    limited(each(random_ground(seed, 6, 20), samples.ground_with_long_stays(seed, 9)), max_moves)
  expect_no_move_or_exchange_helps(ground, best_placement(ground, tries_per_pass: 0))
}

// Makes these sites suit nobody who's free to move, by their hookups or their lengths. They may
// still suit parties that are fixed for any reason, and they keep their bookings and their gaps.
fn closing_off(take ground: Campground, closed: [Size], by_length: Bool) -> Campground {
  are_free = ground.reservations.map(party => model.is_free_to_move(ground, party))
  for at, edit party in ground.reservations {
    if not are_free[at] { continue }
    if closed.has(party.site) {
      party.is_guaranteed = true
    } else if by_length {
      party.vehicle_length += 100
    } else {
      party.hookups.push("sewer")
    }
  }

  for at, edit site in ground.sites {
    if closed.has(at) { continue }
    if by_length { site.max_length += 100 } else { site.hookups.push("sewer") }
  }

  ground
}

fn without_site(take ground: Campground, site: Size) -> Campground {
  _ = ground.sites.remove(site)
  ground.reservations.retain(party => party.site != site)
  for edit party in ground.reservations {
    if party.site > site { party.site -= 1 }
  }

  ground
}

// Returns the id of each party that moves, and the name of its new site.
fn moves_for(ground: Campground) -> List<(Text, Text)> {
  var moves = List<(Text, Text)>()
  for at, site in best_placement(ground, tries_per_pass: 1) {
    party = ground.reservations[at]
    if site != party.site { moves.push((party.id, ground.sites[site].name)) }
  }

  moves
}

test "a site that suits nobody who's free to move changes no move" (seed: u64, by_length: Bool) {
  site_count = each(4, 7, 10)
  var rng = random.new(seed), ground = with_guests(random_ground(seed, site_count, 16), seed)
  if each(false, true) { ground = samples.with_limits(ground, seed) }
  closed = List.filled_by(site_count, site => Size(site)).filter(_ => rng.chance(0.3))
  ground = closing_off(ground, closed, by_length)

  moves = moves_for(ground)
  for site in reverse closed {
    ground = without_site(ground, site)
    expect moves_for(ground) == moves
  }
}
