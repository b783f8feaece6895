import ./campground { Reservation, Site }
import ./model
import ./samples { guaranteed, plain_site, random_ground, stay }

type SmallCount = Int where 0 <= it <= 3

test "a small campground gets the fewest gaps, and then the fewest moves" (
  seed: u64,
  site_count: SmallCount,
) {
  var ground = random_ground(seed, site_count, 8)
  ground.reservations.truncate(7)
  placement = best_placement(ground)
  expect model.is_allowed(ground, placement)
  expect model.score(ground, placement) == model.best_score(ground)
}

test "a gap is worth closing however many parties that moves" {
  // The stays on the two sites overlap like bricks, so one can only move if they all do.
  var reservations: List<Reservation> = [guaranteed(0, 1, 3)]
  for day in 4..24 by 2 { reservations.push(stay(0, day, day + 2)) }
  for day in 5..25 by 2 { reservations.push(stay(1, day, day + 2)) }

  ground = Campground { sites: [plain_site("A"), plain_site("B")], reservations, today: 0 }
  expect model.score(ground, best_placement(ground)) == (0, 20)
}

test "a chain of moves is found among many sites" {
  // The party after the gap only fits site 20, whose party only fits site 40, whose party only fits
  // site 60.
  var sites = List.filled_by(80, number => plain_site("{number}"))
  var reservations: List<Reservation> = [guaranteed(0, 1, 3)]
  for site in [0, 20, 40] {
    for suitable in [site, site + 20] { sites[suitable].hookups.push("kind {site}") }
    reservations.push(Reservation { ..stay(site, 4, 6), hookups: ["kind {site}"] })
  }

  expect best_placement(Campground { sites, reservations, today: 0 }) == [0, 20, 40, 60]
}

test "a large campground's plan keeps the rules and closes most gaps" {
  ground = random_ground(each(1, 2), 12, 40)
  placement = best_placement(ground, tries_per_pass: 50)
  expect model.is_allowed(ground, placement)
  expect 2 * model.score(ground, placement).0 < model.gaps(ground.reservations, ground.today).size
  expect best_placement(ground, tries_per_pass: 50) == placement
}

test "even with no sampling, no single move would improve the plan" {
  ground = random_ground(u64(each(0..20)), 7, 16)
  placement = best_placement(ground, tries_per_pass: 0)
  expect model.is_allowed(ground, placement)

  score = model.score(ground, placement)
  for party in 0..placement.size {
    for site in 0..ground.sites.size {
      var other = copy placement
      other[party] = site
      expect not model.is_allowed(ground, other) or model.score(ground, other) >= score
    }
  }
}

test "a gap can be filled by a one-night stay from another site" {
  sites = List.filled_by(30, number => plain_site("{number}"))
  reservations: List<Reservation> = [guaranteed(0, 1, 3), guaranteed(0, 4, 6), stay(17, 3, 4)]
  expect best_placement(Campground { sites, reservations, today: 0 }, tries_per_pass: 0)
    == [0, 0, 0]
}
