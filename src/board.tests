import ./model
import ./samples { Booking, Nights, SmallDay, guaranteed, plain_ground, stay }

test "a party moves only among the chosen sites, and only from inside the window" {
  ground = plain_ground(4, today: 0, [guaranteed(0, 1, 3), stay(0, 4, 6)])
  var board = Board(ground)
  expect not board.rearrange([0, 2], Window { from: 4, to: 5 }, 2)
  expect not board.rearrange([1, 2], all_dates, 2)
  expect board.placement == [0, 0]

  expect board.rearrange([0, 2], Window { from: 4, to: 6 }, 2)
  expect board.placement == [0, 2]
  expect board.occupants(0, all_dates) == [0] and board.occupants(2, all_dates) == [1]
}

test "a gap that would open just outside the window is counted" {
  ground = plain_ground(4, today: 0, [stay(0, 1, 3), stay(0, 4, 6), stay(1, 7, 9), stay(2, 1, 3)])
  var board = Board(ground)
  expect not board.rearrange([0, 1, 2], Window { from: 4, to: 6 }, 2)
  expect board.placement == [0, 0, 1, 2]
}

test "a party isn't put on a site that doesn't suit it" {
  var ground = plain_ground(4, today: 0, [
    guaranteed(0, 1, 3),
    Reservation { ..stay(0, 4, 6), hookups: ["water"] },
  ])
  for site in [0, 3] { ground.sites[site].hookups = ["water"] }
  var board = Board(ground)
  expect board.rearrange([0, 1, 2, 3], all_dates, 2)
  expect board.placement == [0, 3]
}

test "both parties beside a gap are found, if it's tonight or later" {
  var ground =
    plain_ground(4, today: 0, [stay(1, 4, 6), stay(0, 1, 3), stay(1, 6, 8), stay(1, 1, 3)])
  ground.today = each(2, 3, 4)
  expected: List<Size> = if ground.today <= 3 { [3, 0] } else { [] }
  expect Board(ground).parties_beside_gaps() == expected
}

test "a gap is left alone if nobody who arrives within the dates could close it" {
  var ground = plain_ground(4, today: 0, [stay(0, 2, 5), stay(0, 6, 8)])
  day = each(1..9)
  (ground.limits.move_from, ground.limits.move_until) = (day, day)
  expected: List<Size> = if day is 2 | 5 | 6 { [0, 1] } else { [] }
  expect Board(ground).parties_beside_gaps() == expected
}

data Rearrangement { sites: List<samples.SmallSite>, from: SmallDay, nights: SmallDay }

test "no rearrangement double-books a site or adds to the cost" (
  bookings: [Booking; 12],
  rearrangements: List<Rearrangement>,
  gap_cost: Nights,
  drawn_today: SmallDay,
) {
  today = each(0, drawn_today)
  ground =
    plain_ground(4, today, samples.first_come(bookings.map(booking => booking.reservation())))
  var board = Board(ground), cost = gap_cost * model.gaps(ground.reservations, today).size
  for asked in rearrangements {
    window = Window { from: asked.from, to: asked.from + asked.nights }
    sites = Set.of(asked.sites.map(site => Size(site))).keys()
    is_cheaper = board.rearrange(sites, window, gap_cost)

    placed = model.placed(ground, board.placement)
    expect not model.is_double_booked(placed)
    new_cost = gap_cost * model.gaps(placed, today).size + model.move_count(ground, board.placement)
    expect if is_cheaper { new_cost < cost } else { new_cost == cost }
    cost = new_cost
  }
}

test "three parties that change places for nothing are sent back, and a useful step is kept" {
  ground = plain_ground(4, today: 0, [
    stay(0, 2, 4),
    stay(1, 2, 4),
    stay(2, 2, 4),
    stay(3, 2, 4),
    stay(3, 5, 7),
    stay(3, 8, 9),
  ])
  var board = Board(ground)
  expect board.make([0, 1, 2].map(party => Move { party, site: (party + 1) % 3 })) == 0
  expect board.make([Move { party: 5, site: 0 }]) == 1

  expect board.drop_useless_steps()
  expect not board.drop_useless_steps()
  expect board.placement == [0, 1, 2, 3, 3, 0]
}

test "a move saves what a night-by-night count says" (seed: u64, today: SmallDay) {
  ground = Campground { ..samples.random_ground(seed, 4, 16), today }
  var board = Board(ground), saving = 0
  for party in 0..ground.reservations.size {
    for site in 0..4 {
      var placement = copy board.placement
      placement[party] = site
      fits = not model.is_double_booked(model.placed(ground, placement))
      expect (board.gaps_added(party, site) is not none) == fits
      if not fits { continue }

      saving += board.make([Move { party, site }])
      expect board.placement == placement and saving == model.gaps_saved(ground, placement)
    }
  }
}
