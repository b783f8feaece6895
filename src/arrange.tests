import ./campground
import ./model
import ./samples { Nights, SmallDay }

fn on_two_lanes(booked: Lane, arrive: Day, depart: Day) -> Stay {
  var allowed = [false; max_lanes]
  (allowed[0], allowed[1]) = (true, true)
  Stay { arrive, depart, allowed, booked }
}

test "a gap is closed only if it costs more than the moves" {
  stays = [on_two_lanes(0, 1, 3), on_two_lanes(1, 1, 4), on_two_lanes(0, 4, 6)]
  expect cheapest(stays, 0, 2) == [0, 1, 1]
  expect cheapest(stays, 0, 0) == [0, 1, 0]
  expect cheapest(stays, 4, 2) == [0, 1, 0]
}

test "three stays don't fit on two lanes at once" {
  expect cheapest([on_two_lanes(0, 1, 3), on_two_lanes(1, 1, 3), on_two_lanes(0, 2, 3)], 0, 2)
    is none
}

data Sample { arrive: SmallDay, nights: Nights, allowed: [Bool; max_lanes], booked: Lane? }

// Returns none if the stays can't be on these lanes.
fn model_cost(stays: [Stay], lanes: [Size], today: Day, gap_cost: Int) -> Int? {
  var placed = List<campground.Reservation>(), moves = 0
  for at, each in stays {
    if not each.allowed[lanes[at]] { return none }
    if each.booked != lanes[at] { moves += 1 }
    placed.push(samples.stay(lanes[at], each.arrive, each.depart))
  }

  if model.is_double_booked(placed) { return none }
  moves + gap_cost * model.gaps(placed, today).size
}

test "no arrangement is cheaper" (drawn: [Sample; 5], today: SmallDay, gap_cost: Nights) {
  stays = drawn.sorted_by(each => each.arrive).map(each => Stay {
    arrive: each.arrive,
    depart: each.arrive + each.nights,
    allowed: each.allowed,
    booked: each.booked,
  })

  costs = model.all_placements(stays.size, max_lanes)
    .filter_map(lanes => model_cost(stays, lanes, today, gap_cost))
  lanes = cheapest(stays, today, gap_cost) else {
    expect costs.is_empty()
    return
  }

  expect not costs.is_empty()
  expect model_cost(stays, lanes.map(lane => Size(lane)), today, gap_cost) == costs.min()
}

test "no arrangement within a limit on moves is better" (seed: u64) {
  var ground = samples.random_ground(seed, 3, 12)
  ground.reservations = ground.reservations.sorted_by(party => party.arrive).first_items(8)
  stays = ground.reservations.map(party => {
    var each = on_two_lanes(Lane(party.site), party.arrive, party.depart)
    each.allowed[2] = true
    each
  })

  scores = model.all_placements(stays.size, 3)
    .filter(lanes => not model.is_double_booked(model.placed(ground, lanes)))
    .map(lanes => model.score(ground, lanes))
  for max_moves in 0..=stays.size {
    lanes = best_within(stays, ground.today, max_moves).map(lane => Size(lane))
    expect not model.is_double_booked(model.placed(ground, lanes))
    expect model.score(ground, lanes) == scores.filter(score => score.1 <= max_moves).min()
  }
}
