import ./campground { Limits }
import ./model
import ./search
import ./samples { guaranteed, plain_ground, random_ground, stay, with_guests }

test "a plan that closes a gap is offered" {
  ground = plain_ground(3, today: 10, [stay(0, 11, 13), stay(0, 14, 16), stay(0, 17, 19)])
  plan = offer(ground, [1, 0, 0]) else panic("that closes a gap")
  expect plan.moved == [0]
  expect plan.reservations.map(party => party.site) == [1, 0, 0]
  expect plan.closed.keys() == [Gap { site: 0, night: 10 }, Gap { site: 0, night: 13 }]
  expect plan.created.keys() == [Gap { site: 1, night: 10 }]
  expect plan.remaining.keys() == [Gap { site: 0, night: 16 }]
}

test "a plan that creates as many gaps as it closes isn't offered" {
  ground = plain_ground(3, today: 10, [stay(0, 11, 13), stay(0, 14, 16), stay(1, 17, 19)])
  expect offer(ground, [0, 1, 1]) is none
  expect offer(ground, [0, 0, 1]) is none
  expect offer(ground, [0, 0, 0]) is none
}

test "a plan may create a gap if it closes two" {
  ground =
    plain_ground(3, today: 10, [stay(0, 11, 13), stay(0, 14, 16), stay(0, 17, 19), stay(1, 17, 20)])
  plan = offer(ground, [0, 1, 0, 1]) else panic("that leaves one gap of two")
  expect plan.closed.size == 2 and plan.created.keys() == [Gap { site: 1, night: 16 }]
}

test "a proposal that would harm a guest is refused, though it closes a gap" {
  var ground = plain_ground(3, today: 10, [
    stay(0, 10, 13),
    Reservation { ..stay(0, 14, 16), vehicle_length: 20 },
    guaranteed(0, 17, 19),
    stay(1, 15, 16),
  ])

  ground.sites[2].max_length = 0  // This one is for tents.
  expect offer(ground, [2, 0, 0, 1]) fails :fixed_party_moved
  expect offer(ground, [0, 0, 2, 1]) fails :fixed_party_moved
  expect offer(ground, [0, 2, 0, 1]) fails :unsuitable_site
  expect offer(ground, [0, 3, 0, 1]) fails :unsuitable_site
  expect offer(ground, [0, 1, 0, 1]) fails :double_booking
  expect offer(ground, [0, 1, 0, 2]) is not none
}

test "a party may move only if it arrives within the dates, however late it leaves" {
  var ground = plain_ground(3, today: 10, [stay(0, 9, 13), stay(0, 14, 16)])
  ground.limits = each(Limits { move_from: 14, move_until: 14 }, Limits { move_from: 2 })
  expect offer(ground, [0, 1]) is not none
  expect offer(ground, [1, 0]) fails :fixed_party_moved

  ground.limits = each(Limits { move_from: 15 }, Limits { move_until: 13 })
  expect offer(ground, [0, 1]) fails :fixed_party_moved
}

test "every proposal for a small campground is judged as a night-by-night count would" (seed: u64) {
  var ground = random_ground(seed, 2, 9)
  ground.reservations.truncate(5)
  if each(false, true) { ground = with_guests(ground, seed) }
  if each(false, true) { ground = samples.with_limits(ground, seed) }
  gaps_before = model.gaps(ground.reservations, ground.today).size
  for placement in model.all_placements(ground.reservations.size, ground.sites.size) {
    if not model.is_allowed(ground, placement) {
      expect offer(ground, placement) fails _
      continue
    }

    (gaps_after, move_count) = model.score(ground, placement)
    if gaps_after < gaps_before and model.has_useless_step(ground, placement) {
      expect offer(ground, placement) fails :useless_step
      continue
    }

    offered = offer(ground, placement)
    expect (offered is not none) == (gaps_after < gaps_before)
    if offered is some(plan) { expect plan.moved.size == move_count }
  }
}

test "a plan with a step that saves nothing is refused" {
  ground = plain_ground(3, today: 10, [stay(0, 9, 13), stay(0, 14, 16), stay(0, 18, 20)])
  expect offer(ground, [0, 1, 1]) fails :useless_step
}

test "any choice of steps books no site twice, and closes and creates just their gaps" (seed: u64) {
  ground = random_ground(seed, 4, 20)
  placement = search.best_placement(ground)
  plan = offer(ground, placement) else return
  expect plan.steps.flat_map(step => step.moved).sorted() == plan.moved

  for choice in model.all_choices(plan.steps.size) {
    chosen = choice.map(number => plan.steps[number])
    partial = model.only_moving(ground, placement, chosen.flat_map(step => step.moved))
    expect model.is_allowed(ground, partial)
    expect model.gaps_saved(ground, partial) == chosen.sum(step => step.saving())

    var gaps = plan.remaining.union(plan.closed)
    for step in chosen { gaps = gaps.difference(step.closed).union(step.created) }
    expect gaps.map(gap => (Int(gap.site), gap.night)).sorted()
      == model.gaps(model.placed(ground, partial), ground.today)
  }
}
