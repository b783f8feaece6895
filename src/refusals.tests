import random
import ./model
import ./samples { guaranteed, plain_ground, random_ground, stay }
import ./search

// The refusers are positions in the reservations.
fn left_of(ground: Campground, placement: [Size], refusers: [Size]) -> List<Size> {
  whole = plan.offer(ground, placement) else panic("the test's plan closes a gap")
  placement_after(ground, whole, Set.of(refusers.map(at => ground.reservations[at].id)))
}

test "a refusal holds back the whole chain behind it, and nobody ahead of it" {
  // Each of the first three parties is beside a gap, and takes the next one's site.
  ground = plain_ground(4, today: -1, [
    stay(0, 4, 6),
    stay(1, 4, 6),
    stay(2, 5, 7),
    guaranteed(0, 1, 3),
    guaranteed(1, 7, 9),
    guaranteed(2, 8, 10),
  ])

  expect left_of(ground, [1, 2, 3, 0, 1, 2], [2]) == [0, 1, 2, 0, 1, 2]
  expect left_of(ground, [1, 2, 3, 0, 1, 2], [1]) == [0, 1, 3, 0, 1, 2]
  expect left_of(ground, [1, 2, 3, 0, 1, 2], [0]) == [0, 2, 3, 0, 1, 2]
}

test "a long stay holds back everyone on its nights, but not one who comes as it leaves" {
  ground = plain_ground(4, today: -1, [
    stay(0, 1, 20),
    stay(1, 2, 4),
    stay(1, 5, 7),
    stay(2, 19, 20),
    stay(2, 20, 22),
    guaranteed(2, 23, 25),
  ])

  expect left_of(ground, [3, 0, 0, 0, 0, 2], [0]) == [0, 1, 1, 2, 0, 2]
}

test "a move that only made room is dropped, unless its step still saves a gap" {
  // The second party makes room for the first, and the third closes a gap of its own.
  ground = plain_ground(4, today: -1, [
    stay(0, 4, 6),
    stay(1, 4, 6),
    stay(1, 6, 8),
    guaranteed(0, 1, 3),
    guaranteed(1, 9, 11),
  ])

  expect left_of(ground, [1, 2, 1, 0, 1], [0]) == [0, 1, 1, 0, 1]
  expect left_of(ground, [1, 2, 2, 0, 1], [0]) == [0, 2, 2, 0, 1]
}

test "a move that would now open a gap is dropped, though the rest would make up for it" {
  // The second party makes room for the first, but alone it leaves a night empty behind it.
  ground = plain_ground(4, today: -1, [
    stay(0, 4, 5),
    stay(1, 4, 5),
    stay(0, 23, 25),
    guaranteed(0, 1, 3),
    guaranteed(1, 2, 4),
    guaranteed(1, 5, 7),
    guaranteed(0, 20, 22),
    guaranteed(0, 26, 28),
  ])

  expect left_of(ground, [1, 2, 1, 0, 1, 1, 0, 0], [0]) == [0, 1, 1, 0, 1, 1, 0, 0]
}

test "any refusals leave what the model leaves, and that keeps every rule" (seed: u64) {
  var ground = each(
    random_ground(seed, 4, 20),
    random_ground(seed, 7, 20),
    samples.ground_with_long_stays(seed, 9),
  )
  if each(false, true) { ground = samples.with_limits(ground, seed) }
  placement = search.best_placement(ground, tries_per_pass: 1)
  whole = plan.offer(ground, placement) else return

  var rng = random.new(seed)
  everyone: List<Size> = List.filled_by(placement.size, at => at)
  several = everyone.filter(_ => rng.chance(0.3))
  for refusers in whole.moved.map(at => copy everyone[at..at + 1]) + [[], several, everyone] {
    left = left_of(ground, placement, refusers)
    expect left == model.after_refusals(ground, placement, refusers)
    expect (plan.offer(ground, left) is none) == (model.move_count(ground, left) == 0)
    expect refusers.all(at => left[at] == ground.reservations[at].site)

    // A step that nobody refused stands as it was.
    for step in whole.steps.filter(step => not step.moved.any(at => refusers.has(at))) {
      expect step.moved.all(at => left[at] == placement[at])
    }
  }
}
