import random
import ./model
import ./samples { random_ground, stay }

test "moves that share a site are linked across one night, but not two" {
  // The first party goes from site 0 to site 1.
  (from, to) = each((0, 2), (1, 2), (2, 0), (2, 1))
  expect linked_groups([stay(0, 5, 7), stay(from, 8, 9)], [1, to]) == [[0, 1]]
  expect linked_groups([stay(0, 5, 7), stay(from, 1, 4)], [1, to]) == [[0, 1]]
  expect linked_groups([stay(0, 5, 7), stay(from, 9, 10)], [1, to]) == [[0], [1]]
  expect linked_groups([stay(0, 5, 7), stay(from, 1, 3)], [1, to]) == [[0], [1]]
}

test "moves aren't linked by their dates alone, or by a party that stays" {
  expect linked_groups([stay(0, 1, 3), stay(2, 1, 3)], [1, 3]) == [[0], [1]]
  expect linked_groups([stay(0, 1, 3), stay(0, 3, 6), stay(0, 6, 8)], [1, 0, 1]) == [[0], [2]]
}

test "a long stay links moves that are far apart" {
  expect linked_groups([stay(0, 1, 3), stay(0, 50, 53), stay(1, 1, 60)], [2, 3, 0]) == [[0, 2, 1]]
}

test "any moves are grouped as the model groups them" (seed: u64) {
  ground = each(random_ground(seed, 5, 20), samples.ground_with_long_stays(seed, 5))
  var rng = random.new(seed)
  placement: List<Size> =
    ground.reservations.map(party => if rng.chance(0.5) { rng.below(5) } else { party.site })
  expect linked_groups(ground.reservations, placement).map(group => group.sorted())
    == model.steps(ground, placement)
}
