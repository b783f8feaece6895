import random
import ./model
import ./samples { guaranteed, plain_ground, random_ground, stay }

test "at the limit, a party goes back in exchange for a better move weeks away" {
  ground = plain_ground(2, today: -1, [
    guaranteed(0, 1, 3),
    stay(0, 4, 6),
    guaranteed(1, 41, 43),
    stay(1, 44, 46),
    guaranteed(1, 47, 49),
  ])
  var board = Board(ground)
  board.make([Move { party: 1, site: 1 }])
  cut_down(edit board, 1)
  expect board.placement == [0, 0, 1, 0, 1]
}

test "a spare move fills a gap with a one-night stay" {
  ground = plain_ground(2, today: -1, [guaranteed(0, 1, 3), guaranteed(0, 4, 6), stay(1, 3, 4)])
  var board = Board(ground)
  cut_down(edit board, 1)
  expect board.placement == [0, 0, 0]
}

test "even a plan of random moves is cut down until no move or exchange would help" (
  seed: u64,
  max_moves: samples.SmallDay,
) {
  var ground = random_ground(seed, 5, 24), rng = random.new(seed)
  ground.limits.max_moves = max_moves
  var board = Board(ground)
  for party in 0..ground.reservations.size {
    move = Move { party, site: rng.below(5) }
    if saving_of(board, move) is not none { board.make([move]) }
  }

  cut_down(edit board, max_moves)
  model.expect_no_move_or_exchange_helps(ground, board.placement)
}
