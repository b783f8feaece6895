// Day 0 is 1970-01-01.
import ./plan
import ./samples { plain_ground, stay }

// Gives three sites names that aren't in alphabetical order.
fn with_site_names(take ground: Campground) -> Campground {
  for at, name in ["Pine", "Ash", "Oak"] { ground.sites[at].name = name }
  ground
}

fn planned(ground: Campground, placement: [Size]) -> Outcome {
  found = plan.offer(ground, placement) else panic("the test's plan closes a gap")
  Outcome { verdict: :planned(found), called_off: [] }
}

test "gaps are listed by night, and then in the order of the file of sites" {
  gaps =
    Set.of([(1, 3), (0, 5), (2, 3), (0, 3), (2, 1)].map(((site, night)) => Gap { site, night }))
  outcome = Outcome { verdict: :unchanged(:no_plan_found, gaps), called_off: [] }
  ground = with_site_names(plain_ground(3, today: -1, []))
  expect describe(ground, outcome, shows_steps: false) == """
    No plan was found that leaves fewer one-night gaps, so the bookings stay as they are.

    Gaps that remain (5):
      Night       Site
      1970-01-02  Oak
      1970-01-04  Pine
      1970-01-04  Ash
      1970-01-04  Oak
      1970-01-06  Pine

    """
}

test "moves are listed by arrival, and then in the order of the file of reservations" {
  ground = with_site_names(plain_ground(3, today: -1, [
    stay(0, 20, 22),
    stay(1, 4, 19),
    stay(0, 4, 6),
    stay(0, 1, 3),
    stay(0, 23, 25),
  ]))
  expect describe(ground, planned(ground, [1, 2, 1, 0, 0]), shows_steps: false) == """
    Moving 3 parties takes the one-night gaps from 2 to 0.

    Moves, to be made all together (3):
      Reservation  Arrive      Depart      From  To   Guest
      1/4          1970-01-05  1970-01-20  Ash   Oak
      0/4          1970-01-05  1970-01-07  Pine  Ash
      0/20         1970-01-21  1970-01-23  Pine  Ash

    Gaps closed (2):
      Night       Site
      1970-01-04  Pine
      1970-01-23  Pine

    """
}

test "steps are numbered by their first moves, and a step's moves are in the usual order" {
  ground = with_site_names(plain_ground(3, today: -1, [
    stay(0, 20, 22),
    stay(0, 7, 9),
    stay(1, 4, 5),
    stay(0, 4, 7),
    stay(0, 1, 3),
    stay(0, 23, 25),
  ]))
  expect describe(ground, planned(ground, [1, 1, 2, 1, 0, 0]), shows_steps: true) == """
    Moving 4 parties takes the one-night gaps from 2 to 0.

    Step 1, for 1 gap fewer (3):
      Reservation  Arrive      Depart      From  To   Guest
      1/4          1970-01-05  1970-01-06  Ash   Oak
      0/4          1970-01-05  1970-01-08  Pine  Ash
      0/7          1970-01-08  1970-01-10  Pine  Ash

    Step 2, for 1 gap fewer (1):
      Reservation  Arrive      Depart      From  To   Guest
      0/20         1970-01-21  1970-01-23  Pine  Ash

    Gaps closed (2):
      Night       Site  Step
      1970-01-04  Pine  1
      1970-01-23  Pine  2

    """
}

test "moves that are called off are in the same order as moves" {
  ground =
    with_site_names(plain_ground(3, today: -1, [stay(0, 20, 22), stay(1, 4, 19), stay(0, 4, 6)]))
  outcome = Outcome { verdict: :unchanged(:no_moves_left, Set()), called_off: [2, 0, 1] }
  expect describe(ground, outcome, shows_steps: false) == """
    No moves are left after the refusals, so the bookings stay as they are.

    Moves called off by others' refusals (3):
      Reservation  Arrive      Depart      Stays on  Guest
      1/4          1970-01-05  1970-01-20  Ash
      0/4          1970-01-05  1970-01-07  Pine
      0/20         1970-01-21  1970-01-23  Pine

    """
}
