// The examples in README.md.
import server/scenarios { CommandResult }
import ../main { run_on_files }

const example_sites: [u8] = embed "../../example/sites.csv"
const example_bookings: [u8] = embed "../../example/reservations.csv"

fn expect_example(expected: Str, options: Str = "") {
  expect run_on_files(example_sites, example_bookings, options)
    == CommandResult { stdout: expected }
}

test "the example gets the plan that README.md shows" with scenarios {
  expect_example("""
    Moving 2 parties takes the one-night gaps from 5 to 3.

    Moves, to be made all together (2):
      Reservation  Arrive      Depart      From  To  Guest
      R2           2027-06-14  2027-06-17  A1    A2  Bo Diaz
      R4           2027-06-15  2027-06-18  A2    A1  Di Shah

    Gaps closed (2):
      Night       Site
      2027-06-13  A1
      2027-06-14  A2

    Gaps that remain (3):
      Night       Site
      2027-06-10  A2
      2027-06-10  T1
      2027-06-13  T1

    """)
}

test "the example gets the steps that README.md shows" with scenarios {
  expected = """
    Moving 2 parties takes the one-night gaps from 5 to 3.

    Step 1, for 2 gaps fewer (2):
      Reservation  Arrive      Depart      From  To  Guest
      R2           2027-06-14  2027-06-17  A1    A2  Bo Diaz
      R4           2027-06-15  2027-06-18  A2    A1  Di Shah

    Gaps closed (2):
      Night       Site  Step
      2027-06-13  A1    1
      2027-06-14  A2    1

    Gaps that remain (3):
      Night       Site
      2027-06-10  A2
      2027-06-10  T1
      2027-06-13  T1

    """
  expect_example(expected, "--move-until 2027-07-10 --max-moves 20 --steps")
}

test "the example gets what README.md shows for a refusal" with scenarios {
  expected = """
    No moves are left after the refusals, so the bookings stay as they are.

    Moves called off by others' refusals (1):
      Reservation  Arrive      Depart      Stays on  Guest
      R4           2027-06-15  2027-06-18  A2        Di Shah

    Gaps that remain (5):
      Night       Site
      2027-06-10  A2
      2027-06-10  T1
      2027-06-13  A1
      2027-06-13  T1
      2027-06-14  A2

    """
  expect_example(expected, "--refused R2")
}
