// Showing a plan with `--steps`.
import server/scenarios
import ../main { expect_report, run_on }
import ./fixtures { alike_sites, mixed_sites, one_gap, two_steps }

test "each step has a table, and each gap that's closed names its step" with scenarios {
  expected = """
    Moving 3 parties takes the one-night gaps from 4 to 1.

    Step 1, for 2 gaps fewer (2):
      Reservation  Arrive      Depart      From  To  Guest
      R2           2027-06-14  2027-06-17  A1    A2  Bo Diaz
      R4           2027-06-15  2027-06-18  A2    A1  Di Shah

    Step 2, for 1 gap fewer (1):
      Reservation  Arrive      Depart      From  To  Guest
      R6           2027-06-25  2027-06-27  A1    A2  Flo Okoye

    Gaps closed (3):
      Night       Site  Step
      2027-06-13  A1    1
      2027-06-14  A2    1
      2027-06-24  A1    2

    Gaps that remain (1):
      Night       Site
      2027-07-04  A1

    """
  expect_report(alike_sites, two_steps, expected, "--steps")
}

test "moves with one night between them are one step, and with two they're separate"
    with scenarios {
  rows = [
    "R1,Ann Lee,A1,2027-06-08,2027-06-13,20,,no",
    "R2,Bo Diaz,A1,2027-06-14,2027-06-16,20,,no",
    "R3,Cy Park,A2,2027-06-17,2027-06-19,20,,no",
    "R4,Di Shah,A2,2027-06-20,2027-06-22,20,,yes",
    "R5,Ed Novak,A1,2027-06-27,2027-06-30,20,,yes",
    "R6,Flo Okoye,A1,2027-07-01,2027-07-03,20,,no",
    "R7,Gus Hart,A2,2027-07-05,2027-07-07,20,,no",
    "R8,Hal Ito,A2,2027-07-08,2027-07-10,20,,yes",
  ]
  expected = """
    Moving 4 parties takes the one-night gaps from 4 to 0.

    Step 1, for 2 gaps fewer (2):
      Reservation  Arrive      Depart      From  To  Guest
      R2           2027-06-14  2027-06-16  A1    A2  Bo Diaz
      R3           2027-06-17  2027-06-19  A2    A1  Cy Park

    Step 2, for 1 gap fewer (1):
      Reservation  Arrive      Depart      From  To  Guest
      R6           2027-07-01  2027-07-03  A1    A2  Flo Okoye

    Step 3, for 1 gap fewer (1):
      Reservation  Arrive      Depart      From  To  Guest
      R7           2027-07-05  2027-07-07  A2    A1  Gus Hart

    Gaps closed (4):
      Night       Site  Step
      2027-06-13  A1    1
      2027-06-19  A2    1
      2027-06-30  A1    2
      2027-07-07  A2    3

    """
  expect_report(alike_sites, rows, expected, "--steps")
}

test "a step's title counts the gaps that it creates against it" with scenarios {
  rows = [
    "R1,Ann Lee,A1,2027-06-15,2027-06-18,20,,no",
    "R2,Bo Diaz,A1,2027-06-23,2027-06-25,20,,no",
    "R3,Cy Park,A1,2027-06-26,2027-06-29,20,,no",
    "R4,Di Shah,A2,2027-06-12,2027-06-15,20,,no",
    "R5,Ed Novak,A2,2027-06-15,2027-06-19,20,,no",
    "R6,Flo Okoye,A2,2027-06-20,2027-06-22,20,,no",
    "R7,Gus Hart,A2,2027-06-23,2027-06-26,20,,no",
  ]
  expected = """
    Moving 2 parties takes the one-night gaps from 3 to 1.

    Step 1, for 1 gap fewer (1):
      Reservation  Arrive      Depart      From  To  Guest
      R6           2027-06-20  2027-06-22  A2    A1  Flo Okoye

    Step 2, for 1 gap fewer (1):
      Reservation  Arrive      Depart      From  To  Guest
      R3           2027-06-26  2027-06-29  A1    A2  Cy Park

    Gaps closed (3):
      Night       Site  Step
      2027-06-19  A2    1
      2027-06-22  A2    1
      2027-06-25  A1    2

    Gaps created (1):
      Night       Site  Step
      2027-06-22  A1    1

    """
  expect_report(alike_sites, rows, expected, "--steps")
}

test "steps aren't a limit, so a report with no plan is the same with them" with scenarios {
  rows = one_gap(guaranteed: "yes")
  expect run_on(mixed_sites, rows, "--steps") == run_on(mixed_sites, rows)
}
