// The options `--move-from`, `--move-until` and `--max-moves`.
import server/scenarios
import ../main { expect_report, run_on }
import ./fixtures { alike_sites, exchange, mixed_sites, one_gap }

// Only the first line counts, since a line of usage would name every option.
fn expect_usage_error(options: Str, named: [Str]) {
  outcome = run_on(mixed_sites, [], options)
  expect outcome.exit_code == 2 and outcome.stdout == ""
  for name in named { expect outcome.stderr.lines()[0].contains(name) }
}

test "only parties that arrive within the dates move, and gaps on all dates are listed"
    with scenarios {
  rows = [
    "R1,Ann Lee,A1,2027-06-08,2027-06-13,20,,no",
    "R2,Bo Diaz,A1,2027-06-14,2027-06-16,20,,no",
    "R3,Cy Park,A1,2027-06-18,2027-06-20,20,,yes",
    "R4,Di Shah,A1,2027-06-21,2027-06-23,20,,no",
    "R5,Ed Novak,A1,2027-06-25,2027-06-27,20,,yes",
    "R6,Flo Okoye,A1,2027-06-27,2027-06-30,20,,no",
    "R7,Gus Hart,A1,2027-07-01,2027-07-03,20,,yes",
    "R8,Hal Ito,A1,2027-07-04,2027-07-06,20,,no",
  ]
  expected = """
    Moving 2 parties takes the one-night gaps from 4 to 2.

    Moves, to be made all together (2):
      Reservation  Arrive      Depart      From  To  Guest
      R4           2027-06-21  2027-06-23  A1    A2  Di Shah
      R6           2027-06-27  2027-06-30  A1    A2  Flo Okoye

    Gaps closed (2):
      Night       Site
      2027-06-20  A1
      2027-06-30  A1

    Gaps that remain (2):
      Night       Site
      2027-06-13  A1
      2027-07-03  A1

    """
  expect_report(alike_sites, rows, expected, "--move-from 2027-06-21 --move-until 2027-06-27")
}

test "the best single move is found, though it's no part of the unlimited plan" with scenarios {
  rows = [
    "R1,Ann Lee,A1,2027-06-15,2027-06-18,20,,no",
    "R2,Bo Diaz,A1,2027-06-23,2027-06-25,20,,no",
    "R3,Cy Park,A1,2027-06-26,2027-06-28,20,,no",
    "R4,Di Shah,A2,2027-06-13,2027-06-15,20,,no",
    "R5,Ed Novak,A2,2027-06-15,2027-06-17,20,,yes",
    "R6,Flo Okoye,A2,2027-06-18,2027-06-22,20,,no",
    "R7,Gus Hart,A2,2027-06-24,2027-06-26,20,,no",
  ]
  expected = """
    Moving 1 party takes the one-night gaps from 2 to 1.

    Moves, to be made all together (1):
      Reservation  Arrive      Depart      From  To  Guest
      R3           2027-06-26  2027-06-28  A1    A2  Cy Park

    Gaps closed (1):
      Night       Site
      2027-06-25  A1

    Gaps that remain (1):
      Night       Site
      2027-06-17  A2

    """
  expect_report(alike_sites, rows, expected, "--max-moves 1")
}

test "a limit goes to the moves that save the most, wherever they are" with scenarios {
  sites = "site,max_length,hookups\nA,40,water\nB,40,water\n"
    + "C,30,power\nD,30,power\nE,20,sewer\nF,20,sewer\n"
  rows = [
    "R1,Ann Lee,A,2027-06-08,2027-06-13,35,water,no",
    "R2,Bo Diaz,A,2027-06-14,2027-06-17,35,water,no",
    "R3,Cy Park,A,2027-06-18,2027-06-20,35,water,yes",
    "R4,Di Shah,C,2027-06-12,2027-06-14,25,power,yes",
    "R5,Ed Novak,C,2027-06-15,2027-06-17,25,power,no",
    "R6,Flo Okoye,E,2027-06-20,2027-06-22,18,sewer,yes",
    "R7,Gus Hart,E,2027-06-23,2027-06-25,18,sewer,no",
    "R8,Hal Ito,E,2027-06-26,2027-06-28,18,sewer,yes",
  ]
  expected = """
    Moving 2 parties takes the one-night gaps from 5 to 1.

    Step 1, for 2 gaps fewer (1):
      Reservation  Arrive      Depart      From  To  Guest
      R2           2027-06-14  2027-06-17  A     B   Bo Diaz

    Step 2, for 2 gaps fewer (1):
      Reservation  Arrive      Depart      From  To  Guest
      R7           2027-06-23  2027-06-25  E     F   Gus Hart

    Gaps closed (4):
      Night       Site  Step
      2027-06-13  A     1
      2027-06-17  A     1
      2027-06-22  E     2
      2027-06-25  E     2

    Gaps that remain (1):
      Night       Site
      2027-06-14  C

    """
  expect_report(sites, rows, expected, "--max-moves 2 --steps")
}

test "half of an exchange isn't offered" with scenarios {
  expected = """
    No plan was found within the limits, so the bookings stay as they are.

    Gaps that remain (2):
      Night       Site
      2027-06-13  A1
      2027-06-14  A2

    """
  expect_report(alike_sites, exchange, expected, "--max-moves 1")
}

test "a report with no plan says if there were limits, unless there are no gaps" with scenarios {
  limit = each(
    "--move-from 2027-06-15",
    "--move-until 2027-06-13",
    "--move-until 2020-01-01",
    "--max-moves 0",
  )
  expected = """
    No plan was found within the limits, so the bookings stay as they are.

    Gaps that remain (1):
      Night       Site
      2027-06-13  A1

    """
  expect_report(mixed_sites, one_gap(), expected, limit)
  expect run_on(mixed_sites, [], limit) == run_on(mixed_sites, [])
}

test "two empty nights and a past stay make no gap, even with no moves allowed" with scenarios {
  rows = [
    "R1,Ann Lee,A1,2027-06-08,2027-06-12,20,,no",
    "R2,Bo Diaz,A1,2027-06-14,2027-06-17,20,,no",
    "R1,Cy Park,Z9,2027-06-01,2027-06-09,20,,no",
  ]
  expected = "There are no one-night gaps, so the bookings stay as they are.\n"
  expect_report("site,max_length,hookups\nA1,40,\n", rows, expected, "--max-moves 0")
}

test "a limit that holds nobody back changes nothing" with scenarios {
  limit = each(
    "--move-from 2020-01-01",
    "--move-from 2027-06-14 --move-until 2027-06-14",
    "--max-moves 1",
    "--max-moves 9223372036854775807",
    "--max-moves 100000000000000000000",
  )
  expect run_on(mixed_sites, one_gap(), limit) == run_on(mixed_sites, one_gap())
}

test "a bad date is refused by its option's name" with scenarios {
  option = each("--move-from", "--move-until")
  date = each("2027-02-30", "soon", "")
  expect_usage_error("{option} {date}", [option])
}

test "dates that are out of order are refused by both names" with scenarios {
  expect_usage_error("--move-from 2027-06-20 --move-until 2027-06-19", [
    "--move-from", "--move-until",
  ])
}

test "a bad number of moves is refused by its option's name" with scenarios {
  number = each("-1", "1.5", "1e3", "ten", "")
  expect_usage_error("--max-moves {number}", ["--max-moves"])
  expect_usage_error("--max-moves={number}", ["--max-moves"])
}
