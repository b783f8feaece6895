// Which gaps a plan closes, and how the report shows them.
import server/scenarios
import ../main { expect_report, run_on }
import ./fixtures { alike_sites, mixed_sites, one_gap }

test "a campground with no bookings has no gaps" with scenarios {
  expect_report(mixed_sites, [], "There are no one-night gaps, so the bookings stay as they are.\n")
}

test "gaps that can't be closed are listed by date" with scenarios {
  rows = [
    "R1,Ann,A1,2027-06-12,2027-06-14,35,sewer,no",
    "R2,Bo,A1,2027-06-15,2027-06-17,20,,yes",
    "R3,Cy,A2,2027-06-08,2027-06-10,20,,no",
    "R4,Di,A2,2027-06-11,2027-06-13,20,,yes",
  ]
  expect_report(mixed_sites, rows, """
    No plan was found that leaves fewer one-night gaps, so the bookings stay as they are.

    Gaps that remain (2):
      Night       Site
      2027-06-10  A2
      2027-06-14  A1

    """)
}

test "a plan shows its moves, and the gaps that it closes, creates and leaves" with scenarios {
  rows = [
    "R1,Ann Lee,A1,2027-06-09,2027-06-13,35,sewer,no",
    "R2,Bo Diaz,A1,2027-06-14,2027-06-16,20,power,no",
    "R3,Cy Park,A1,2027-06-17,2027-06-19,35,,no",
    "R4,Di Shah,A1,2027-06-20,2027-06-22,20,sewer,no",
    "R5,Ed Novak,A2,2027-06-17,2027-06-20,20,,yes",
  ]
  expect_report(mixed_sites, rows, """
    Moving 1 party takes the one-night gaps from 3 to 2.

    Moves, to be made all together (1):
      Reservation  Arrive      Depart      From  To  Guest
      R2           2027-06-14  2027-06-16  A1    A2  Bo Diaz

    Gaps closed (2):
      Night       Site
      2027-06-13  A1
      2027-06-16  A1

    Gaps created (1):
      Night       Site
      2027-06-16  A2

    Gaps that remain (1):
      Night       Site
      2027-06-19  A1

    """)
}

test "a one-night stay fills a gap between parties that can't move" with scenarios {
  rows = [
    "R1,Ann Lee,A1,2027-06-10,2027-06-13,20,,no",
    "R2,Bo Diaz,A1,2027-06-14,2027-06-17,20,,yes",
    "R3,Cy Park,A2,2027-06-13,2027-06-14,20,,no",
  ]
  expect_report(alike_sites, rows, """
    Moving 1 party takes the one-night gaps from 1 to 0.

    Moves, to be made all together (1):
      Reservation  Arrive      Depart      From  To  Guest
      R3           2027-06-13  2027-06-14  A2    A1  Cy Park

    Gaps closed (1):
      Night       Site
      2027-06-13  A1

    """)
}

test "a party isn't moved just to leave tonight unsellable on another site" with scenarios {
  rows = [
    "R1,Ann Lee,A1,2027-06-08,2027-06-10,20,,no",
    "R2,Bo Diaz,A1,2027-06-11,2027-06-13,20,,no",
    "R3,Cy Park,A1,2027-06-13,2027-06-16,20,,yes",
    "R4,Di Shah,A2,2027-06-13,2027-06-16,20,,yes",
  ]
  expect_report(alike_sites, rows, """
    No plan was found that leaves fewer one-night gaps, so the bookings stay as they are.

    Gaps that remain (1):
      Night       Site
      2027-06-10  A1

    """)
}

test "dates at the end of the calendar, and a stay of thousands of years" with scenarios {
  rows = ["R1,Ann,A1,2020-01-01,9999-12-28,0,,no", "R2,Bo,A1,9999-12-29,9999-12-31,0,,no"]
  output = run_on(mixed_sites, rows).stdout
  expect output.starts_with("Moving 1 party takes the one-night gaps from 1 to 0.")
  expect output.contains("R2           9999-12-29  9999-12-31  A1    A2  Bo")
}

test "a guest's name can't send codes to the terminal" with scenarios {
  expect run_on(mixed_sites, one_gap(guest: "B\u{1b}[2Jo")).stdout.contains("B\u{fffd}[2Jo")
}
