// Guests who extend a stay, and the warning when there are no names to go by.
import server/scenarios { CommandResult }
import ../main { expect_report, run_on, run_on_files }
import ./fixtures { alike_sites, booking_file, lone_stay, mixed_sites }

// The gap closes only if the second booking moves.
fn extended_stay(first_name: Str, second_name: Str, neighbor: Str = "Bo Diaz") -> List<Text> {
  [
    "R1,{first_name},A1,2027-06-08,2027-06-13,20,,no",
    "R2,{second_name},A1,2027-06-13,2027-06-15,20,,no",
    "R3,{neighbor},A1,2027-06-16,2027-06-18,20,,yes",
  ]
}

// Returns a file whose column of names has another heading.
fn file_headed(heading: Str, rows: [Str]) -> Text {
  booking_file(rows).replace(",guest,", ",{heading},")
}

const guest_warning = "gapcloser: bookings.csv has no column named guest, so a guest who extends a"
  + " stay may be moved partway through it\n"

test "a guest who extends a stay isn't moved halfway" with scenarios {
  expect_report(alike_sites, extended_stay("Ann Lee", "Ann Lee"), """
    No plan was found that leaves fewer one-night gaps, so the bookings stay as they are.

    Gaps that remain (1):
      Night       Site
      2027-06-15  A1

    """)
}

test "a guest's name matches in any case, and a blank one matches nothing" with scenarios {
  rows = [
    "R1,Ann Lee,A1,2027-06-08,2027-06-13,20,,no",
    "R2,Bo Diaz,A1,2027-06-14,2027-06-16,20,,no",
    "R3, BO DIAZ ,A1,2027-06-16,2027-06-18,20,,no",
    "R4,,A1,2027-06-22,2027-06-24,20,,no",
    "R5,,A1,2027-06-24,2027-06-26,20,,no",
    "R6,Cy Park,A1,2027-06-27,2027-06-29,20,,yes",
  ]
  expect_report(alike_sites, rows, """
    Moving 1 party takes the one-night gaps from 2 to 1.

    Moves, to be made all together (1):
      Reservation  Arrive      Depart      From  To  Guest
      R5           2027-06-24  2027-06-26  A1    A2

    Gaps closed (1):
      Night       Site
      2027-06-26  A1

    Gaps that remain (1):
      Night       Site
      2027-06-13  A1

    """)
}

test "a Turkish name matches its capitals" with scenarios {
  site_file = "site,max_length,hookups\nA1,40,non-potable north-tap volcano\nA2,40,none\n"
  expect_report(site_file, extended_stay("İPEK YILMAZ", "ipek Yılmaz"), """
    No plan was found that leaves fewer one-night gaps, so the bookings stay as they are.

    Gaps that remain (1):
      Night       Site
      2027-06-15  A1

    """)
}

test "a file with no guest column gets a warning, and the same report" with scenarios {
  bookings = """
    id,site,arrive,depart,vehicle_length,hookups,guaranteed,guest_name
    R1,A1,2027-06-08,2027-06-13,20,,no,Ann Lee
    R2,A1,2027-06-13,2027-06-15,20,,no,Ann Lee
    R3,A1,2027-06-16,2027-06-18,20,,yes,Bo Diaz
    """
  expected = """
    Moving 1 party takes the one-night gaps from 1 to 0.

    Moves, to be made all together (1):
      Reservation  Arrive      Depart      From  To  Guest
      R2           2027-06-13  2027-06-15  A1    A2

    Gaps closed (1):
      Night       Site
      2027-06-15  A1

    """
  expect run_on_files(alike_sites, bookings)
    == CommandResult { stdout: expected, stderr: guest_warning }
}

test "every report either heeds the guests' names, or warns that it can't" with scenarios {
  (heading, is_read) = each(
    ("guest", true),
    (" GUEST\u{a0}", true),
    ("\"Guest\"", true),
    ("guest_name", false),
    ("guests", false),
    ("name", false),
    ("", false),
  )

  (row_count, options) =
    each((0, ""), (2, ""), (3, ""), (3, "--steps"), (3, "--max-moves 0"), (3, "--refused R2"))
  named = extended_stay("Ann Lee", "Ann Lee")[..row_count]
  outcome = run_on_files(mixed_sites, file_headed(heading, named), options)
  if is_read {
    expect outcome.exit_code == 0 and outcome.stderr == "" and not outcome.stdout.contains("R2")
    return
  }

  // Apart from the warning, it's as if every name were blank.
  unnamed = extended_stay("", "", "")[..row_count]
  expect outcome == CommandResult { ..run_on(mixed_sites, unnamed, options), stderr: guest_warning }
}

test "a run that has no report has no warning about guests" with scenarios {
  (site, options, exit_code) = each(("Z9", "", 1), ("A1", "--refused R7", 2))
  outcome = run_on(mixed_sites, lone_stay(site), options)
  expect outcome.exit_code == exit_code
  expect run_on_files(mixed_sites, file_headed("name", lone_stay(site)), options) == outcome
}
