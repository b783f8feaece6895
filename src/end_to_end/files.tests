// Reading the two files, and reporting their mistakes.
import server/scenarios { CommandResult }
import ../main { run_on, run_on_files }
import ./fixtures { alike_sites, header, lone_stay, mixed_sites, one_gap }

fn mistake(message: Str) -> CommandResult {
  CommandResult { exit_code: 1, stderr: "gapcloser: {message}\n" }
}

test "files are read as a spreadsheet saves them" with scenarios {
  sites = "\u{feff}Hookups, Site ,Notes,MAX_LENGTH\r\n"
    + "\"Water, Power, Sewer\",A1,shady,40\r\n"
    + "water;power,A2,,28.49\r\n"
    + ",,,\r\n"
    + "POWER water,A3,,28.5\r\n"
    + "water,A4,,40\r\n"
  bookings = "\u{feff}Guaranteed,ID,Site,Guest,Arrive,Depart,Hookups,Vehicle_Length\r\n"
    + "FALSE,R1,a1,Ann Lee,2027-06-08,2027-06-13,sewer,35\r\n"
    + "N,R2, A1 ,\"Diaz, Bo\",2027-06-14,2027-06-17,Power;Water,28.5\r\n"
  expected = """
    Moving 1 party takes the one-night gaps from 1 to 0.

    Moves, to be made all together (1):
      Reservation  Arrive      Depart      From  To  Guest
      R2           2027-06-14  2027-06-17  A1    A3  Diaz, Bo

    Gaps closed (1):
      Night       Site
      2027-06-13  A1

    """
  expect run_on_files(sites, bookings) == CommandResult { stdout: expected }
}

test "a mistake in either file is reported with its line, and exit code 1" with scenarios {
  rows = lone_stay("Z\u{1b}9")
  expect run_on(mixed_sites, rows)
    == mistake("bookings.csv, line 2: site Z\\x1b9 isn't in the file of sites")
  expect run_on("site,hookups\n", rows)
    == mistake("sites.csv, line 1: there's no column named max_length")
}

test "a site that's already booked twice is refused, and the night is named" with scenarios {
  rows = [
    "R1,Ann Lee,A1,2027-06-11,2027-06-14,20,,no",
    "R2,Bo Diaz,A1,2027-06-13,2027-06-15,20,,no",
  ]
  expect run_on(alike_sites, rows)
    == mistake("bookings.csv, line 3: R2 and R1 both have site A1 on 2027-06-13")
}

test "a file that isn't UTF-8 has exit code 2" with scenarios {
  bookings = concat([header, "R1,Jos", [0xe9], ",A1,2027-06-11,2027-06-13,0,,no"])
  outcome = run_on_files(mixed_sites, bookings)
  expect outcome.exit_code == 2 and outcome.stdout == ""
  expect outcome.stderr.starts_with("gapcloser: \"bookings.csv\": ")
}

test "a party that needs a sewer isn't sent to a site that says it has none" with scenarios {
  sites = "site,max_length,hookups\nA1,40,sewer\nA2,40,\"water, no sewer\"\n"
  expect run_on(sites, one_gap(hookups: "sewer"))
    == mistake("sites.csv, line 3: hookups: can't say what's missing, so leave that out")
}

test "a site that says it has no sewer is refused, whatever is beside the denial" with scenarios {
  cell = each("no\u{a0}water or sewer", "“no” sewer", "sewer no…", "sewer no/water yes")
  sites = "site,max_length,hookups\nA1,40,power sewer water\nA2,40,{cell}\n"
  expect run_on(sites, one_gap(hookups: "sewer"))
    == mistake("sites.csv, line 3: hookups: can't say what's missing, so leave that out")
}

test "a no-break space doesn't separate hookups" with scenarios {
  sites = "site,max_length,hookups\nA1,40,water\u{a0}sewer\n"
  expect run_on(sites, ["R1,Ann Lee,A1,2027-06-12,2027-06-14,20,sewer,no"])
    == mistake("bookings.csv, line 2: R1 needs sewer, which site A1 doesn't have")
}

test "ditto marks that would hide a booking are refused" with scenarios {
  rows = one_gap() + [
    "R3,\",A2,2027-06-14,2027-06-17,20,,yes",
    "R4,\",A2,2027-06-25,2027-06-28,20,,yes",
  ]
  message = "bookings.csv, line 4: a quoted cell spans lines and could hide a row, so remove the"
    + " stray quote marks, or put the cell on one line"
  expect run_on(mixed_sites, rows) == mistake(message)
}

test "a note may span lines if it has fewer commas than the header" with scenarios {
  bookings = """
    id,guest,site,arrive,depart,vehicle_length,hookups,guaranteed,notes
    R1,Ann Lee,A1,2027-06-08,2027-06-13,20,,no,"Bringing a dog, a cat, bikes, a canoe,
    chairs, a grill, a hammock, a tarp"
    R2,Bo Diaz,A1,2027-06-14,2027-06-17,20,,no,
    """
  expect run_on_files(mixed_sites, bookings) == CommandResult {
    stdout: """
      Moving 1 party takes the one-night gaps from 1 to 0.

      Moves, to be made all together (1):
        Reservation  Arrive      Depart      From  To  Guest
        R2           2027-06-14  2027-06-17  A1    A2  Bo Diaz

      Gaps closed (1):
        Night       Site
        2027-06-13  A1

      """,
  }

  outcome = run_on_files(mixed_sites, bookings.replace("a tarp", "a tarp, wood"))
  expect outcome.exit_code == 1 and outcome.stdout == ""
  expect outcome.stderr.starts_with("gapcloser: bookings.csv, line 2: a quoted cell spans lines")
}
