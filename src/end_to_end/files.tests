// Reading the two files, and reporting their mistakes.
import server/scenarios { CommandResult }
import ../main { run_on, run_on_files }
import ./fixtures { header, lone_stay, mixed_sites, one_gap }

fn mistake(message: Str) -> CommandResult {
  CommandResult { exit_code: 1, stderr: "gapcloser: {message}\n" }
}

test "a mistake in either file is reported with its line, and exit code 1" with scenarios {
  rows = lone_stay("Z\u{1b}9")
  expect run_on(mixed_sites, rows)
    == mistake("bookings.csv, line 2: site Z\\x1b9 isn't in the file of sites")
  expect run_on("site,hookups\n", rows)
    == mistake("sites.csv, line 1: there's no column named max_length")
}

test "a file that isn't UTF-8 has exit code 2" with scenarios {
  bookings = concat([header, "R1,Jos", [0xe9], ",A1,2027-06-11,2027-06-13,0,,no"])
  outcome = run_on_files(mixed_sites, bookings)
  expect outcome.exit_code == 2 and outcome.stdout == ""
  expect outcome.stderr.starts_with("gapcloser: \"bookings.csv\": ")
}

test "a party that needs a sewer isn't sent to a site that says it has none" with scenarios {
  sites = "site,max_length,hookups\nA1,40,sewer\nA2,40,\"water, no sewer\"\n"
  expect run_on(sites, one_gap(hookups: "sewer"))
    == mistake("sites.csv, line 3: hookups: can't say what's missing, so leave that out")
}

test "a site that says it has no sewer is refused, whatever is beside the denial" with scenarios {
  cell = each("no\u{a0}water or sewer", "“no” sewer", "sewer no…", "sewer no/water yes")
  sites = "site,max_length,hookups\nA1,40,power sewer water\nA2,40,{cell}\n"
  expect run_on(sites, one_gap(hookups: "sewer"))
    == mistake("sites.csv, line 3: hookups: can't say what's missing, so leave that out")
}

test "ditto marks that would hide a booking are refused" with scenarios {
  rows = one_gap() + [
    "R3,\",A2,2027-06-14,2027-06-17,20,,yes",
    "R4,\",A2,2027-06-25,2027-06-28,20,,yes",
  ]
  message = "bookings.csv, line 4: a quoted cell spans lines and could hide a row, so remove the"
    + " stray quote marks, or put the cell on one line"
  expect run_on(mixed_sites, rows) == mistake(message)
}

test "a note may span lines if it has fewer commas than the header" with scenarios {
  bookings = """
    id,guest,site,arrive,depart,vehicle_length,hookups,guaranteed,notes
    R1,Ann Lee,A1,2027-06-08,2027-06-13,20,,no,"Bringing a dog, a cat, bikes, a canoe,
    chairs, a grill, a hammock, a tarp"
    R2,Bo Diaz,A1,2027-06-14,2027-06-17,20,,no,
    """
  expect run_on_files(mixed_sites, bookings) == CommandResult {
    stdout: """
      Moving 1 party takes the one-night gaps from 1 to 0.

      Moves, to be made all together (1):
        Reservation  Arrive      Depart      From  To  Guest
        R2           2027-06-14  2027-06-17  A1    A2  Bo Diaz

      Gaps closed (1):
        Night       Site
        2027-06-13  A1

      """,
  }

  outcome = run_on_files(mixed_sites, bookings.replace("a tarp", "a tarp, wood"))
  expect outcome.exit_code == 1 and outcome.stdout == ""
  expect outcome.stderr.starts_with("gapcloser: bookings.csv, line 2: a quoted cell spans lines")
}
