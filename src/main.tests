// These tests run the real main on a simulated machine.
import server/scenarios { CommandResult, run_command, start_command }
import ./end_to_end/fixtures { alike_sites, booking_file, header, mixed_sites, one_gap }

const command = "sites.csv bookings.csv --today 2027-06-10"

// Runs a test's commands on a machine that has these two files.
fn with_files(sites: [u8], bookings: [u8], scene: fn()) {
  scenarios.run(
    main,
    autostart: false,
    files: [("sites.csv", sites), ("bookings.csv", bookings)],
    scene,
  )
}

pub fn run_on_files(sites: [u8], bookings: [u8], options: Str = "") -> CommandResult {
  var ran = CommandResult {}
  with_files(sites, bookings, () => { ran = run_command("{command} {options}") })
  ran
}

// The rows of bookings get the usual header.
pub fn run_on(sites: Str, rows: [Str], options: Str = "") -> CommandResult {
  run_on_files(sites, booking_file(rows), options)
}

pub fn expect_report(sites: Str, rows: [Str], expected: Str, options: Str = "") {
  expect run_on(sites, rows, options) == CommandResult { stdout: expected }
}

test "a campground with no bookings has no gaps" with scenarios {
  expect_report(mixed_sites, [], "There are no one-night gaps, so the bookings stay as they are.\n")
}

test "gaps that can't be closed are listed by date" with scenarios {
  rows = [
    "R1,Ann,A1,2027-06-12,2027-06-14,35,sewer,no",
    "R2,Bo,A1,2027-06-15,2027-06-17,20,,yes",
    "R3,Cy,A2,2027-06-08,2027-06-10,20,,no",
    "R4,Di,A2,2027-06-11,2027-06-13,20,,yes",
  ]
  expect_report(mixed_sites, rows, """
    No plan was found that leaves fewer one-night gaps, so the bookings stay as they are.

    Gaps that remain (2):
      Night       Site
      2027-06-10  A2
      2027-06-14  A1

    """)
}

test "a plan shows its moves, and the gaps that it closes, creates and leaves" with scenarios {
  rows = [
    "R1,Ann,A1,2027-06-09,2027-06-13,35,sewer,no",
    "R2,Bo,A1,2027-06-14,2027-06-16,20,power,no",
    "R3,Cy,A1,2027-06-17,2027-06-19,35,,no",
    "R4,Di,A1,2027-06-20,2027-06-22,20,sewer,no",
    "R5,Ed,A2,2027-06-17,2027-06-20,20,,yes",
  ]
  expect_report(mixed_sites, rows, """
    Moving 1 party takes the one-night gaps from 3 to 2.

    Moves, to be made all together (1):
      Reservation  Arrive      Depart      From  To  Guest
      R2           2027-06-14  2027-06-16  A1    A2  Bo

    Gaps closed (2):
      Night       Site
      2027-06-13  A1
      2027-06-16  A1

    Gaps created (1):
      Night       Site
      2027-06-16  A2

    Gaps that remain (1):
      Night       Site
      2027-06-19  A1

    """)
}

test "a party isn't moved just to leave tonight unsellable on another site" with scenarios {
  rows = [
    "R1,Ann Lee,A1,2027-06-08,2027-06-10,20,,no",
    "R2,Bo Diaz,A1,2027-06-11,2027-06-13,20,,no",
    "R3,Cy Park,A1,2027-06-13,2027-06-16,20,,yes",
    "R4,Di Shah,A2,2027-06-13,2027-06-16,20,,yes",
  ]
  expect_report(alike_sites, rows, """
    No plan was found that leaves fewer one-night gaps, so the bookings stay as they are.

    Gaps that remain (1):
      Night       Site
      2027-06-10  A1

    """)
}

// Adds four sites that are of no use: first ones that suit nobody, and then ones that suit everyone
// but are taken, which count toward the five that are solved exactly.
fn expect_report_among_six(rows: [Str], expected: Str, options: Str = "") {
  (length, taken) = each((0, 0), (40, 4))
  var site_file = copy alike_sites, all_rows = rows.map(row => copy row)
  for number in 1..=4 { site_file.add("T{number},{length},\n") }
  for number in 1..=taken {
    all_rows.push("S{number},,T{number},2027-06-01,2027-09-01,0,,yes")
  }

  expect_report(site_file, all_rows, expected, options)
}

test "a swap with a month's stay is found among six sites" with scenarios {
  rows = one_gap() + ["R3,Cy Park,A2,2027-06-13,2027-07-13,20,,no"]
  expect_report_among_six(rows, """
    Moving 2 parties takes the one-night gaps from 1 to 0.

    Moves, to be made all together (2):
      Reservation  Arrive      Depart      From  To  Guest
      R3           2027-06-13  2027-07-13  A2    A1  Cy Park
      R2           2027-06-14  2027-06-17  A1    A2  Bo Diaz

    Gaps closed (1):
      Night       Site
      2027-06-13  A1

    """)
}

const example_sites: [u8] = embed "../example/sites.csv"
const example_bookings: [u8] = embed "../example/reservations.csv"

fn expect_example(options: Str, expected: Str) {
  expect run_on_files(example_sites, example_bookings, options)
    == CommandResult { stdout: expected }
}

test "the example gets the plan that README.md shows" with scenarios {
  expect_example(
    "",
    """
      Moving 2 parties takes the one-night gaps from 5 to 3.

      Moves, to be made all together (2):
        Reservation  Arrive      Depart      From  To  Guest
        R2           2027-06-14  2027-06-17  A1    A2  Bo Diaz
        R4           2027-06-15  2027-06-18  A2    A1  Di Shah

      Gaps closed (2):
        Night       Site
        2027-06-13  A1
        2027-06-14  A2

      Gaps that remain (3):
        Night       Site
        2027-06-10  A2
        2027-06-10  T1
        2027-06-13  T1

      """,
  )
}

test "the example gets the steps that README.md shows" with scenarios {
  expect_example(
    "--move-until 2027-07-10 --max-moves 20 --steps",
    """
      Moving 2 parties takes the one-night gaps from 5 to 3.

      Step 1, for 2 gaps fewer (2):
        Reservation  Arrive      Depart      From  To  Guest
        R2           2027-06-14  2027-06-17  A1    A2  Bo Diaz
        R4           2027-06-15  2027-06-18  A2    A1  Di Shah

      Gaps closed (2):
        Night       Site  Step
        2027-06-13  A1    1
        2027-06-14  A2    1

      Gaps that remain (3):
        Night       Site
        2027-06-10  A2
        2027-06-10  T1
        2027-06-13  T1

      """,
  )
}

test "the example gets what README.md shows for a refusal" with scenarios {
  expect_example(
    "--refused R2",
    """
      No moves are left after the refusals, so the bookings stay as they are.

      Moves called off by others' refusals (1):
        Reservation  Arrive      Depart      Stays on  Guest
        R4           2027-06-15  2027-06-18  A2        Di Shah

      Gaps that remain (5):
        Night       Site
        2027-06-10  A2
        2027-06-10  T1
        2027-06-13  A1
        2027-06-13  T1
        2027-06-14  A2

      """,
  )
}

test "dates at the end of the calendar, and a stay of thousands of years" with scenarios {
  rows = ["R1,Ann,A1,2020-01-01,9999-12-28,0,,no", "R2,Bo,A1,9999-12-29,9999-12-31,0,,no"]
  output = run_on(mixed_sites, rows).stdout
  expect output.starts_with("Moving 1 party takes the one-night gaps from 1 to 0.")
  expect output.contains("R2           9999-12-29  9999-12-31  A1    A2  Bo")
}

test "a guest's name can't send codes to the terminal" with scenarios {
  expect run_on(mixed_sites, one_gap(guest: "B\u{1b}[2Jo")).stdout.contains("B\u{fffd}[2Jo")
}

test "a missing file or a bad command line has exit code 2" with scenarios {
  with_files(mixed_sites, header, () => {
    expect run_command("sites.csv x --today 2027-06-10")
      == CommandResult { exit_code: 2, stderr: "gapcloser: \"x\": no such file or folder\n" }
    expect run_command("sites.csv bookings.csv").exit_code == 2
    expect run_command("sites.csv bookings.csv --today 2027-02-30").exit_code == 2
    expect run_command("--help").stdout.contains("--today DATE")
  })
}

test "a reader that goes away ends the tool with 141" with scenarios {
  with_files(mixed_sites, header, () => {
    process = start_command(command)
    process.close_output()
    expect process.wait_for_exit(1m) == 141
  })
}

test "the options work together, among six sites" with scenarios {
  rows = one_gap() + [
    "R3,Cy Park,A2,2027-06-13,2027-06-18,20,,no",
    "R4,Di Shah,A1,2027-06-22,2027-06-24,20,,yes",
    "R5,Ed Novak,A1,2027-06-25,2027-06-27,20,,no",
    "R6,Flo Okoye,A1,2027-06-30,2027-07-02,20,,yes",
    "R7,Gus Hart,A1,2027-07-03,2027-07-05,20,,no",
    "R8,Hal Ito,A1,2027-07-06,2027-07-08,20,,yes",
    "R9,Ida Roy,A1,2027-07-18,2027-07-20,20,,yes",
    "R10,Jo Kim,A1,2027-07-21,2027-07-23,20,,no",
    "R11,Kit Moss,A1,2027-07-24,2027-07-26,20,,yes",
  ]
  expected = """
    Moving 2 parties takes the one-night gaps from 6 to 3.

    Step 1, for 1 gap fewer (1):
      Reservation  Arrive      Depart      From  To  Guest
      R5           2027-06-25  2027-06-27  A1    A2  Ed Novak

    Step 2, for 2 gaps fewer (1):
      Reservation  Arrive      Depart      From  To  Guest
      R7           2027-07-03  2027-07-05  A1    A2  Gus Hart

    Gaps closed (3):
      Night       Site  Step
      2027-06-24  A1    1
      2027-07-02  A1    2
      2027-07-05  A1    2

    Gaps that remain (3):
      Night       Site
      2027-06-13  A1
      2027-07-20  A1
      2027-07-23  A1

    """
  expect_report_among_six(rows, expected, "--max-moves 2 --move-until 2027-07-10 --steps")
}

test "empty tent sites don't spoil a limited plan" with scenarios {
  rows = [
    "R1,,A,2027-06-08,2027-06-15,20,,no",
    "R2,,A,2027-06-17,2027-06-19,20,,no",
    "R3,,A,2027-06-20,2027-06-22,20,,no",
    "R4,,A,2027-06-23,2027-06-27,20,,no",
    "R5,,B,2027-06-11,2027-06-15,20,,no",
    "R6,,B,2027-06-16,2027-06-18,20,,no",
    "R7,,B,2027-06-20,2027-06-23,20,,no",
    "R8,,B,2027-06-25,2027-06-27,20,,no",
    "R9,,C,2027-06-10,2027-06-13,20,,no",
    "R10,,C,2027-06-15,2027-06-18,20,,no",
    "R11,,C,2027-06-18,2027-06-21,20,,no",
    "R12,,C,2027-06-22,2027-06-25,20,,yes",
    "R13,,D,2027-06-09,2027-06-13,20,,no",
    "R14,,D,2027-06-15,2027-06-18,20,,no",
    "R15,,D,2027-06-18,2027-06-20,20,,yes",
    "R16,,D,2027-06-21,2027-06-25,20,,no",
  ]
  expected = """
    Moving 4 parties takes the one-night gaps from 6 to 2.

    Moves, to be made all together (4):
      Reservation  Arrive      Depart      From  To  Guest
      R11          2027-06-18  2027-06-21  C     B
      R3           2027-06-20  2027-06-22  A     C
      R7           2027-06-20  2027-06-23  B     D
      R16          2027-06-21  2027-06-25  D     B

    Gaps closed (4):
      Night       Site
      2027-06-19  A
      2027-06-20  D
      2027-06-21  C
      2027-06-22  A

    Gaps that remain (2):
      Night       Site
      2027-06-10  B
      2027-06-15  B

    """
  site_file = "site,max_length,hookups\nA,40,\nB,40,\nC,40,\nD,40,\n" + each("", "T1,0,\nT2,0,\n")
  expect_report(site_file, rows, expected, "--max-moves 4")
}

test "hundreds of guaranteed tents don't hide a plan, and their gaps are listed" with scenarios {
  var site_file = "site,max_length,hookups\nA,40,\nB,40,\nC,30,\n"
  var rows: List<Text> = [
    "R1,,A,2027-06-08,2027-06-13,40,,no",
    "R2,,A,2027-06-14,2027-06-17,40,,no",
    "R3,,A,2027-06-17,2027-06-20,40,,yes",
    "R4,,B,2027-06-08,2027-06-14,40,,no",
    "R5,,B,2027-06-14,2027-06-18,30,,no",
    "R6,,C,2027-06-08,2027-06-14,30,,no",
  ]
  var expected = """
    Moving 2 parties takes the one-night gaps from 301 to 300.

    Moves, to be made all together (2):
      Reservation  Arrive      Depart      From  To  Guest
      R2           2027-06-14  2027-06-17  A     B
      R5           2027-06-14  2027-06-18  B     C

    Gaps closed (1):
      Night       Site
      2027-06-13  A

    Gaps that remain (300):
      Night       Site

    """
  for number in 1..=300 {
    site_file.add("T{number},20,\n")
    rows.push("E{number},,T{number},2027-06-20,2027-06-22,0,,yes")
    rows.push("L{number},,T{number},2027-06-23,2027-06-25,0,,yes")
    expected.add("  2027-06-22  T{number}\n")
  }

  expect_report(site_file, rows, expected)
}
