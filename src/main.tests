// These tests run the real main on a simulated machine.
import server/scenarios { CommandResult, run_command, start_command }
import ./end_to_end/fixtures {
  alike_sites, booking_file, exchange, header, mixed_sites, one_gap, two_steps,
}

const command = "sites.csv bookings.csv --today 2027-06-10"

// Runs a test's commands on a machine that has these two files.
fn with_files(sites: [u8], bookings: [u8], scene: fn()) {
  scenarios.run(
    main,
    autostart: false,
    files: [("sites.csv", sites), ("bookings.csv", bookings)],
    scene,
  )
}

pub fn run_on_files(sites: [u8], bookings: [u8], options: Str = "") -> CommandResult {
  var ran = CommandResult {}
  with_files(sites, bookings, () => { ran = run_command("{command} {options}") })
  ran
}

// The rows of bookings get the usual header.
pub fn run_on(sites: Str, rows: [Str], options: Str = "") -> CommandResult {
  run_on_files(sites, booking_file(rows), options)
}

pub fn expect_report(sites: Str, rows: [Str], expected: Str, options: Str = "") {
  expect run_on(sites, rows, options) == CommandResult { stdout: expected }
}

test "a campground with no bookings has no gaps" with scenarios {
  expect_report(mixed_sites, [], "There are no one-night gaps, so the bookings stay as they are.\n")
}

test "gaps that can't be closed are listed by date" with scenarios {
  rows = [
    "R1,Ann,A1,2027-06-12,2027-06-14,35,sewer,no",
    "R2,Bo,A1,2027-06-15,2027-06-17,20,,yes",
    "R3,Cy,A2,2027-06-08,2027-06-10,20,,no",
    "R4,Di,A2,2027-06-11,2027-06-13,20,,yes",
  ]
  expect_report(mixed_sites, rows, """
    No plan was found that leaves fewer one-night gaps, so the bookings stay as they are.

    Gaps that remain (2):
      Night       Site
      2027-06-10  A2
      2027-06-14  A1

    """)
}

test "a plan shows its moves, and the gaps that it closes, creates and leaves" with scenarios {
  rows = [
    "R1,Ann,A1,2027-06-09,2027-06-13,35,sewer,no",
    "R2,Bo,A1,2027-06-14,2027-06-16,20,power,no",
    "R3,Cy,A1,2027-06-17,2027-06-19,35,,no",
    "R4,Di,A1,2027-06-20,2027-06-22,20,sewer,no",
    "R5,Ed,A2,2027-06-17,2027-06-20,20,,yes",
  ]
  expect_report(mixed_sites, rows, """
    Moving 1 party takes the one-night gaps from 3 to 2.

    Moves, to be made all together (1):
      Reservation  Arrive      Depart      From  To  Guest
      R2           2027-06-14  2027-06-16  A1    A2  Bo

    Gaps closed (2):
      Night       Site
      2027-06-13  A1
      2027-06-16  A1

    Gaps created (1):
      Night       Site
      2027-06-16  A2

    Gaps that remain (1):
      Night       Site
      2027-06-19  A1

    """)
}

test "a party isn't moved just to leave tonight unsellable on another site" with scenarios {
  rows = [
    "R1,Ann Lee,A1,2027-06-08,2027-06-10,20,,no",
    "R2,Bo Diaz,A1,2027-06-11,2027-06-13,20,,no",
    "R3,Cy Park,A1,2027-06-13,2027-06-16,20,,yes",
    "R4,Di Shah,A2,2027-06-13,2027-06-16,20,,yes",
  ]
  expect_report(alike_sites, rows, """
    No plan was found that leaves fewer one-night gaps, so the bookings stay as they are.

    Gaps that remain (1):
      Night       Site
      2027-06-10  A1

    """)
}

// Adds four sites that are of no use: first ones that suit nobody, and then ones that suit everyone
// but are taken, which count toward the five that are solved exactly.
fn expect_report_among_six(rows: [Str], expected: Str, options: Str = "") {
  (length, taken) = each((0, 0), (40, 4))
  var site_file = copy alike_sites, all_rows = rows.map(row => copy row)
  for number in 1..=4 { site_file.add("T{number},{length},\n") }
  for number in 1..=taken {
    all_rows.push("S{number},,T{number},2027-06-01,2027-09-01,0,,yes")
  }

  expect_report(site_file, all_rows, expected, options)
}

test "a swap with a month's stay is found among six sites" with scenarios {
  rows = one_gap() + ["R3,Cy Park,A2,2027-06-13,2027-07-13,20,,no"]
  expect_report_among_six(rows, """
    Moving 2 parties takes the one-night gaps from 1 to 0.

    Moves, to be made all together (2):
      Reservation  Arrive      Depart      From  To  Guest
      R3           2027-06-13  2027-07-13  A2    A1  Cy Park
      R2           2027-06-14  2027-06-17  A1    A2  Bo Diaz

    Gaps closed (1):
      Night       Site
      2027-06-13  A1

    """)
}

const example_sites: [u8] = embed "../example/sites.csv"
const example_bookings: [u8] = embed "../example/reservations.csv"

fn expect_example(options: Str, expected: Str) {
  expect run_on_files(example_sites, example_bookings, options)
    == CommandResult { stdout: expected }
}

test "the example gets the plan that README.md shows" with scenarios {
  expect_example(
    "",
    """
      Moving 2 parties takes the one-night gaps from 5 to 3.

      Moves, to be made all together (2):
        Reservation  Arrive      Depart      From  To  Guest
        R2           2027-06-14  2027-06-17  A1    A2  Bo Diaz
        R4           2027-06-15  2027-06-18  A2    A1  Di Shah

      Gaps closed (2):
        Night       Site
        2027-06-13  A1
        2027-06-14  A2

      Gaps that remain (3):
        Night       Site
        2027-06-10  A2
        2027-06-10  T1
        2027-06-13  T1

      """,
  )
}

test "the example gets the steps that README.md shows" with scenarios {
  expect_example(
    "--move-until 2027-07-10 --max-moves 20 --steps",
    """
      Moving 2 parties takes the one-night gaps from 5 to 3.

      Step 1, for 2 gaps fewer (2):
        Reservation  Arrive      Depart      From  To  Guest
        R2           2027-06-14  2027-06-17  A1    A2  Bo Diaz
        R4           2027-06-15  2027-06-18  A2    A1  Di Shah

      Gaps closed (2):
        Night       Site  Step
        2027-06-13  A1    1
        2027-06-14  A2    1

      Gaps that remain (3):
        Night       Site
        2027-06-10  A2
        2027-06-10  T1
        2027-06-13  T1

      """,
  )
}

test "the example gets what README.md shows for a refusal" with scenarios {
  expect_example(
    "--refused R2",
    """
      No moves are left after the refusals, so the bookings stay as they are.

      Moves called off by others' refusals (1):
        Reservation  Arrive      Depart      Stays on  Guest
        R4           2027-06-15  2027-06-18  A2        Di Shah

      Gaps that remain (5):
        Night       Site
        2027-06-10  A2
        2027-06-10  T1
        2027-06-13  A1
        2027-06-13  T1
        2027-06-14  A2

      """,
  )
}

test "dates at the end of the calendar, and a stay of thousands of years" with scenarios {
  rows = ["R1,Ann,A1,2020-01-01,9999-12-28,0,,no", "R2,Bo,A1,9999-12-29,9999-12-31,0,,no"]
  output = run_on(mixed_sites, rows).stdout
  expect output.starts_with("Moving 1 party takes the one-night gaps from 1 to 0.")
  expect output.contains("R2           9999-12-29  9999-12-31  A1    A2  Bo")
}

test "a guest's name can't send codes to the terminal" with scenarios {
  expect run_on(mixed_sites, one_gap(guest: "B\u{1b}[2Jo")).stdout.contains("B\u{fffd}[2Jo")
}

test "a missing file or a bad command line has exit code 2" with scenarios {
  with_files(mixed_sites, header, () => {
    expect run_command("sites.csv x --today 2027-06-10")
      == CommandResult { exit_code: 2, stderr: "gapcloser: \"x\": no such file or folder\n" }
    expect run_command("sites.csv bookings.csv").exit_code == 2
    expect run_command("sites.csv bookings.csv --today 2027-02-30").exit_code == 2
    expect run_command("--help").stdout.contains("--today DATE")
  })
}

test "a reader that goes away ends the tool with 141" with scenarios {
  with_files(mixed_sites, header, () => {
    process = start_command(command)
    process.close_output()
    expect process.wait_for_exit(1m) == 141
  })
}

test "only parties that arrive within the dates move, and gaps on all dates are listed"
    with scenarios {
  rows = [
    "R1,Ann Lee,A1,2027-06-08,2027-06-13,20,,no",
    "R2,Bo Diaz,A1,2027-06-14,2027-06-16,20,,no",
    "R3,Cy Park,A1,2027-06-18,2027-06-20,20,,yes",
    "R4,Di Shah,A1,2027-06-21,2027-06-23,20,,no",
    "R5,Ed Novak,A1,2027-06-25,2027-06-27,20,,yes",
    "R6,Flo Okoye,A1,2027-06-27,2027-06-30,20,,no",
    "R7,Gus Hart,A1,2027-07-01,2027-07-03,20,,yes",
    "R8,Hal Ito,A1,2027-07-04,2027-07-06,20,,no",
  ]
  expected = """
    Moving 2 parties takes the one-night gaps from 4 to 2.

    Moves, to be made all together (2):
      Reservation  Arrive      Depart      From  To  Guest
      R4           2027-06-21  2027-06-23  A1    A2  Di Shah
      R6           2027-06-27  2027-06-30  A1    A2  Flo Okoye

    Gaps closed (2):
      Night       Site
      2027-06-20  A1
      2027-06-30  A1

    Gaps that remain (2):
      Night       Site
      2027-06-13  A1
      2027-07-03  A1

    """
  expect_report(alike_sites, rows, expected, "--move-from 2027-06-21 --move-until 2027-06-27")
}

test "a report with no plan says if there were limits, unless there are no gaps" with scenarios {
  limit = each(
    "--move-from 2027-06-15",
    "--move-until 2027-06-13",
    "--move-until 2020-01-01",
    "--max-moves 0",
  )
  expected = """
    No plan was found within the limits, so the bookings stay as they are.

    Gaps that remain (1):
      Night       Site
      2027-06-13  A1

    """
  expect_report(mixed_sites, one_gap(), expected, limit)
  expect run_on(mixed_sites, [], limit) == run_on(mixed_sites, [])
}

test "a limit that holds nobody back changes nothing" with scenarios {
  limit = each(
    "--move-from 2020-01-01",
    "--move-from 2027-06-14 --move-until 2027-06-14",
    "--max-moves 1",
    "--max-moves 9223372036854775807",
    "--max-moves 100000000000000000000",
  )
  expect run_on(mixed_sites, one_gap(), limit) == run_on(mixed_sites, one_gap())
}

// Only the first line counts, since a line of usage would name every option.
fn expect_usage_error(options: Str, named: [Str]) {
  outcome = run_on(mixed_sites, [], options)
  expect outcome.exit_code == 2 and outcome.stdout == ""
  for name in named { expect outcome.stderr.lines()[0].contains(name) }
}

test "a bad date is refused by its option's name" with scenarios {
  option = each("--move-from", "--move-until")
  date = each("2027-02-30", "soon", "")
  expect_usage_error("{option} {date}", [option])
}

test "dates that are out of order are refused by both names" with scenarios {
  expect_usage_error("--move-from 2027-06-20 --move-until 2027-06-19", [
    "--move-from", "--move-until",
  ])
}

test "each step has a table, and each gap that's closed names its step" with scenarios {
  expected = """
    Moving 3 parties takes the one-night gaps from 4 to 1.

    Step 1, for 2 gaps fewer (2):
      Reservation  Arrive      Depart      From  To  Guest
      R2           2027-06-14  2027-06-17  A1    A2  Bo Diaz
      R4           2027-06-15  2027-06-18  A2    A1  Di Shah

    Step 2, for 1 gap fewer (1):
      Reservation  Arrive      Depart      From  To  Guest
      R6           2027-06-25  2027-06-27  A1    A2  Flo Okoye

    Gaps closed (3):
      Night       Site  Step
      2027-06-13  A1    1
      2027-06-14  A2    1
      2027-06-24  A1    2

    Gaps that remain (1):
      Night       Site
      2027-07-04  A1

    """
  expect_report(alike_sites, two_steps, expected, "--steps")
}

test "moves with one night between them are one step, and with two they're separate"
    with scenarios {
  rows = [
    "R1,Ann Lee,A1,2027-06-08,2027-06-13,20,,no",
    "R2,Bo Diaz,A1,2027-06-14,2027-06-16,20,,no",
    "R3,Cy Park,A2,2027-06-17,2027-06-19,20,,no",
    "R4,Di Shah,A2,2027-06-20,2027-06-22,20,,yes",
    "R5,Ed Novak,A1,2027-06-27,2027-06-30,20,,yes",
    "R6,Flo Okoye,A1,2027-07-01,2027-07-03,20,,no",
    "R7,Gus Hart,A2,2027-07-05,2027-07-07,20,,no",
    "R8,Hal Ito,A2,2027-07-08,2027-07-10,20,,yes",
  ]
  expected = """
    Moving 4 parties takes the one-night gaps from 4 to 0.

    Step 1, for 2 gaps fewer (2):
      Reservation  Arrive      Depart      From  To  Guest
      R2           2027-06-14  2027-06-16  A1    A2  Bo Diaz
      R3           2027-06-17  2027-06-19  A2    A1  Cy Park

    Step 2, for 1 gap fewer (1):
      Reservation  Arrive      Depart      From  To  Guest
      R6           2027-07-01  2027-07-03  A1    A2  Flo Okoye

    Step 3, for 1 gap fewer (1):
      Reservation  Arrive      Depart      From  To  Guest
      R7           2027-07-05  2027-07-07  A2    A1  Gus Hart

    Gaps closed (4):
      Night       Site  Step
      2027-06-13  A1    1
      2027-06-19  A2    1
      2027-06-30  A1    2
      2027-07-07  A2    3

    """
  expect_report(alike_sites, rows, expected, "--steps")
}

test "a step's title counts the gaps that it creates against it" with scenarios {
  rows = [
    "R1,Ann Lee,A1,2027-06-15,2027-06-18,20,,no",
    "R2,Bo Diaz,A1,2027-06-23,2027-06-25,20,,no",
    "R3,Cy Park,A1,2027-06-26,2027-06-29,20,,no",
    "R4,Di Shah,A2,2027-06-12,2027-06-15,20,,no",
    "R5,Ed Novak,A2,2027-06-15,2027-06-19,20,,no",
    "R6,Flo Okoye,A2,2027-06-20,2027-06-22,20,,no",
    "R7,Gus Hart,A2,2027-06-23,2027-06-26,20,,no",
  ]
  expected = """
    Moving 2 parties takes the one-night gaps from 3 to 1.

    Step 1, for 1 gap fewer (1):
      Reservation  Arrive      Depart      From  To  Guest
      R6           2027-06-20  2027-06-22  A2    A1  Flo Okoye

    Step 2, for 1 gap fewer (1):
      Reservation  Arrive      Depart      From  To  Guest
      R3           2027-06-26  2027-06-29  A1    A2  Cy Park

    Gaps closed (3):
      Night       Site  Step
      2027-06-19  A2    1
      2027-06-22  A2    1
      2027-06-25  A1    2

    Gaps created (1):
      Night       Site  Step
      2027-06-22  A1    1

    """
  expect_report(alike_sites, rows, expected, "--steps")
}

test "steps aren't a limit, so a report with no plan is the same with them" with scenarios {
  rows = one_gap(guaranteed: "yes")
  expect run_on(mixed_sites, rows, "--steps") == run_on(mixed_sites, rows)
}

test "the best single move is found, though it's no part of the unlimited plan" with scenarios {
  rows = [
    "R1,Ann Lee,A1,2027-06-15,2027-06-18,20,,no",
    "R2,Bo Diaz,A1,2027-06-23,2027-06-25,20,,no",
    "R3,Cy Park,A1,2027-06-26,2027-06-28,20,,no",
    "R4,Di Shah,A2,2027-06-13,2027-06-15,20,,no",
    "R5,Ed Novak,A2,2027-06-15,2027-06-17,20,,yes",
    "R6,Flo Okoye,A2,2027-06-18,2027-06-22,20,,no",
    "R7,Gus Hart,A2,2027-06-24,2027-06-26,20,,no",
  ]
  expected = """
    Moving 1 party takes the one-night gaps from 2 to 1.

    Moves, to be made all together (1):
      Reservation  Arrive      Depart      From  To  Guest
      R3           2027-06-26  2027-06-28  A1    A2  Cy Park

    Gaps closed (1):
      Night       Site
      2027-06-25  A1

    Gaps that remain (1):
      Night       Site
      2027-06-17  A2

    """
  expect_report(alike_sites, rows, expected, "--max-moves 1")
}

test "half of an exchange isn't offered" with scenarios {
  expected = """
    No plan was found within the limits, so the bookings stay as they are.

    Gaps that remain (2):
      Night       Site
      2027-06-13  A1
      2027-06-14  A2

    """
  expect_report(alike_sites, exchange, expected, "--max-moves 1")
}

test "a bad number of moves is refused by its option's name" with scenarios {
  number = each("-1", "1.5", "1e3", "ten", "")
  expect_usage_error("--max-moves {number}", ["--max-moves"])
  expect_usage_error("--max-moves={number}", ["--max-moves"])
}

test "the options work together, among six sites" with scenarios {
  rows = one_gap() + [
    "R3,Cy Park,A2,2027-06-13,2027-06-18,20,,no",
    "R4,Di Shah,A1,2027-06-22,2027-06-24,20,,yes",
    "R5,Ed Novak,A1,2027-06-25,2027-06-27,20,,no",
    "R6,Flo Okoye,A1,2027-06-30,2027-07-02,20,,yes",
    "R7,Gus Hart,A1,2027-07-03,2027-07-05,20,,no",
    "R8,Hal Ito,A1,2027-07-06,2027-07-08,20,,yes",
    "R9,Ida Roy,A1,2027-07-18,2027-07-20,20,,yes",
    "R10,Jo Kim,A1,2027-07-21,2027-07-23,20,,no",
    "R11,Kit Moss,A1,2027-07-24,2027-07-26,20,,yes",
  ]
  expected = """
    Moving 2 parties takes the one-night gaps from 6 to 3.

    Step 1, for 1 gap fewer (1):
      Reservation  Arrive      Depart      From  To  Guest
      R5           2027-06-25  2027-06-27  A1    A2  Ed Novak

    Step 2, for 2 gaps fewer (1):
      Reservation  Arrive      Depart      From  To  Guest
      R7           2027-07-03  2027-07-05  A1    A2  Gus Hart

    Gaps closed (3):
      Night       Site  Step
      2027-06-24  A1    1
      2027-07-02  A1    2
      2027-07-05  A1    2

    Gaps that remain (3):
      Night       Site
      2027-06-13  A1
      2027-07-20  A1
      2027-07-23  A1

    """
  expect_report_among_six(rows, expected, "--max-moves 2 --move-until 2027-07-10 --steps")
}

test "empty tent sites don't spoil a limited plan" with scenarios {
  rows = [
    "R1,,A,2027-06-08,2027-06-15,20,,no",
    "R2,,A,2027-06-17,2027-06-19,20,,no",
    "R3,,A,2027-06-20,2027-06-22,20,,no",
    "R4,,A,2027-06-23,2027-06-27,20,,no",
    "R5,,B,2027-06-11,2027-06-15,20,,no",
    "R6,,B,2027-06-16,2027-06-18,20,,no",
    "R7,,B,2027-06-20,2027-06-23,20,,no",
    "R8,,B,2027-06-25,2027-06-27,20,,no",
    "R9,,C,2027-06-10,2027-06-13,20,,no",
    "R10,,C,2027-06-15,2027-06-18,20,,no",
    "R11,,C,2027-06-18,2027-06-21,20,,no",
    "R12,,C,2027-06-22,2027-06-25,20,,yes",
    "R13,,D,2027-06-09,2027-06-13,20,,no",
    "R14,,D,2027-06-15,2027-06-18,20,,no",
    "R15,,D,2027-06-18,2027-06-20,20,,yes",
    "R16,,D,2027-06-21,2027-06-25,20,,no",
  ]
  expected = """
    Moving 4 parties takes the one-night gaps from 6 to 2.

    Moves, to be made all together (4):
      Reservation  Arrive      Depart      From  To  Guest
      R11          2027-06-18  2027-06-21  C     B
      R3           2027-06-20  2027-06-22  A     C
      R7           2027-06-20  2027-06-23  B     D
      R16          2027-06-21  2027-06-25  D     B

    Gaps closed (4):
      Night       Site
      2027-06-19  A
      2027-06-20  D
      2027-06-21  C
      2027-06-22  A

    Gaps that remain (2):
      Night       Site
      2027-06-10  B
      2027-06-15  B

    """
  site_file = "site,max_length,hookups\nA,40,\nB,40,\nC,40,\nD,40,\n" + each("", "T1,0,\nT2,0,\n")
  expect_report(site_file, rows, expected, "--max-moves 4")
}

test "hundreds of guaranteed tents don't hide a plan, and their gaps are listed" with scenarios {
  var site_file = "site,max_length,hookups\nA,40,\nB,40,\nC,30,\n"
  var rows: List<Text> = [
    "R1,,A,2027-06-08,2027-06-13,40,,no",
    "R2,,A,2027-06-14,2027-06-17,40,,no",
    "R3,,A,2027-06-17,2027-06-20,40,,yes",
    "R4,,B,2027-06-08,2027-06-14,40,,no",
    "R5,,B,2027-06-14,2027-06-18,30,,no",
    "R6,,C,2027-06-08,2027-06-14,30,,no",
  ]
  var expected = """
    Moving 2 parties takes the one-night gaps from 301 to 300.

    Moves, to be made all together (2):
      Reservation  Arrive      Depart      From  To  Guest
      R2           2027-06-14  2027-06-17  A     B
      R5           2027-06-14  2027-06-18  B     C

    Gaps closed (1):
      Night       Site
      2027-06-13  A

    Gaps that remain (300):
      Night       Site

    """
  for number in 1..=300 {
    site_file.add("T{number},20,\n")
    rows.push("E{number},,T{number},2027-06-20,2027-06-22,0,,yes")
    rows.push("L{number},,T{number},2027-06-23,2027-06-25,0,,yes")
    expected.add("  2027-06-22  T{number}\n")
  }

  expect_report(site_file, rows, expected)
}
