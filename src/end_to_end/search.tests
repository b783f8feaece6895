// Finding plans on campgrounds of more than five sites, some of which may be of no use.
import server/scenarios
import ../main { expect_report }
import ./fixtures { alike_sites, one_gap }

// Adds four sites that are of no use: first ones that suit nobody, and then ones that suit everyone
// but are taken, which count toward the five that are solved exactly.
fn expect_report_among_six(rows: [Str], expected: Str, options: Str = "") {
  (length, taken) = each((0, 0), (40, 4))
  var site_file = copy alike_sites, all_rows = rows.map(row => copy row)
  for number in 1..=4 { site_file.add("T{number},{length},\n") }
  for number in 1..=taken {
    all_rows.push("S{number},,T{number},2027-06-01,2027-09-01,0,,yes")
  }

  expect_report(site_file, all_rows, expected, options)
}

test "a swap with a month's stay is found among six sites" with scenarios {
  rows = one_gap() + ["R3,Cy Park,A2,2027-06-13,2027-07-13,20,,no"]
  expect_report_among_six(rows, """
    Moving 2 parties takes the one-night gaps from 1 to 0.

    Moves, to be made all together (2):
      Reservation  Arrive      Depart      From  To  Guest
      R3           2027-06-13  2027-07-13  A2    A1  Cy Park
      R2           2027-06-14  2027-06-17  A1    A2  Bo Diaz

    Gaps closed (1):
      Night       Site
      2027-06-13  A1

    """)
}

test "the options work together, among six sites" with scenarios {
  rows = one_gap() + [
    "R3,Cy Park,A2,2027-06-13,2027-06-18,20,,no",
    "R4,Di Shah,A1,2027-06-22,2027-06-24,20,,yes",
    "R5,Ed Novak,A1,2027-06-25,2027-06-27,20,,no",
    "R6,Flo Okoye,A1,2027-06-30,2027-07-02,20,,yes",
    "R7,Gus Hart,A1,2027-07-03,2027-07-05,20,,no",
    "R8,Hal Ito,A1,2027-07-06,2027-07-08,20,,yes",
    "R9,Ida Roy,A1,2027-07-18,2027-07-20,20,,yes",
    "R10,Jo Kim,A1,2027-07-21,2027-07-23,20,,no",
    "R11,Kit Moss,A1,2027-07-24,2027-07-26,20,,yes",
  ]
  expected = """
    Moving 2 parties takes the one-night gaps from 6 to 3.

    Step 1, for 1 gap fewer (1):
      Reservation  Arrive      Depart      From  To  Guest
      R5           2027-06-25  2027-06-27  A1    A2  Ed Novak

    Step 2, for 2 gaps fewer (1):
      Reservation  Arrive      Depart      From  To  Guest
      R7           2027-07-03  2027-07-05  A1    A2  Gus Hart

    Gaps closed (3):
      Night       Site  Step
      2027-06-24  A1    1
      2027-07-02  A1    2
      2027-07-05  A1    2

    Gaps that remain (3):
      Night       Site
      2027-06-13  A1
      2027-07-20  A1
      2027-07-23  A1

    """
  expect_report_among_six(rows, expected, "--max-moves 2 --move-until 2027-07-10 --steps")
}

test "empty tent sites don't spoil a limited plan" with scenarios {
  rows = [
    "R1,,A,2027-06-08,2027-06-15,20,,no",
    "R2,,A,2027-06-17,2027-06-19,20,,no",
    "R3,,A,2027-06-20,2027-06-22,20,,no",
    "R4,,A,2027-06-23,2027-06-27,20,,no",
    "R5,,B,2027-06-11,2027-06-15,20,,no",
    "R6,,B,2027-06-16,2027-06-18,20,,no",
    "R7,,B,2027-06-20,2027-06-23,20,,no",
    "R8,,B,2027-06-25,2027-06-27,20,,no",
    "R9,,C,2027-06-10,2027-06-13,20,,no",
    "R10,,C,2027-06-15,2027-06-18,20,,no",
    "R11,,C,2027-06-18,2027-06-21,20,,no",
    "R12,,C,2027-06-22,2027-06-25,20,,yes",
    "R13,,D,2027-06-09,2027-06-13,20,,no",
    "R14,,D,2027-06-15,2027-06-18,20,,no",
    "R15,,D,2027-06-18,2027-06-20,20,,yes",
    "R16,,D,2027-06-21,2027-06-25,20,,no",
  ]
  expected = """
    Moving 4 parties takes the one-night gaps from 6 to 2.

    Moves, to be made all together (4):
      Reservation  Arrive      Depart      From  To  Guest
      R11          2027-06-18  2027-06-21  C     B
      R3           2027-06-20  2027-06-22  A     C
      R7           2027-06-20  2027-06-23  B     D
      R16          2027-06-21  2027-06-25  D     B

    Gaps closed (4):
      Night       Site
      2027-06-19  A
      2027-06-20  D
      2027-06-21  C
      2027-06-22  A

    Gaps that remain (2):
      Night       Site
      2027-06-10  B
      2027-06-15  B

    """
  site_file = "site,max_length,hookups\nA,40,\nB,40,\nC,40,\nD,40,\n" + each("", "T1,0,\nT2,0,\n")
  expect_report(site_file, rows, expected, "--max-moves 4")
}

test "hundreds of guaranteed tents don't hide a plan, and their gaps are listed" with scenarios {
  var site_file = "site,max_length,hookups\nA,40,\nB,40,\nC,30,\n"
  var rows: List<Text> = [
    "R1,,A,2027-06-08,2027-06-13,40,,no",
    "R2,,A,2027-06-14,2027-06-17,40,,no",
    "R3,,A,2027-06-17,2027-06-20,40,,yes",
    "R4,,B,2027-06-08,2027-06-14,40,,no",
    "R5,,B,2027-06-14,2027-06-18,30,,no",
    "R6,,C,2027-06-08,2027-06-14,30,,no",
  ]
  var expected = """
    Moving 2 parties takes the one-night gaps from 301 to 300.

    Moves, to be made all together (2):
      Reservation  Arrive      Depart      From  To  Guest
      R2           2027-06-14  2027-06-17  A     B
      R5           2027-06-14  2027-06-18  B     C

    Gaps closed (1):
      Night       Site
      2027-06-13  A

    Gaps that remain (300):
      Night       Site

    """
  for number in 1..=300 {
    site_file.add("T{number},20,\n")
    rows.push("E{number},,T{number},2027-06-20,2027-06-22,0,,yes")
    rows.push("L{number},,T{number},2027-06-23,2027-06-25,0,,yes")
    expected.add("  2027-06-22  T{number}\n")
  }

  expect_report(site_file, rows, expected)
}
