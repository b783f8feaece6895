const site_rows = "site,max_length,hookups\nA1,30,water power\nTent,0,\n"
const header = "id,site,arrive,depart,vehicle_length,hookups,guaranteed\n"

fn day(date: Str) -> Day {
  (time.Date.parse(date) else panic("that's a date")).day_number()
}

fn read(text: Str) -> List<Reservation> {
  read_reservations(text, read_sites(site_rows), day("2027-06-10"))
}

fn Rejected.lines(self) -> List<Text> { @problems.map(each => "{each.line}: {each.message}") }

fn site_problems(text: Str) -> List<Text> {
  _ = read_sites(text) catch e { return e.lines() }
  []
}

fn problems_in(rows: [Str]) -> List<Text> {
  _ = read(header + rows.join("\n")) catch e { return e.lines() }
  []
}

test "sites are read as a spreadsheet saves them" {
  text = "\u{feff}Hookups, Site ,Notes,MAX_LENGTH\r\n\"Water, power;water\", A1 ,shady,28.5\r\n,,,\r\nNone,B,,0\r\n"
  expect read_sites(text) == [
    Site { name: "A1", max_length: 28.5, hookups: ["water", "power"] },
    Site { name: "B", max_length: 0, hookups: [] },
  ]
}

test "each mistake in a file of sites is named" {
  expect site_problems(site_rows + "a1,20,\n,20,\nB,-1,\nC,,\n\"D,20,\n") == [
    "4: site a1 is already on line 2",
    "5: site: can't be blank",
    "6: max_length: can't be negative",
    "7: max_length: is empty, but must be a number with at most 2 decimal places",
    "8: a quote isn't closed",
  ]
  expect site_problems("site,length\n")
    == ["1: there's no column named max_length", "1: there's no column named hookups"]
  expect site_problems("").size == 3
}

test "a reservation is read whole, and finds its site in any case" {
  expect read("guest,{header}Ann Lee,R1,a1,2027-06-11,2027-06-13,24,Power,Yes\n") == [
    Reservation {
      id: "R1",
      guest: "Ann Lee",
      site: 0,
      arrive: day("2027-06-11"),
      depart: day("2027-06-13"),
      vehicle_length: 24,
      hookups: ["power"],
      is_guaranteed: true,
    },
  ]
}

test "a stay that ended before today is left out, but one that ends today is kept" {
  rows = "R1,Gone,2027-06-01,2027-06-09,0,,no\nR2,A1,2027-06-01,2027-06-10,0,,no\n"
  expect read(header + rows).map(party => party.id) == ["R2"]
}

test "a departure in the wrong year isn't taken for a past stay" {
  expect problems_in(["R1,A1,2027-12-30,2027-01-02,0,,no", "R2,A1,2027-07-01,2027-07-01,0,,no"])
    == [
      "2: R1 has to depart after the day that it arrives",
      "3: R2 has to depart after the day that it arrives",
    ]
}

test "a cell that's blank or unclear isn't guessed at" {
  expect problems_in([
    "R1,A1,2027-06-11,2027-06-13,,,no",
    "R2,A1,2027-06-11,2027-06-13,0,,",
    "R3,A1,2027-06-11,2027-06-13,0,,maybe",
    "R4,A1,07/06/2027,2027-07-13,0,,no",
    "R5,A1,2027-06-11,2027-06-31,0,,no",
    "R6,A1,2027-06-11,2027-06-13,30.001,,no",
    "R7,A1",
  ])
    == [
      "2: vehicle_length: is empty, but must be a number with at most 2 decimal places",
      "3: guaranteed: is empty, but must be true or false",
      "4: guaranteed: must be true or false",
      "5: arrive: must be a date, such as 2026-01-02",
      "6: depart: must be a date, such as 2026-01-02",
      "7: vehicle_length: must be a number with at most 2 decimal places",
      "8: a row has a different number of cells than the header",
    ]
}

test "bookings that already break a rule are all listed, in the file's order" {
  expect problems_in([
    "R1,A1,2027-06-11,2027-06-14,0,,no",
    "R2,A1,2027-06-13,2027-06-15,0,,no",
    "R3,Tent,2027-06-11,2027-06-13,12,water,no",
    "R1,A1,2027-07-01,2027-07-03,0,,no",
    "R5,Z9,2027-07-01,2027-07-03,0,,no",
  ])
    == [
      "3: R2 and R1 both have site A1 on 2027-06-13",
      "4: R3's vehicle is too long for site Tent",
      "4: R3 needs water, which site Tent doesn't have",
      "5: reservation R1 is already on line 2",
      "6: site Z9 isn't in the file of sites",
    ]
}
