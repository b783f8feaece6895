import random
import ./samples { random_ground }

const site_rows = "site,max_length,hookups\nA1,30,water power\nTent,0,\n"
pub const header = "id,site,arrive,depart,vehicle_length,hookups,guaranteed\n"

pub fn day(date: Str) -> Day {
  (time.Date.parse(date) else panic("that's a date")).day_number()
}

fn read(text: Str) -> List<Reservation> {
  read_reservations(text, read_sites(site_rows), day("2027-06-10")).reservations
}

fn Rejected.lines(self) -> List<Text> { @problems.map(each => "{each.line}: {each.message}") }

pub fn site_problems(text: Str) -> List<Text> {
  _ = read_sites(text) catch e { return e.lines() }
  []
}

pub fn problems_in(rows: [Str]) -> List<Text> {
  _ = read(header + rows.join("\n")) catch e { return e.lines() }
  []
}

test "sites are read as a spreadsheet saves them" {
  text = "\u{feff}Hookups, Site ,Notes,MAX_LENGTH\r\n\"Water, power;water\", A1 ,shady,28.5\r\n,,,\r\nNone,B,,0\r\n"
  expect read_sites(text) == [
    Site { name: "A1", max_length: 28.5, hookups: ["water", "power"] },
    Site { name: "B", max_length: 0, hookups: [] },
  ]
}

test "each mistake in a file of sites is named" {
  expect site_problems(site_rows + "a1,20,\n,20,\nB,-1,\nC,,\n\"D,20,\n") == [
    "4: site a1 is already on line 2",
    "5: site: can't be blank",
    "6: max_length: can't be negative",
    "7: max_length: is empty, but must be a number with at most 2 decimal places",
    "8: a quote isn't closed",
  ]
  expect site_problems("site,length\n")
    == ["1: there's no column named max_length", "1: there's no column named hookups"]
  expect site_problems("").size == 3
}

test "a reservation is read whole, and finds its site in any case" {
  expect read("guest,{header}Ann Lee,R1,a1,2027-06-11,2027-06-13,24,Power,Yes\n") == [
    Reservation {
      id: "R1",
      guest: "Ann Lee",
      site: 0,
      arrive: day("2027-06-11"),
      depart: day("2027-06-13"),
      vehicle_length: 24,
      hookups: ["power"],
      is_guaranteed: true,
    },
  ]
}

test "a stay that ended before today is left out, but one that ends today is kept" {
  rows = "R1,Gone,2027-06-01,2027-06-09,0,,no\nR2,A1,2027-06-01,2027-06-10,0,,no\n"
  expect read(header + rows).map(party => party.id) == ["R2"]
}

test "a departure in the wrong year isn't taken for a past stay" {
  expect problems_in(["R1,A1,2027-12-30,2027-01-02,0,,no", "R2,A1,2027-07-01,2027-07-01,0,,no"])
    == [
      "2: R1 has to depart after the day that it arrives",
      "3: R2 has to depart after the day that it arrives",
    ]
}

test "a cell that's blank or unclear isn't guessed at" {
  expect problems_in([
    "R1,A1,2027-06-11,2027-06-13,,,no",
    "R2,A1,2027-06-11,2027-06-13,0,,",
    "R3,A1,2027-06-11,2027-06-13,0,,maybe",
    "R4,A1,07/06/2027,2027-07-13,0,,no",
    "R5,A1,2027-06-11,2027-06-31,0,,no",
    "R6,A1,2027-06-11,2027-06-13,30.001,,no",
    "R7,A1",
  ])
    == [
      "2: vehicle_length: is empty, but must be a number with at most 2 decimal places",
      "3: guaranteed: is empty, but must be true or false",
      "4: guaranteed: must be true or false",
      "5: arrive: must be a date, such as 2026-01-02",
      "6: depart: must be a date, such as 2026-01-02",
      "7: vehicle_length: must be a number with at most 2 decimal places",
      "8: a row has a different number of cells than the header",
    ]
}

test "bookings that already break a rule are all listed, in the file's order" {
  expect problems_in([
    "R1,A1,2027-06-11,2027-06-14,0,,no",
    "R2,A1,2027-06-13,2027-06-15,0,,no",
    "R3,Tent,2027-06-11,2027-06-13,12,water,no",
    "R1,A1,2027-07-01,2027-07-03,0,,no",
    "R5,Z9,2027-07-01,2027-07-03,0,,no",
  ])
    == [
      "3: R2 and R1 both have site A1 on 2027-06-13",
      "4: R3's vehicle is too long for site Tent",
      "4: R3 needs water, which site Tent doesn't have",
      "5: reservation R1 is already on line 2",
      "6: site Z9 isn't in the file of sites",
    ]
}

test "every spelling of a guarantee is understood" {
  (cell, is_guaranteed) = each(
    ("yes", true),
    (" YES ", true),
    ("true", true),
    ("TRUE", true),
    ("y", true),
    ("t", true),
    ("on", true),
    ("1", true),
    ("no", false),
    (" No ", false),
    ("false", false),
    ("FALSE", false),
    ("n", false),
    ("f", false),
    ("off", false),
    ("0", false),
  )

  expect read("{header}R1,A1,2027-06-11,2027-06-12,0,,{cell}")[0].is_guaranteed == is_guaranteed
}

test "only the column of guests may be left out" {
  row = "R1,A1,2027-06-11,2027-06-13,0,,no"
  column = each("id", "site", "arrive", "depart", "vehicle_length", "hookups", "guaranteed")
  renamed = header.trim().split(',').map(name => if name == column { "notes" } else { name })
  expect read("{renamed.join(",")}\n{row}") fails Rejected { problems: [Problem { line: 1, .. }] }
}

test "a column that's there twice is refused, since the two could disagree" {
  expect read("Guaranteed,{header}yes,R1,A1,2027-06-11,2027-06-13,0,,no") fails Rejected {
    problems: [Problem { line: 1, .. }],
  }
}

test "ids are compared with their case, and a past stay's id may be used again" {
  expect problems_in([
    "R1,A1,2027-06-01,2027-06-03,0,,no",
    "R1,A1,2027-06-11,2027-06-13,0,,no",
    "r1,A1,2027-06-13,2027-06-15,0,,no",
  ]).is_empty()
}

test "a past stay still needs a readable row, with its dates in order" {
  expect problems_in(["R1,A1,2027-06-01,2027-06-03,0,,", "R2,A1,2027-06-03,2027-06-01,0,,no"]) == [
    "2: guaranteed: is empty, but must be true or false",
    "3: R2 has to depart after the day that it arrives",
  ]
}

test "a mistake is given its own line, past blank lines and cells with line breaks" {
  expect problems_in([
    "",
    "R1,A1,2027-06-11,2027-06-14,0,\"water\npower\",no",
    "R2,Z9,2027-06-11,2027-06-14,0,,no",
    " , ,,,,,",
    "R3,A1,2027-06-10,2027-06-12,0,,no",
  ]) == ["5: site Z9 isn't in the file of sites", "7: R3 and R1 both have site A1 on 2027-06-11"]
}

test "a missing column is given the header's line, past blank lines" {
  expect site_problems("\n\r\nsite,hookups\nA1,\n") == ["3: there's no column named max_length"]
}

// Writes a table as people might, with its columns in any order and spaces around some cells.
fn untidy_csv(rows: [List<Text>], edit rng: random.Rng) -> Text {
  var columns = List.filled_by(rows[0].size, column => column), text = ""
  rng.shuffle(edit columns)
  for row in rows {
    var cells = List<Text>()
    for column in columns {
      cell = if rng.chance(0.3) { " {row[column]} " } else { row[column] }
      cells.push(if cell.has(',') or rng.chance(0.3) { "\"{cell}\"" } else { cell })
    }

    text.add(cells.join(",") + if rng.chance(0.5) { "\r\n" } else { "\n" })
    if rng.chance(0.1) { text.add(",".repeat(columns.size - 1) + "\n") }
  }

  text
}

test "a campground that's written out reads back, less its past stays" (
  seed: u64,
  today: samples.SmallDay,
) {
  var ground = random_ground(seed, 4, 14), rng = random.new(seed)
  var site_table: List<List<Text>> = [["Site", "max_length", "HOOKUPS", "notes"]]
  for edit site in ground.sites {
    site.name = "Loop {site.name}"
    site.max_length += 0.25
    site.hookups.push("water")
    site_table.push([site.name, "{site.max_length}", site.hookups.join(", "), "shady"])
  }

  var party_table: List<List<Text>> = [
    ["id", "guest", "site", "arrive", "depart", "vehicle_length", "hookups", "guaranteed"],
  ]
  for edit party in ground.reservations {
    party.guest = "Núñez, party of {party.arrive}"
    if rng.chance(0.5) { party.hookups.push("water") }
    party_table.push([
      party.id,
      party.guest,
      ground.sites[party.site].name.upper_ascii(),
      "{time.Date.from_day_number(party.arrive)}",
      "{time.Date.from_day_number(party.depart)}",
      "{party.vehicle_length}",
      party.hookups.join(";").upper_ascii(),
      if party.is_guaranteed { "yes" } else { "no" },
    ])
  }

  sites = read_sites(untidy_csv(site_table, edit rng))
  expect sites == ground.sites
  expect read_reservations(untidy_csv(party_table, edit rng), sites, today).reservations
    == ground.reservations.filter(party => party.depart >= today)
}

// Returns the text with a quote added at each of two places, in every way.
fn with_stray_quotes(text: Str) -> List<Text> {
  var damaged = List<Text>()
  for second in 0..=text.size {
    for first in 0..=second {
      damaged.push("{text[..first]}\"{text[first..second]}\"{text[second..]}")
    }
  }

  damaged
}

// Lays out a table with an unused column at either end, since any text is accepted there.
fn padded_table(names: Str, rows: [Str], line_end: Str) -> Text {
  "zone,{names},notes{line_end}" + rows.map(row => ",{row},{line_end}").join("")
}

test "wherever two stray quotes are, every site is read or the file is refused" {
  rows = ["A,30,water", "B,20,", "C,0,"].first_items(each(1..=3))
  for text in with_stray_quotes(padded_table("site,max_length,hookups", rows, each("\n", "\r\n"))) {
    sites = read_sites(text) catch _ { continue }
    expect sites.size == rows.size
  }
}

test "wherever two stray quotes are, every booking is read or the file is refused" {
  rows = [
    "R1,A1,2027-06-01,2027-06-03,0,,no",  // This is a past stay, so it's left out.
    "R2,A1,2027-06-11,2027-06-13,0,,no",
    "R3,A1,2027-06-14,2027-06-16,0,,no",
  ].first_items(each(2, 3))
  for text in with_stray_quotes(padded_table(header.trim(), rows, "\n")) {
    reservations = read(text) catch _ { continue }
    expect reservations.size == rows.size - 1
  }
}

const quote_advice = "a quoted cell spans lines and could hide a row, so remove the stray quote"
  + " marks, or put the cell on one line"

test "stray quotes are listed once, where their row begins, among the other mistakes" {
  expect problems_in([
    "R1,\",2027-06-01,2027-06-03,0,,no",
    "R2,\",2027-06-03,2027-06-05,0,,no",
    "R3,Z9,2027-06-11,2027-06-13,0,,no",
    "R4,A1,2027-06-11,2027-06-13,\",,no",
    "R5,A1,2027-06-13,2027-06-15,\",,no",
  ]) == ["2: {quote_advice}", "4: site Z9 isn't in the file of sites", "5: {quote_advice}"]
}

test "stray quotes are blamed even if they also change the number or the names of the cells" {
  expect site_problems(site_rows + "B,\",\nC,20,\"\n") == ["4: {quote_advice}"]
  expect site_problems(site_rows + "B,20,\"\nC,20,\nD,\",\n") == ["4: {quote_advice}"]
  expect site_problems("\nsite,\"max_length,hookups\nA,\",\n") == ["2: {quote_advice}"]
  expect site_problems("site,\"max_length,hookups\nA,\",site\n") == ["1: {quote_advice}"]
}

test "a cell is refused only if it has both a line break and as many commas as the header" {
  line_break = each("", "\n", "\r\n", "\r")
  commas = each(2, 3, 4)
  cell = "\"shady{",".repeat(commas)}{line_break}\""
  (line, text) = each(
    (1, "site,max_length,hookups,{cell}\nA,30,,\n"),
    (2, "site,max_length,hookups,notes\nA,30,,{cell}\n"),
  )

  is_refused = line_break != "" and commas >= 3
  expected: List<Text> = if is_refused { ["{line}: {quote_advice}"] } else { [] }
  expect site_problems(text) == expected
}

test "a header with no rows below it may span lines, unless it could end in one" {
  expect site_problems("site,max_length,hookups,\"notes\nA,30\",,\n") == ["1: {quote_advice}"]
  expect site_problems("site,max_length,hookups,\"notes\n(if any)\"\n").is_empty()
  expect site_problems("\"notes\n(if any)\",site,max_length,hookups\n").is_empty()
  expect site_problems("site,max_length,hookups,\"notes\n(if any)\",a,b,c\nA,30,,,,,\n").is_empty()
}
