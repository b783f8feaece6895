// Reads the CSV files of sites and reservations, and refuses bookings that already break a rule.
import csv
import time
import unicode
import ./calendar
import ./campground { Day, Length, Reservation, Site }

pub data Problem { line: Int, message: Text }

// The failure for a file that can't be used. It lists all that was found, to be mended in one go.
pub data Rejected { problems: List<Problem> }

type Name = Text where not it.is_blank(), "can't be blank"

// No cell that restricts a move has a default, so a blank length or guarantee is refused.
data SiteRow { site: Name, max_length: Length, hookups: Text }

data ReservationRow {
  id: Name,
  guest: Text = "",
  site: Name,
  arrive: time.Date,
  depart: time.Date,
  vehicle_length: Length,
  hookups: Text,
  guaranteed: Bool,
}

SiteRow is csv.Csv
ReservationRow is csv.Csv

const cell_options = csv.RecordOptions { allow_missing: ["guest"], trim_cells: true }
const hookup_separators = ascii_set(" \t\r\n,;")

// Passes each row to `use` with its line number, and returns what's wrong with the file. That
// includes the complaints that `use` returns.
fn read_rows<Row: csv.Csv + Owned>(text: Str, use: fn(Row, Int) -> List<Text>) -> List<Problem> {
  var problems = List<Problem>()
  {
    var reader = csv.named_reader(text, ',')
    reader.rename_columns(name => unicode.name_key(name))
    for column in csv.column_names<Row>() {
      if reader.names.has(column) or cell_options.allow_missing.has(column) { continue }
      problems.push(Problem { line: 1, message: "there's no column named {column}" })
    }

    if not problems.is_empty() { return problems }
    while reader.next() {
      if reader.row.all(cell => cell.is_blank()) { continue }
      line = reader.line
      row = reader.decode<Row>(cell_options) catch e {
        problems.push(Problem { line, message: "{e.column}: {e.message}" })
        continue
      }

      for message in use(row, line) { problems.push(Problem { line, message }) }
    }
  } catch e {
    problems.push(Problem { line: e.line, message: "{e.kind.message()}" })
  }

  problems
}

fn hookups_in(cell: Str) -> List<Text> {
  words = cell.split_in(hookup_separators).map(word => unicode.name_key(word))
  Set.of(words.filter(word => word != "" and word != "none")).into_list()
}

pub fn read_sites(text: Str) -> List<Site> {
  var sites = List<Site>(), lines_by_name = Map<Text, Int>()
  problems = read_rows<SiteRow>(text, (row, line) => {
    first_line = lines_by_name.get_or_insert(unicode.name_key(row.site), line)
    if first_line != line { return ["site {row.site} is already on line {first_line}"] }
    sites.push(Site {
      name: row.site,
      max_length: row.max_length,
      hookups: hookups_in(row.hookups),
    })

    []
  })

  if not problems.is_empty() { fail Rejected { problems } }
  sites
}

fn ReservationRow.reservation(self, site: Size) -> Reservation {
  Reservation {
    id: @id,
    guest: @guest,
    site,
    arrive: @arrive.day_number(),
    depart: @depart.day_number(),
    vehicle_length: @vehicle_length,
    hookups: hookups_in(@hookups),
    is_guaranteed: @guaranteed,
  }
}

fn misfits(site: Site, party: Reservation) -> List<Text> {
  var messages = List<Text>()
  if not site.is_long_enough(party) {
    messages.push("{party.id}'s vehicle is too long for site {site.name}")
  }

  for hookup in site.missing_hookups(party) {
    messages.push("{party.id} needs {hookup}, which site {site.name} doesn't have")
  }

  messages
}

// Leaves out the stays that ended before today, since they can't affect tonight or any later night.
pub fn read_reservations(text: Str, sites: [Site], today: Day) -> List<Reservation> {
  claim if succeeds { calendar.is_never_double_booked(result) }

  var site_positions = Map<Text, Size>()
  for at, site in sites { site_positions[unicode.name_key(site.name)] = at }

  var reservations = List<Reservation>(), lines = List<Int>(), lines_by_id = Map<Text, Int>()
  var problems = read_rows<ReservationRow>(text, (row, line) => {
    if row.depart <= row.arrive {
      return ["{row.id} has to depart after the day that it arrives"]
    }

    if row.depart.day_number() < today { return [] }
    first_line = lines_by_id.get_or_insert(row.id, line)
    if first_line != line {
      return ["reservation {row.id} is already on line {first_line}"]
    }

    site = site_positions.get(unicode.name_key(row.site))
      else return ["site {row.site} isn't in the file of sites"]

    party = row.reservation(site)
    reservations.push(party)
    lines.push(line)
    misfits(sites[site], party)
  })

  for clash in calendar.clashes(reservations) {
    first = reservations[clash.first]
    second = reservations[clash.second]
    night = time.Date.from_day_number(max(first.arrive, second.arrive))
    problems.push(Problem {
      line: lines[clash.second],
      message: "{second.id} and {first.id} both have site {sites[first.site].name} on {night}",
    })
  }

  if not problems.is_empty() {
    fail Rejected { problems: problems.sorted_by(each => each.line) }
  }

  reservations
}
