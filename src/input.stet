// Reads the CSV files of sites and reservations, and refuses bookings that already break a rule.
import csv
import time
import unicode
import ./calendar
import ./campground { Day, Length, Reservation, Site, is_suitable }
import ./hookup_cell { HookupCell, hookups_in }
import ./sheet { Entry, Problem }

// The failure for a file that can't be used. It lists all that was found, to be mended in one go.
pub data Rejected { problems: List<Problem> }

type Name = Text where not it.is_blank(), "can't be blank"

// No cell that restricts a move has a default, so a blank length or guarantee is refused.
data SiteRow { site: Name, max_length: Length, hookups: HookupCell }

data ReservationRow {
  id: Name,
  guest: Text = "",
  site: Name,
  arrive: time.Date,
  depart: time.Date,
  vehicle_length: Length,
  hookups: HookupCell,
  guaranteed: Bool,
}

SiteRow is csv.Csv
ReservationRow is csv.Csv

// This is the only column that may be left out, and the command warns if it is.
const guest_column = "guest"

fn rejection(problems: [Problem]) -> Rejected {
  Rejected { problems: problems.sorted_by(problem => problem.line) }
}

spec fn is_same_site(one: Str, other: Str) -> Bool {
  unicode.name_key(one) == unicode.name_key(other)
}

spec fn are_names_distinct(entries: [Entry<SiteRow>]) -> Bool {
  every second in 0..entries.size {
    every first in 0..second {
      not is_same_site(entries[first].row.site, entries[second].row.site)
    }
  }
}

spec fn is_site_for(row: SiteRow, site: Site) -> Bool {
  site.name == row.site
    and site.max_length == row.max_length
    and site.hookups == hookups_in(row.hookups)
}

pub fn read_sites(text: Str) -> List<Site> {
  spec given = sheet.read<SiteRow>(text)

  // The file is refused only if a row can't be read, or two sites share a name.
  claim succeeds == (given.problems.is_empty() and are_names_distinct(given.entries))

  // Each row becomes a site, in order, with its name, its limit and its hookups.
  claim if succeeds {
    result.size == given.entries.size
      and every at, site in result { is_site_for(given.entries[at].row, site) }
  }

  claim if succeeds { result.all_distinct(site => unicode.name_key(site.name)) }

  file = sheet.read<SiteRow>(text)
  var sites = List<Site>(), problems = file.problems, lines_by_name = Map<Text, Int>()
  for at, Entry { line, row } in file.entries {
    invariant every earlier in 0..at {
      lines_by_name.has(unicode.name_key(given.entries[earlier].row.site))
    }

    invariant every name, _ in lines_by_name {
      any earlier in 0..at { unicode.name_key(given.entries[earlier].row.site) == name }
    }

    invariant problems.is_empty()
      == (given.problems.is_empty() and are_names_distinct(given.entries[..at]))
    invariant if problems.is_empty() {
      sites.size == at
        and every index, site in sites { is_site_for(given.entries[index].row, site) }
    }

    key = unicode.name_key(row.site)
    if lines_by_name.get(key) is some(first_line) {
      problems.push(Problem { line, message: "site {row.site} is already on line {first_line}" })
      continue
    }

    lines_by_name[key] = line
    sites.push(Site {
      name: row.site,
      max_length: row.max_length,
      hookups: hookups_in(row.hookups),
    })
  }

  if not problems.is_empty() { fail rejection(problems) }
  sites
}

fn ReservationRow.reservation(self, site: Size) -> Reservation {
  Reservation {
    id: @id,
    guest: @guest,
    site,
    arrive: @arrive.day_number(),
    depart: @depart.day_number(),
    vehicle_length: @vehicle_length,
    hookups: hookups_in(@hookups),
    is_guaranteed: @guaranteed,
  }
}

fn misfits(site: Site, party: Reservation) -> List<Text> {
  claim result.is_empty() == is_suitable(site, party)

  var messages = List<Text>()
  if not site.is_long_enough(party) {
    messages.push("{party.id}'s vehicle is too long for site {site.name}")
  }

  for hookup in site.missing_hookups(party) {
    messages.push("{party.id} needs {hookup}, which site {site.name} doesn't have")
  }

  messages
}

spec fn is_reservation_for(row: ReservationRow, sites: [Site], party: Reservation) -> Bool {
  party.id == row.id
    and party.guest == row.guest
    and party.site < sites.size
    and is_same_site(sites[party.site].name, row.site)
    and party.arrive == row.arrive.day_number()
    and party.depart == row.depart.day_number()
    and party.vehicle_length == row.vehicle_length
    and party.hookups == hookups_in(row.hookups)
    and party.is_guaranteed == row.guaranteed
}

spec fn has_suitable_site(row: ReservationRow, sites: [Site]) -> Bool {
  any site in sites {
    is_same_site(site.name, row.site)
      and row.vehicle_length <= site.max_length
      and every hookup in hookups_in(row.hookups) { site.hookups.has(hookup) }
  }
}

spec fn are_compatible(one: ReservationRow, other: ReservationRow) -> Bool {
  one.id != other.id
    and (not is_same_site(one.site, other.site)
      or one.depart.day_number() <= other.arrive.day_number()
      or other.depart.day_number() <= one.arrive.day_number())
}

// Each party's site exists and suits it, and no two share an id, or a night on a site.
spec fn are_sound(entries: [Entry<ReservationRow>], sites: [Site]) -> Bool {
  every second, entry in entries {
    has_suitable_site(entry.row, sites)
      and every first in 0..second { are_compatible(entries[first].row, entry.row) }
  }
}

// Without a column of guests, every name is blank, so nobody is seen to extend a stay.
pub data Bookings { reservations: List<Reservation>, has_guest_column: Bool }

// Leaves out the stays that ended before today, since they can't affect tonight or any later night.
pub fn read_reservations(text: Str, sites: [Site], today: Day) -> Bookings {
  proved require sites.all_distinct(site => unicode.name_key(site.name))

  spec given = sheet.read<ReservationRow>(text, optional: [guest_column])
  spec current = given.entries.filter(entry => entry.row.depart.day_number() >= today)

  // The file is refused only if a row can't be read, or the bookings already break a rule.
  claim succeeds
    == (given.problems.is_empty() and are_sound(current, sites) and every entry in given.entries {
      entry.row.arrive.day_number() < entry.row.depart.day_number()
    })

  // Each stay that isn't in the past becomes a reservation, in order, with all that its row says.
  claim if succeeds {
    result.reservations.size == current.size and every at, party in result.reservations {
      is_reservation_for(current[at].row, sites, party)
    }
  }

  // Nobody's site looks free on a night that they have it, from last night on.
  claim if succeeds {
    every entry in given.entries {
      every night in max(entry.row.arrive.day_number(), today - 1)..entry.row.depart.day_number() {
        any party in result.reservations {
          party.id == entry.row.id
            and party.site < sites.size
            and is_same_site(sites[party.site].name, entry.row.site)
            and calendar.occupies(party, party.site, night)
        }
      }
    }
  }

  // The bookings keep the rules as they are.
  claim if succeeds {
    calendar.is_never_double_booked(result.reservations) and every party in result.reservations {
      party.site < sites.size and is_suitable(sites[party.site], party)
    }
  }

  var file = sheet.read<ReservationRow>(text, optional: [guest_column])
  misdated = file.entries.filter(entry => not entry.row.has_a_night()).map(entry => Problem {
    line: entry.line,
    message: "{entry.row.id} has to depart after the day that it arrives",
  })

  prove misdated.is_empty() == every entry in given.entries { entry.row.has_a_night() }
  file.entries.retain(entry => entry.row.has_a_night() and entry.row.depart.day_number() >= today)
  prove if misdated.is_empty() { identical(file.entries, current) }
  var checked = check_bookings(take file.entries, sites)
  problems = file.problems + misdated + checked.problems
  if not problems.is_empty() { fail rejection(problems) }
  Bookings {
    reservations: take checked.reservations,
    has_guest_column: file.columns.has(guest_column),
  }
}

fn ReservationRow.has_a_night(self) -> Bool { @arrive.day_number() < @depart.day_number() }

// The reservations that some rows make, the line that each came from, and what's wrong.
data Checked { reservations: List<Reservation>, lines: List<Int>, problems: List<Problem> }

// Each row has become a reservation, on a site that suits it.
spec fn are_reservations_for(
  entries: [Entry<ReservationRow>],
  sites: [Site],
  reservations: [Reservation],
) -> Bool {
  reservations.size == entries.size and every at, party in reservations {
    is_reservation_for(entries[at].row, sites, party) and is_suitable(sites[party.site], party)
  }
}

// A row with a repeated id or an unknown site is left out of the later checks.
fn check_bookings(take entries: List<Entry<ReservationRow>>, sites: [Site]) -> Checked {
  proved require sites.all_distinct(site => unicode.name_key(site.name))
  proved require every entry in entries { entry.row.has_a_night() }
  claim result.problems.is_empty() == are_sound(entries, sites)
  claim if result.problems.is_empty() {
    are_reservations_for(entries, sites, result.reservations)
      and calendar.is_never_double_booked(result.reservations)
  }

  spec given = entries
  repeats = remove_repeated_ids(edit entries)
  var checked = put_on_sites(entries, sites)
  checked.problems += repeats + double_bookings(checked.reservations, checked.lines, sites)

  prove if checked.problems.is_empty() {
    every second in 0..given.size {
      every first in 0..second { are_compatible(given[first].row, given[second].row) }
    }
  } by {
    calendar.stays_are_apart(checked.reservations)
  }

  checked
}

spec fn are_ids_distinct(entries: [Entry<ReservationRow>]) -> Bool {
  every second in 0..entries.size {
    every first in 0..second { entries[first].row.id != entries[second].row.id }
  }
}

// Keeps the first row that has each id, and returns a problem for each other row.
fn remove_repeated_ids(edit entries: List<Entry<ReservationRow>>) -> List<Problem> {
  claim result.is_empty() == are_ids_distinct(old entries)
  claim if result.is_empty() { identical(entries, old entries) }
  claim every entry in entries { (old entries).has(entry) }

  spec given = entries
  all = replace(edit entries, [])
  var problems = List<Problem>(), lines_by_id = Map<Text, Int>()
  for at, entry in take all {
    invariant every earlier in 0..at { lines_by_id.has(given[earlier].row.id) }
    invariant every id, _ in lines_by_id {
      any earlier in 0..at { given[earlier].row.id == id }
    }

    if lines_by_id.get(entry.row.id) is some(first_line) {
      message = "reservation {entry.row.id} is already on line {first_line}"
      problems.push(Problem { line: entry.line, message })
      continue
    }

    lines_by_id[entry.row.id] = entry.line
    entries.push(entry)
  }

  problems
}

// Returns each site's position, by the key of its name.
fn site_positions(sites: [Site]) -> Map<Text, Size> {
  proved require sites.all_distinct(site => unicode.name_key(site.name))
  claim every at, site in sites { result.get(unicode.name_key(site.name)) == at }
  claim every key, at in result { at < sites.size and unicode.name_key(sites[at].name) == key }

  var positions = Map<Text, Size>()
  for at, site in sites { positions[unicode.name_key(site.name)] = at }

  positions
}

// Finds the site that each row names, and checks that it suits the party.
fn put_on_sites(entries: [Entry<ReservationRow>], sites: [Site]) -> Checked {
  proved require sites.all_distinct(site => unicode.name_key(site.name))
  proved require every entry in entries { entry.row.has_a_night() }
  claim result.problems.is_empty() == every entry in entries { has_suitable_site(entry.row, sites) }
  claim if result.problems.is_empty() { are_reservations_for(entries, sites, result.reservations) }

  positions = site_positions(sites)
  var reservations = List<Reservation>(), lines = List<Int>(), problems = List<Problem>()
  for at, Entry { line, row } in entries {
    invariant problems.is_empty()
      == every earlier in 0..at { has_suitable_site(entries[earlier].row, sites) }
    invariant if problems.is_empty() { are_reservations_for(entries[..at], sites, reservations) }

    site = positions.get(unicode.name_key(row.site)) else {
      problems.push(Problem { line, message: "site {row.site} isn't in the file of sites" })
      continue
    }

    party = row.reservation(site)
    problems.extend(misfits(sites[site], party).map(message => Problem { line, message }))
    reservations.push(party)
    lines.push(line)
  }

  Checked { reservations, lines, problems }
}

fn double_bookings(reservations: [Reservation], lines: [Int], sites: [Site]) -> List<Problem> {
  claim result.is_empty() == calendar.is_never_double_booked(reservations)

  calendar.clashes(reservations).map(clash => {
    first = reservations[clash.first]
    second = reservations[clash.second]
    night = time.Date.from_day_number(max(first.arrive, second.arrive))
    Problem {
      line: lines[clash.second],
      message: "{second.id} and {first.id} both have site {sites[first.site].name} on {night}",
    }
  })
}
