// Reads the CSV files of sites and reservations, and refuses bookings that already break a rule.
import csv
import time
import unicode
import ./calendar
import ./campground { Day, Length, Reservation, Site }
import ./sheet { Entry, Problem }

// The failure for a file that can't be used. It lists all that was found, to be mended in one go.
pub data Rejected { problems: List<Problem> }

type Name = Text where not it.is_blank(), "can't be blank"

// No cell that restricts a move has a default, so a blank length or guarantee is refused.
data SiteRow { site: Name, max_length: Length, hookups: Text }

data ReservationRow {
  id: Name,
  guest: Text = "",
  site: Name,
  arrive: time.Date,
  depart: time.Date,
  vehicle_length: Length,
  hookups: Text,
  guaranteed: Bool,
}

SiteRow is csv.Csv
ReservationRow is csv.Csv

const hookup_separators = ascii_set(" \t\r\n,;")

fn hookups_in(cell: Str) -> List<Text> {
  // Every word but "none" is a hookup, and none is made up.
  claim every word in cell.split_in(hookup_separators) {
    name = unicode.name_key(word)
    name == "" or name == "none" or result.has(name)
  }

  claim every name in result {
    name != ""
      and name != "none"
      and any word in cell.split_in(hookup_separators) { unicode.name_key(word) == name }
  }

  words = cell.split_in(hookup_separators).map(word => unicode.name_key(word))
  Set.of(words.filter(word => word != "" and word != "none")).into_list()
}

fn rejection(problems: [Problem]) -> Rejected {
  Rejected { problems: problems.sorted_by(problem => problem.line) }
}

spec fn is_same_name(one: Str, other: Str) -> Bool {
  unicode.name_key(one) == unicode.name_key(other)
}

spec fn are_names_distinct(entries: [Entry<SiteRow>]) -> Bool {
  every second in 0..entries.size {
    every first in 0..second {
      not is_same_name(entries[first].row.site, entries[second].row.site)
    }
  }
}

spec fn is_site_for(row: SiteRow, site: Site) -> Bool {
  site.name == row.site
    and site.max_length == row.max_length
    and site.hookups == hookups_in(row.hookups)
}

pub fn read_sites(text: Str) -> List<Site> {
  spec given = sheet.read<SiteRow>(text)

  // The file is refused only if a row can't be read, or two sites share a name.
  claim succeeds == (given.problems.is_empty() and are_names_distinct(given.entries))

  // Each row becomes a site, in order, with its name, its limit and its hookups.
  claim if succeeds {
    result.size == given.entries.size
      and every at, site in result { is_site_for(given.entries[at].row, site) }
  }

  file = sheet.read<SiteRow>(text)
  var sites = List<Site>(), problems = file.problems, lines_by_name = Map<Text, Int>()
  for at, Entry { line, row } in file.entries {
    invariant every earlier in 0..at {
      lines_by_name.has(unicode.name_key(given.entries[earlier].row.site))
    }

    invariant every name, _ in lines_by_name {
      any earlier in 0..at { unicode.name_key(given.entries[earlier].row.site) == name }
    }

    invariant problems.is_empty()
      == (given.problems.is_empty() and are_names_distinct(given.entries[..at]))
    invariant if problems.is_empty() {
      sites.size == at
        and every index, site in sites { is_site_for(given.entries[index].row, site) }
    }

    key = unicode.name_key(row.site)
    if lines_by_name.get(key) is some(first_line) {
      problems.push(Problem { line, message: "site {row.site} is already on line {first_line}" })
      continue
    }

    lines_by_name[key] = line
    sites.push(Site {
      name: row.site,
      max_length: row.max_length,
      hookups: hookups_in(row.hookups),
    })
  }

  if not problems.is_empty() { fail rejection(problems) }
  sites
}

fn ReservationRow.reservation(self, site: Size) -> Reservation {
  Reservation {
    id: @id,
    guest: @guest,
    site,
    arrive: @arrive.day_number(),
    depart: @depart.day_number(),
    vehicle_length: @vehicle_length,
    hookups: hookups_in(@hookups),
    is_guaranteed: @guaranteed,
  }
}

fn misfits(site: Site, party: Reservation) -> List<Text> {
  var messages = List<Text>()
  if not site.is_long_enough(party) {
    messages.push("{party.id}'s vehicle is too long for site {site.name}")
  }

  for hookup in site.missing_hookups(party) {
    messages.push("{party.id} needs {hookup}, which site {site.name} doesn't have")
  }

  messages
}

// Leaves out the stays that ended before today, since they can't affect tonight or any later night.
pub fn read_reservations(text: Str, sites: [Site], today: Day) -> List<Reservation> {
  claim if succeeds { calendar.is_never_double_booked(result) }

  var site_positions = Map<Text, Size>()
  for at, site in sites { site_positions[unicode.name_key(site.name)] = at }

  file = sheet.read<ReservationRow>(text)
  var reservations = List<Reservation>(), lines = List<Int>(), lines_by_id = Map<Text, Int>()
  var problems = file.problems
  for Entry { line, row } in file.entries {
    if row.depart <= row.arrive {
      problems.push(Problem {
        line,
        message: "{row.id} has to depart after the day that it arrives",
      })

      continue
    }

    if row.depart.day_number() < today { continue }
    if lines_by_id.get(row.id) is some(first_line) {
      problems.push(Problem {
        line,
        message: "reservation {row.id} is already on line {first_line}",
      })

      continue
    }

    lines_by_id[row.id] = line
    site = site_positions.get(unicode.name_key(row.site)) else {
      problems.push(Problem { line, message: "site {row.site} isn't in the file of sites" })
      continue
    }

    party = row.reservation(site)
    for message in misfits(sites[site], party) { problems.push(Problem { line, message }) }
    reservations.push(party)
    lines.push(line)
  }

  for clash in calendar.clashes(reservations) {
    first = reservations[clash.first]
    second = reservations[clash.second]
    night = time.Date.from_day_number(max(first.arrive, second.arrive))
    problems.push(Problem {
      line: lines[clash.second],
      message: "{second.id} and {first.id} both have site {sites[first.site].name} on {night}",
    })
  }

  if not problems.is_empty() { fail rejection(problems) }
  reservations
}
