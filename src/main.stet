// gapcloser SITES RESERVATIONS --today DATE [OPTIONS]
import big
import cli
import io
import system
import time
import unicode
import ./campground { Campground, Limits }
import ./input
import ./outcome
import ./refusals
import ./report

// Proposes site changes that close one-night gaps between campground bookings. It changes no file.
data Options {
  sites: cli.File,  // a CSV file with the columns site, max_length and hookups
  // a CSV file with the columns id, site, arrive, depart, vehicle_length, hookups, guaranteed and
  // optionally guest
  reservations: cli.File,
  today: time.Date,        // today's date, such as 2027-06-10
  move_from: time.Date?,   // move only parties that arrive on or after this date
  move_until: time.Date?,  // move only parties that arrive on or before this date
  max_moves: big.Nat?,     // move at most this many parties
  steps: Bool,             // show the plan in steps, each of which can be made or skipped by itself
  refused: List<Text>,     // keep this reservation on its site, and show what's left of the plan
}

Options is cli.Cli {
  sites as "SITES",
  reservations as "RESERVATIONS",
  today as "--today DATE",
  move_from as "--move-from DATE",
  move_until as "--move-until DATE",
  max_moves as "--max-moves N",
  refused as "--refused ID"
}

fn are_in_order(from: time.Date?, until: time.Date?) -> Bool {
  not (from is some(first) and until is some(last) and first.day_number() > last.day_number())
}

// No list is longer than the largest size, so any larger limit means the same as that one.
fn as_limit(number: big.Nat) -> Size {
  if number.to_u64() is some(small) and Size.of(small) is some(limit) {
    limit
  } else {
    Size.max_items()
  }
}

fn Options.limits(self) -> Limits {
  Limits {
    move_from: @move_from.map(date => date.day_number()),
    move_until: @move_until.map(date => date.day_number()),
    max_moves: @max_moves.map(number => as_limit(number)),
  }
}

fn Options.refused_ids(self) -> Set<Text> {
  claim every id: Text {
    result.has(id) == any given in @refused { unicode.trim(given) == id }
  }

  Set.of(@refused.map(id => copy unicode.trim(id)))
}

const rejected_code: u8 = 1
const unreadable_code: u8 = 2
const lost_output_code: u8 = 3

fn report_problems(file: cli.File, rejected: input.Rejected) -> u8 {
  for problem in rejected.problems {
    message = "{file.text()}, line {problem.line}: {problem.message}"
    Log.line("gapcloser: {system.unquoted_line(message)}")
  }

  rejected_code
}

fn warn_of_no_guests(file: cli.File) {
  harm = "a guest who extends a stay may be moved partway through it"
  message = "{file.text()} has no column named guest, so {harm}"
  Log.line("gapcloser: {system.unquoted_line(message)}")
}

fn report_unknown_ids(ids: Set<Text>) -> u8 {
  names = ids.keys().map(id => "\"{id}\"").join(", ")
  message = "--refused: no stay that ends today or later has the id {names}"
  cli.report(cli.invalid("gapcloser", system.unquoted_line(message)))
}

fn main() -> u8 {
  claim never uses files except [files.read]
  claim never uses programs

  // The outcome is for the two files, the date, the limits and the refusals that the command line
  // gives.
  claim before input.read_sites(text) {
    any cli.read<Options>(_, _, _, _, _) returned options {
      any io.read_text(path, _) returned contents {
        path == options.sites.path() and contents == text
      }
    }
  }

  claim before input.read_reservations(text, _, _) {
    any cli.read<Options>(_, _, _, _, _) returned options {
      any io.read_text(path, _) returned contents {
        path == options.reservations.path() and contents == text
      }
    }
  }

  claim before outcome.decide(ground, refused) {
    input.read_sites(_) returned ground.sites
      and (any input.read_reservations(_, sites, today) returned bookings {
        sites == ground.sites
          and today == ground.today
          and bookings.reservations == ground.reservations
      })
      and any cli.read<Options>(_, _, _, _, _) returned options {
        ground.today == options.today.day_number()
          and ground.limits == options.limits()
          and refused == options.refused_ids()
      }
  }

  // The report is of that outcome, for those bookings.
  claim before report.describe(shown_ground, shown, _) {
    any outcome.decide(ground, _) returned decided {
      ground == shown_ground and identical(decided, shown)
    }
  }

  // The warning comes before the report, so that a reader who stops early still gets it.
  claim before io.with_stdout(_) {
    any input.read_reservations(_, _, _) returned bookings {
      warn_of_no_guests.calls.size == Int(not bookings.has_guest_column)
    }
  }

  // Exit code 0 means that the report was printed whole, and output that's lost gets 3.
  claim if result == 0 {
    any report.describe(_, _, _) returned text { io.printed() == text }
  }

  claim if io.with_stdout failed _ { result == 3 }

  options = cli.read<Options>("gapcloser") catch e { return cli.report(e) }
  if not are_in_order(options.move_from, options.move_until) {
    return cli.report(cli.invalid("gapcloser", "--move-from is later than --move-until"))
  }

  (site_text, reservation_text) = {
    (io.read_text(options.sites.path()), io.read_text(options.reservations.path()))
  } catch e {
    return io.report(unreadable_code, "gapcloser: {e}")
  }

  today = options.today.day_number()
  sites = input.read_sites(site_text) catch e { return report_problems(options.sites, e) }
  bookings = input.read_reservations(reservation_text, sites, today) catch e {
    return report_problems(options.reservations, e)
  }

  refused = options.refused_ids()
  unknown = refusals.unknown_ids(bookings.reservations, refused)
  if not unknown.is_empty() { return report_unknown_ids(unknown) }

  if not bookings.has_guest_column { warn_of_no_guests(options.reservations) }

  ground = Campground {
    sites,
    reservations: take bookings.reservations,
    today,
    limits: options.limits(),
  }

  text = report.describe(ground, outcome.decide(ground, refused), options.steps)
  io.with_stdout(add => add(text)) catch e {
    return io.report(lost_output_code, "gapcloser: the output is incomplete: {e}")
  }

  0
}
