// gapcloser SITES RESERVATIONS --today DATE
import cli
import io
import system
import time
import ./calendar
import ./campground { Campground }
import ./input
import ./plan
import ./report
import ./search

// Proposes site changes that close one-night gaps between campground bookings. It changes no file.
data Options {
  sites: cli.File,  // a CSV file with the columns site, max_length and hookups
  // a CSV file with the columns id, site, arrive, depart, vehicle_length, hookups, guaranteed and
  // optionally guest
  reservations: cli.File,
  today: time.Date,  // today's date, such as 2027-06-10
}

Options is cli.Cli {
  sites as "SITES", reservations as "RESERVATIONS", today as "--today DATE"
}

const rejected_code: u8 = 1
const unreadable_code: u8 = 2
const lost_output_code: u8 = 3

fn report_problems(file: cli.File, rejected: input.Rejected) -> u8 {
  for problem in rejected.problems {
    message = "{file.text()}, line {problem.line}: {problem.message}"
    Log.line("gapcloser: {system.unquoted_line(message)}")
  }

  rejected_code
}

fn advice(ground: Campground) -> Text {
  proved require calendar.is_never_double_booked(ground.reservations)

  offered = plan.offer(ground, search.best_placement(ground)) catch _ {
    panic("the search proposed a plan that breaks a rule")
  }

  match offered {
    some(found) => report.with_plan(ground, found)
    none => report.without_plan(ground, calendar.gaps(ground.reservations, ground.today))
  }
}

fn main() -> u8 {
  options = cli.read<Options>("gapcloser") catch e { return cli.report(e) }
  (site_text, reservation_text) = {
    (io.read_text(options.sites.path()), io.read_text(options.reservations.path()))
  } catch e {
    return io.report(unreadable_code, "gapcloser: {e}")
  }

  today = options.today.day_number()
  sites = input.read_sites(site_text) catch e { return report_problems(options.sites, e) }
  reservations = input.read_reservations(reservation_text, sites, today) catch e {
    return report_problems(options.reservations, e)
  }

  ground = Campground { sites, reservations, today }
  text = advice(ground)
  io.with_stdout(add => add(text)) catch e {
    return io.report(lost_output_code, "gapcloser: the output is incomplete: {e}")
  }

  0
}
