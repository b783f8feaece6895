// Runs the real main on a simulated machine. The tests here are of the command line and the output
// streams, and end_to_end/ has a file for each other subject.
import server/scenarios { CommandResult, run_command, start_command }
import ./end_to_end/fixtures { booking_file, header, mixed_sites }

const command = "sites.csv bookings.csv --today 2027-06-10"

// Runs a test's commands on a machine that has these two files.
fn with_files(sites: [u8], bookings: [u8], scene: fn()) {
  scenarios.run(
    main,
    autostart: false,
    files: [("sites.csv", sites), ("bookings.csv", bookings)],
    scene,
  )
}

pub fn run_on_files(sites: [u8], bookings: [u8], options: Str = "") -> CommandResult {
  var ran = CommandResult {}
  with_files(sites, bookings, () => { ran = run_command("{command} {options}") })
  ran
}

// The rows of bookings get the usual header.
pub fn run_on(sites: Str, rows: [Str], options: Str = "") -> CommandResult {
  run_on_files(sites, booking_file(rows), options)
}

pub fn expect_report(sites: Str, rows: [Str], expected: Str, options: Str = "") {
  expect run_on(sites, rows, options) == CommandResult { stdout: expected }
}

test "a missing file or a bad command line has exit code 2" with scenarios {
  with_files(mixed_sites, header, () => {
    expect run_command("sites.csv x --today 2027-06-10")
      == CommandResult { exit_code: 2, stderr: "gapcloser: \"x\": no such file or folder\n" }
    expect run_command("sites.csv bookings.csv").exit_code == 2
    expect run_command("sites.csv bookings.csv --today 2027-02-30").exit_code == 2
    expect run_command("--help").stdout.contains("--today DATE")
  })
}

test "a reader that goes away ends the tool with 141" with scenarios {
  with_files(mixed_sites, header, () => {
    process = start_command(command)
    process.close_output()
    expect process.wait_for_exit(1m) == 141
  })
}
