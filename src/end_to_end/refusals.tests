// What `--refused` leaves of a plan, and which ids it takes.
import random
import server/scenarios { CommandResult }
import ../main { expect_report, run_on }
import ../outcome
import ../report
import ../samples
import ./fixtures { alike_sites, lone_stay, mixed_sites, one_gap, two_steps }

// The plan for these moves R2.
const three_stays: List<Text> = [
  "R1,Ann Lee,A1,2027-06-12,2027-06-14,20,,no",
  "R2,Bo Diaz,A1,2027-06-15,2027-06-17,20,,no",
  "R3,Cy Park,A1,2027-06-18,2027-06-20,20,,no",
]

const chain_sites = "site,max_length,hookups\nA,40,\nB,40,\nC,30,\n"

// The plan for these moves R3 to A, R1 to B and R2 to C.
const chain: List<Text> = [
  "R2,Bo Diaz,A,2027-06-16,2027-06-18,20,,no",
  "R1,Ann Lee,A,2027-06-13,2027-06-15,35,,no",
  "R3,Cy Park,C,2027-06-11,2027-06-15,20,,no",
  "R4,Di Shah,A,2027-06-09,2027-06-11,20,,no",
  "R5,Ed Novak,B,2027-06-10,2027-06-13,20,,no",
]

fn unknown_id_error(ids: Str) -> CommandResult {
  CommandResult {
    exit_code: 2,
    stderr: "gapcloser: --refused: no stay that ends today or later has the id {ids} (see --help)\n",
  }
}

// Returns the ids in a report's tables whose titles begin this way.
fn ids_under(title: Str, text: Str) -> List<Text> {
  text.split_text("\n\n")
    .filter(section => section.starts_with(title))
    .flat_map(section => section.lines()[2..].map(row => copy row.trim().cut(' ').0))
}

test "a refused move is left out, and its gap remains" with scenarios {
  expected = """
    Moving 2 parties takes the one-night gaps from 4 to 2.

    Moves, to be made all together (2):
      Reservation  Arrive      Depart      From  To  Guest
      R2           2027-06-14  2027-06-17  A1    A2  Bo Diaz
      R4           2027-06-15  2027-06-18  A2    A1  Di Shah

    Gaps closed (2):
      Night       Site
      2027-06-13  A1
      2027-06-14  A2

    Gaps that remain (2):
      Night       Site
      2027-06-24  A1
      2027-07-04  A1

    """
  expect_report(alike_sites, two_steps, expected, "--refused R6")
}

test "steps are numbered afresh, and an id may be repeated" with scenarios {
  expected = """
    Moving 1 party takes the one-night gaps from 4 to 3.

    Step 1, for 1 gap fewer (1):
      Reservation  Arrive      Depart      From  To  Guest
      R6           2027-06-25  2027-06-27  A1    A2  Flo Okoye

    Gaps closed (1):
      Night       Site  Step
      2027-06-24  A1    1

    Gaps that remain (3):
      Night       Site
      2027-06-13  A1
      2027-06-14  A2
      2027-07-04  A1

    """
  expect_report(alike_sites, two_steps, expected, "--steps --refused R4 --refused R2 --refused R4")
}

test "the rest of a refuser's step stands" with scenarios {
  rows = [
    "R1,Ann Lee,A1,2027-06-12,2027-06-14,20,,yes",
    "R2,Bo Diaz,A1,2027-06-15,2027-06-17,20,,no",
    "R3,Cy Park,A1,2027-06-17,2027-06-19,20,,no",
    "R4,Di Shah,A1,2027-06-20,2027-06-22,20,,yes",
  ]
  expected = """
    Moving 1 party takes the one-night gaps from 2 to 1.

    Step 1, for 1 gap fewer (1):
      Reservation  Arrive      Depart      From  To  Guest
      R3           2027-06-17  2027-06-19  A1    A2  Cy Park

    Gaps closed (1):
      Night       Site  Step
      2027-06-19  A1    1

    Gaps that remain (1):
      Night       Site
      2027-06-14  A1

    """
  expect_report(alike_sites, rows, expected, "--steps --refused R2")
}

test "nobody is moved in a refuser's place" with scenarios {
  expected = """
    No moves are left after the refusals, so the bookings stay as they are.

    Gaps that remain (2):
      Night       Site
      2027-06-14  A1
      2027-06-17  A1

    """
  expect_report(alike_sites, three_stays, expected, "--refused R2")
}

test "moves that refusals leave to spare aren't used" with scenarios {
  expected = """
    No moves are left after the refusals, so the bookings stay as they are.

    Gaps that remain (4):
      Night       Site
      2027-06-13  A1
      2027-06-14  A2
      2027-06-24  A1
      2027-07-04  A1

    """
  expect_report(alike_sites, two_steps, expected, "--max-moves 2 --refused R2 --refused R4")
}

test "naming a party that the plan doesn't move changes nothing" with scenarios {
  expected = """
    Moving 1 party takes the one-night gaps from 2 to 0.

    Moves, to be made all together (1):
      Reservation  Arrive      Depart      From  To  Guest
      R2           2027-06-15  2027-06-17  A1    A2  Bo Diaz

    Gaps closed (2):
      Night       Site
      2027-06-14  A1
      2027-06-17  A1

    """
  expect_report(alike_sites, three_stays, expected, "--refused R3")
}

test "if there was no plan anyway, the report is as before" with scenarios {
  rows = [
    "R1,Ann Lee,A1,2027-06-12,2027-06-14,20,,yes",
    "R2,Bo Diaz,A1,2027-06-15,2027-06-17,20,,no",
    "R3,Cy Park,A2,2027-06-14,2027-06-19,20,,yes",
  ]
  expected = """
    No plan was found that leaves fewer one-night gaps, so the bookings stay as they are.

    Gaps that remain (1):
      Night       Site
      2027-06-14  A1

    """
  expect_report(alike_sites, rows, expected, "--refused R2")
}

test "one refusal stops an exchange, whichever party it's from" with scenarios {
  both = run_on(mixed_sites, two_steps, "--refused R2 --refused R4")
  expect both.stdout.starts_with("Moving 1 party takes the one-night gaps from 4 to 3.")

  (id, partner) = each(
    ("R2", "R4           2027-06-15  2027-06-18  A2        Di Shah"),
    ("R4", "R2           2027-06-14  2027-06-17  A1        Bo Diaz"),
  )

  called_off = """
    Moves called off by others' refusals (1):
      Reservation  Arrive      Depart      Stays on  Guest
      {partner}
    """
  expect run_on(mixed_sites, two_steps, "--refused {id}")
    == CommandResult { stdout: both.stdout.replace("to 3.\n", "to 3.\n\n{called_off}\n") }
}

test "a move that another's refusal stops is listed before the steps" with scenarios {
  expected = """
    Moving 1 party takes the one-night gaps from 3 to 2.

    Moves called off by others' refusals (1):
      Reservation  Arrive      Depart      Stays on  Guest
      R4           2027-06-15  2027-06-18  A2        Di Shah

    Step 1, for 1 gap fewer (1):
      Reservation  Arrive      Depart      From  To  Guest
      R6           2027-06-25  2027-06-27  A1    A2  Flo Okoye

    Gaps closed (1):
      Night       Site  Step
      2027-06-24  A1    1

    Gaps that remain (2):
      Night       Site
      2027-06-13  A1
      2027-06-14  A2

    """
  expect_report(alike_sites, two_steps[..6], expected, "--steps --refused R2")
}

test "moves that are called off are listed by arrival, even if none is left" with scenarios {
  expected = """
    No moves are left after the refusals, so the bookings stay as they are.

    Moves called off by others' refusals (2):
      Reservation  Arrive      Depart      Stays on  Guest
      R1           2027-06-13  2027-06-15  A         Ann Lee
      R2           2027-06-16  2027-06-18  A         Bo Diaz

    Gaps that remain (2):
      Night       Site
      2027-06-10  C
      2027-06-15  A

    """
  expect_report(chain_sites, chain, expected, "--refused R3")
}

test "a later refusal can bring back a move that was called off" with scenarios {
  expected = """
    Moving 1 party takes the one-night gaps from 2 to 1.

    Moves, to be made all together (1):
      Reservation  Arrive      Depart      From  To  Guest
      R1           2027-06-13  2027-06-15  A     B   Ann Lee

    Gaps closed (1):
      Night       Site
      2027-06-15  A

    Gaps that remain (1):
      Night       Site
      2027-06-10  C

    """
  expect_report(chain_sites, chain, expected, "--refused R3 --refused R2")

  // It's the same with the rows in another order, and spaces around the ids.
  rows: List<Text> = [chain[1], chain[0].replace("R2", "R2\u{a0}")]
  expect_report(chain_sites, rows + chain[2..], expected, "--refused ' R3 ' --refused R2")
}

test "each of a plan's moves is shown, refused or called off, and only one of those" (seed: u64) {
  var ground = samples.random_ground(seed, 4, 20), rng = random.new(seed)
  if each(false, true) { ground = samples.with_limits(ground, seed) }
  (shows_steps, title) = each((false, "Moves, to be made"), (true, "Step "))
  planned = ids_under(title, report.describe(ground, outcome.decide(ground, Set()), shows_steps))

  everyone = ground.reservations.map(party => party.id)
  several = everyone.filter(_ => rng.chance(0.3))
  for refused in planned.map(id => Set.of([id])) + [Set.of(several), Set.of(everyone), Set()] {
    text = report.describe(ground, outcome.decide(ground, refused), shows_steps)
    called_off = ids_under("Moves called off", text)
    refusers = planned.filter(id => refused.has(id))
    expect (ids_under(title, text) + refusers + called_off).sorted() == planned.sorted()
  }
}

test "spaces around an id are ignored, in the option and in the file" with scenarios {
  id = each("R 2", " R 2\t", "R 2\u{a0}")
  given = each("R 2", "  R 2 ", "\u{a0}R 2")
  expect run_on(mixed_sites, one_gap(id), "--refused '{given}'").stdout
    .starts_with("No moves are left")
}

test "an id that's unknown, or in the wrong case, is named with its option" with scenarios {
  expect run_on(mixed_sites, two_steps, "--refused r6") == unknown_id_error(`"r6"`)
  expect run_on(mixed_sites, two_steps, "--refused ' '") == unknown_id_error(`""`)
  expect run_on(mixed_sites, two_steps, "--refused R2,R4") == unknown_id_error(`"R2,R4"`)
  expect run_on(mixed_sites, two_steps, "--refused \u{1b}9") == unknown_id_error(`"\x1b9"`)
  expect run_on(mixed_sites, two_steps, "--refused X --refused R2 --refused Y --refused X")
    == unknown_id_error(`"X", "Y"`)
}

test "a stay that ends today can be named, but not one that's over, even with no gaps"
    with scenarios {
  rows = ["R1,Ann,A1,2027-06-07,2027-06-09,0,,no", "R2,Bo,A1,2027-06-09,2027-06-10,0,,no"]
  expect run_on(mixed_sites, rows, "--refused R2") == run_on(mixed_sites, rows)
  expect run_on(mixed_sites, rows, "--refused R1") == unknown_id_error(`"R1"`)
}

test "a mistake in a file is reported before an unknown id" with scenarios {
  outcome = run_on(mixed_sites, lone_stay("Z9"), "--refused R7")
  expect outcome.exit_code == 1 and outcome == run_on(mixed_sites, lone_stay("Z9"))
}
