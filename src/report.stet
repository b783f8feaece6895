// Puts the outcome into words for the manager.
import time
import unicode
import ./calendar { Gap }
import ./campground { Campground, Day, Limits }
import ./plan { Plan }

fn date_text(day: Int) -> Text { "{time.Date.from_day_number(Day(day))}" }

// Returns a table under a title, or nothing if it has no rows.
fn section(title: Str, take headings: List<Text>, take rows: List<List<Text>>) -> Text {
  if rows.is_empty() { return "" }
  var text = "\n{title} ({rows.size}):\n"
  rows.insert(0, headings)
  for line in unicode.format_table(rows, []).lines() { text.add("  {line}\n") }
  text
}

// It has a column for each gap's step, if it's given their numbers.
fn gap_section(
  title: Str,
  ground: Campground,
  gaps: Set<Gap>,
  step_of: Map<Gap, Int>? = none,
) -> Text {
  var headings: List<Text> = ["Night", "Site"]
  if step_of is not none { headings.push("Step") }

  rows = gaps.keys().sorted_by(gap => (gap.night, gap.site)).map(gap => {
    var row: List<Text> = [date_text(gap.night), ground.sites[gap.site].name]
    if step_of is some(numbers) {
      number = numbers.get(gap) else panic("a step closes or creates each of these gaps")
      row.push("{number}")
    }

    row
  })

  section(title, headings, rows)
}

pub fn without_plan(ground: Campground, gaps: Set<Gap>) -> Text {
  if gaps.is_empty() {
    return "There are no one-night gaps, so the bookings stay as they are.\n"
  }

  wanted = if ground.limits == Limits {} {
    "that leaves fewer one-night gaps"
  } else {
    "within the limits"
  }

  "No plan was found {wanted}, so the bookings stay as they are.\n"
    + gap_section("Gaps that remain", ground, gaps)
}

pub fn without_moves_left(ground: Campground, gaps: Set<Gap>, called_off: [Size]) -> Text {
  "No moves are left after the refusals, so the bookings stay as they are.\n"
    + called_off_section(ground, called_off)
    + gap_section("Gaps that remain", ground, gaps)
}

fn move_order(ground: Campground, at: Size) -> (Day, Size) { (ground.reservations[at].arrive, at) }

fn called_off_section(ground: Campground, called_off: [Size]) -> Text {
  in_order = called_off.sorted_by(at => move_order(ground, at))
  rows: List<List<Text>> = in_order.map(at => {
    party = ground.reservations[at]
    [
      party.id,
      date_text(party.arrive),
      date_text(party.depart),
      ground.sites[party.site].name,
      party.guest,
    ]
  })

  headings: List<Text> = ["Reservation", "Arrive", "Depart", "Stays on", "Guest"]
  section("Moves called off by others' refusals", headings, rows)
}

fn move_section(title: Str, ground: Campground, plan: Plan, moved: [Size]) -> Text {
  in_order = moved.sorted_by(at => move_order(ground, at))
  rows: List<List<Text>> = in_order.map(at => {
    party = plan.reservations[at]
    [
      party.id,
      date_text(party.arrive),
      date_text(party.depart),
      ground.sites[ground.reservations[at].site].name,
      ground.sites[party.site].name,
      party.guest,
    ]
  })

  section(title, ["Reservation", "Arrive", "Depart", "From", "To", "Guest"], rows)
}

fn changes_together(ground: Campground, plan: Plan) -> Text {
  move_section("Moves, to be made all together", ground, plan, plan.moved)
    + gap_section("Gaps closed", ground, plan.closed)
    + gap_section("Gaps created", ground, plan.created)
}

fn changes_by_step(ground: Campground, plan: Plan) -> Text {
  in_order = plan.steps.sorted_by(step => {
    step.moved.map(at => move_order(ground, at)).min() else panic("a step has a move")
  })

  var text = "", step_of = Map<Gap, Int>()
  for at, step in in_order {
    saving = step.saving().with_noun("gap", "gaps")
    text.add(move_section("Step {at + 1}, for {saving} fewer", ground, plan, step.moved))
    for gap in step.closed.union(step.created) { step_of[gap] = at + 1 }
  }

  text
    + gap_section("Gaps closed", ground, plan.closed, step_of)
    + gap_section("Gaps created", ground, plan.created, step_of)
}

pub fn with_plan(
  ground: Campground,
  plan: Plan,
  shows_steps: Bool = false,
  called_off: [Size] = [],
) -> Text {
  parties = plan.moved.size.with_noun("party", "parties")
  before = plan.remaining.size + plan.closed.size
  after = plan.remaining.size + plan.created.size
  changes = if shows_steps { changes_by_step(ground, plan) } else { changes_together(ground, plan) }
  "Moving {parties} takes the one-night gaps from {before.with_commas()} to {after.with_commas()}.\n"
    + called_off_section(ground, called_off)
    + changes
    + gap_section("Gaps that remain", ground, plan.remaining)
}
