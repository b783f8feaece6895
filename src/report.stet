// Puts the outcome into words for the manager.
import time
import unicode
import ./calendar { Gap }
import ./campground { Campground, Day, Limits }
import ./plan { Plan }

fn date_text(day: Int) -> Text { "{time.Date.from_day_number(Day(day))}" }

// Returns a table under a title, or nothing if it has no rows.
fn section(title: Str, take headings: List<Text>, take rows: List<List<Text>>) -> Text {
  if rows.is_empty() { return "" }
  var text = "\n{title} ({rows.size}):\n"
  rows.insert(0, headings)
  for line in unicode.format_table(rows, []).lines() { text.add("  {line}\n") }
  text
}

fn gap_section(title: Str, ground: Campground, gaps: Set<Gap>) -> Text {
  in_order = gaps.keys().sorted_by(gap => (gap.night, gap.site))
  rows: List<List<Text>> = in_order.map(gap => [date_text(gap.night), ground.sites[gap.site].name])
  section(title, ["Night", "Site"], rows)
}

pub fn without_plan(ground: Campground, gaps: Set<Gap>) -> Text {
  if gaps.is_empty() {
    return "There are no one-night gaps, so the bookings stay as they are.\n"
  }

  wanted = if ground.limits == Limits {} {
    "that leaves fewer one-night gaps"
  } else {
    "within the limits"
  }

  "No plan was found {wanted}, so the bookings stay as they are.\n"
    + gap_section("Gaps that remain", ground, gaps)
}

fn move_section(ground: Campground, plan: Plan) -> Text {
  in_order = plan.moved.sorted_by(at => plan.reservations[at].arrive)
  rows: List<List<Text>> = in_order.map(at => {
    party = plan.reservations[at]
    [
      party.id,
      date_text(party.arrive),
      date_text(party.depart),
      ground.sites[ground.reservations[at].site].name,
      ground.sites[party.site].name,
      party.guest,
    ]
  })

  section(
    "Moves, to be made all together",
    ["Reservation", "Arrive", "Depart", "From", "To", "Guest"],
    rows,
  )
}

pub fn with_plan(ground: Campground, plan: Plan) -> Text {
  parties = plan.moved.size.with_noun("party", "parties")
  before = plan.remaining.size + plan.closed.size
  after = plan.remaining.size + plan.created.size
  "Moving {parties} takes the one-night gaps from {before.with_commas()} to {after.with_commas()}.\n"
    + move_section(ground, plan)
    + gap_section("Gaps closed", ground, plan.closed)
    + gap_section("Gaps created", ground, plan.created)
    + gap_section("Gaps that remain", ground, plan.remaining)
}
