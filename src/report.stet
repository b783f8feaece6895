// Puts the outcome into words for the manager.
import time
import unicode
import ./calendar { Gap }
import ./campground { Campground, Day, Limits }
import ./outcome { Outcome, Verdict }
import ./plan { Plan }

pub fn describe(ground: Campground, outcome: Outcome, shows_steps: Bool) -> Text {
  opening =
    "{summary(ground.limits, outcome.verdict)}\n" + called_off_section(ground, outcome.called_off)
  match outcome.verdict {
    :planned(plan) => {
      changes = if shows_steps {
        changes_by_step(ground, plan)
      } else {
        changes_together(ground, plan)
      }

      opening + changes + gap_section("Gaps that remain", ground, plan.remaining)
    }
    :unchanged(_, gaps) => opening + gap_section("Gaps that remain", ground, gaps)
  }
}

fn summary(limits: Limits, verdict: Verdict) -> Text {
  match verdict {
    :planned(plan) => {
      parties = plan.moved.size.with_noun("party", "parties")
      before = (plan.remaining.size + plan.closed.size).with_commas()
      after = (plan.remaining.size + plan.created.size).with_commas()
      "Moving {parties} takes the one-night gaps from {before} to {after}."
    }
    :unchanged(reason, gaps) => {
      why = match reason {
        :no_moves_left => "No moves are left after the refusals"
        :no_plan_found if gaps.is_empty() => "There are no one-night gaps"
        :no_plan_found if limits != Limits {} => "No plan was found within the limits"
        :no_plan_found => "No plan was found that leaves fewer one-night gaps"
      }

      "{why}, so the bookings stay as they are."
    }
  }
}

fn date_text(day: Int) -> Text { "{time.Date.from_day_number(Day(day))}" }

// Returns a table under a title, or nothing if it has no rows.
fn section(title: Str, take headings: List<Text>, take rows: List<List<Text>>) -> Text {
  if rows.is_empty() { return "" }
  var text = "\n{title} ({rows.size}):\n"
  rows.insert(0, headings)
  for line in unicode.format_table(rows, []).lines() { text.add("  {line}\n") }
  text
}

// It has a column for each gap's step, if it's given their numbers.
fn gap_section(
  title: Str,
  ground: Campground,
  gaps: Set<Gap>,
  step_of: Map<Gap, Int>? = none,
) -> Text {
  var headings: List<Text> = ["Night", "Site"]
  if step_of is not none { headings.push("Step") }

  rows = gaps.keys().sorted_by(gap => (gap.night, gap.site)).map(gap => {
    var row: List<Text> = [date_text(gap.night), ground.sites[gap.site].name]
    if step_of is some(numbers) {
      number = numbers.get(gap) else panic("a step closes or creates each of these gaps")
      row.push("{number}")
    }

    row
  })

  section(title, headings, rows)
}

fn move_order(ground: Campground, at: Size) -> (Day, Size) { (ground.reservations[at].arrive, at) }

// Returns a table of parties, with a column for each of the sites that `sites_of` gives a party.
fn party_section(
  title: Str,
  ground: Campground,
  parties: [Size],
  site_headings: [Text],
  sites_of: fn(Size) -> List<Size>,
) -> Text {
  rows = parties.sorted_by(at => move_order(ground, at)).map(at => {
    party = ground.reservations[at]
    stay: List<Text> = [party.id, date_text(party.arrive), date_text(party.depart)]
    stay + sites_of(at).map(site => ground.sites[site].name) + [party.guest]
  })

  stay_headings: List<Text> = ["Reservation", "Arrive", "Depart"]
  section(title, stay_headings + site_headings + ["Guest"], rows)
}

fn called_off_section(ground: Campground, called_off: [Size]) -> Text {
  title = "Moves called off by others' refusals"
  party_section(title, ground, called_off, ["Stays on"], at => [ground.reservations[at].site])
}

fn move_section(title: Str, ground: Campground, plan: Plan, moved: [Size]) -> Text {
  party_section(title, ground, moved, ["From", "To"], at => {
    [ground.reservations[at].site, plan.reservations[at].site]
  })
}

fn changes_together(ground: Campground, plan: Plan) -> Text {
  move_section("Moves, to be made all together", ground, plan, plan.moved)
    + gap_section("Gaps closed", ground, plan.closed)
    + gap_section("Gaps created", ground, plan.created)
}

fn changes_by_step(ground: Campground, plan: Plan) -> Text {
  in_order = plan.steps.sorted_by(step => {
    step.moved.map(at => move_order(ground, at)).min() else panic("a step has a move")
  })

  var text = "", step_of = Map<Gap, Int>()
  for at, step in in_order {
    saving = step.saving().with_noun("gap", "gaps")
    text.add(move_section("Step {at + 1}, for {saving} fewer", ground, plan, step.moved))
    for gap in step.closed.union(step.created) { step_of[gap] = at + 1 }
  }

  text
    + gap_section("Gaps closed", ground, plan.closed, step_of)
    + gap_section("Gaps created", ground, plan.created, step_of)
}
