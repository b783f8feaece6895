// Decides what a run comes to: it searches for a plan, has it checked, and takes out the refusals.
import unicode
import ./calendar { Gap }
import ./campground { Campground }
import ./plan { Plan }
import ./refusals
import ./search

// `called_off` has the parties that didn't refuse, but that others' refusals keep from moving.
pub data Outcome { verdict: Verdict, called_off: List<Size> }

pub type Verdict = planned(Plan) | unchanged(Reason, gaps: Set<Gap>)

// Why the bookings stay as they are.
pub type Reason = no_plan_found | no_moves_left

// `refused` has the ids of the parties that refused, with no spaces around them.
pub fn decide(ground: Campground, refused: Set<Text>) -> Outcome {
  proved require calendar.is_never_double_booked(ground.reservations)

  // A plan is one that passed the check for these bookings.
  claim if result.verdict is :planned(shown) {
    any plan.offer(checked, _) returned offered {
      checked == ground and offered is some(found) and identical(found, shown)
    }
  }

  // The bookings are left alone only if the check offered no plan, and then every gap is listed.
  claim if result.verdict is :unchanged(_, gaps) {
    plan.offer returned none and every gap: Gap {
      gaps.has(gap) == calendar.is_gap(ground.reservations, ground.today, gap)
    }
  }

  // A party that refused never moves.
  claim every at, party in ground.reservations {
    if refused.has(unicode.trim(party.id)) { not movers(result.verdict).has(at) }
  }

  // The reason that's given is the true one.
  claim if result.verdict is :unchanged(reason, _) {
    match reason {
      :no_plan_found => plan.offer.calls.size == 1 and result.called_off.is_empty()
      :no_moves_left => not refused.is_empty()
    }
  }

  // Refusals only take moves out of the plan that the search found, which knows nothing of them.
  claim if result.verdict is not :unchanged(:no_plan_found, _) {
    any search.best_placement(searched, _) returned proposed {
      searched == ground
        and passed_the_check(proposed)
        and shows_only(proposed, ground, refused, result.verdict)
        and accounts_for(proposed, ground, refused, result)
    }
  }

  whole = checked_plan(ground, search.best_placement(ground))
    else return Outcome { verdict: unchanged(ground, :no_plan_found), called_off: [] }
  if refused.is_empty() { return Outcome { verdict: :planned(whole), called_off: [] } }

  left = checked_plan(ground, refusals.placement_after(ground, whole, refused)) else {
    called_off = refusals.called_off(whole, refused, [])
    return Outcome { verdict: unchanged(ground, :no_moves_left), called_off }
  }

  called_off = refusals.called_off(whole, refused, left.moved)
  Outcome { verdict: :planned(left), called_off }
}

fn checked_plan(ground: Campground, placement: [Size]) -> Plan? {
  proved require calendar.is_never_double_booked(ground.reservations)

  // This follows from the claims of `plan.offer`, in the form that the proof of `decide` needs.
  claim if result is some(found) {
    found.moved.all_distinct(at => at) and every at, party in ground.reservations {
      found.reservations[at].site == placement[at]
        and found.moved.has(at) == (placement[at] != party.site)
    }
  }

  plan.offer(ground, placement) catch _ { panic("the proposed plan breaks a rule") }
}

fn unchanged(ground: Campground, reason: Reason) -> Verdict {
  proved require calendar.is_never_double_booked(ground.reservations)

  :unchanged(reason, calendar.gaps(ground.reservations, ground.today))
}

spec fn movers(verdict: Verdict) -> [Size] {
  if verdict is :planned(shown) { shown.moved } else { [] }
}

spec fn passed_the_check(proposed: [Size]) -> Bool {
  any plan.offer(_, checked) returned offered { checked == proposed and offered is not none }
}

// Each move that's shown is one that was proposed. With no refusals, they're all shown.
spec fn shows_only(
  proposed: [Size],
  ground: Campground,
  refused: Set<Text>,
  verdict: Verdict,
) -> Bool {
  :planned(shown) = verdict else return true
  shown.reservations.size == ground.reservations.size and every at, party in shown.reservations {
    if shown.moved.has(at) or refused.is_empty() { proposed.get(at) == party.site }
  }
}

// Each move that was proposed is shown, refused or called off, and only one of those. No other
// party is shown or called off.
spec fn accounts_for(
  proposed: [Size],
  ground: Campground,
  refused: Set<Text>,
  outcome: Outcome,
) -> Bool {
  outcome.called_off.all_distinct(at => at) and every at, party in ground.reservations {
    listings = Int(movers(outcome.verdict).has(at)) + Int(outcome.called_off.has(at))
    if proposed.get(at) == party.site {
      listings == 0
    } else {
      listings + Int(refused.has(unicode.trim(party.id))) == 1
    }
  }
}
