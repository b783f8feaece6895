// Decides whether a proposal may be offered. The search isn't trusted: it only suggests a site for
// each reservation, and every rule is checked here.
import ./calendar { Gap, gap_count, is_gap, is_never_double_booked }
import ./campground { Campground, Day, Reservation, is_extended_by, is_suitable, may_move }
import ./partial { movers_in, only_moving, saving_in }
import ./steps { Step }

pub type Plan {
  pub readonly reservations: List<Reservation>,  // All of them, as they'd be after the moves.
  pub readonly moved: List<Size>,                // These are positions in `reservations`.
  pub readonly closed: Set<Gap>,
  pub readonly created: Set<Gap>,
  pub readonly remaining: Set<Gap>,  // The gaps that are there both before and after.
  pub readonly steps: List<Step>,
}

// The failure for a proposal that breaks a rule, which only a bug in the search could cause.
pub type BrokenRule =
  | unsuitable_site
  | fixed_party_moved
  | double_booking
  | too_many_moves
  | useless_step

// The reservations, with each on the site at the same position in `placement`.
spec fn placed(reservations: [Reservation], placement: [Size]) -> [Reservation] {
  range_list(0, reservations.size).map(at => Reservation {
    ..reservations[at],
    site: placement.get(at) else reservations[at].site,
  })
}

spec fn may_have(ground: Campground, party: Reservation, site: Size) -> Bool {
  site < ground.sites.size
    and is_suitable(ground.sites[site], party)
    and (site == party.site or may_move(ground, party))
}

spec fn saves_nothing(ground: Campground, placement: [Size], parties: [Size]) -> Bool {
  before = ground.reservations
  now = only_moving(before, placed(before, placement), parties)
  not parties.is_empty()
    and steps.is_self_contained(before, placement, parties)
    and gap_count(now, ground.today) >= gap_count(before, ground.today)
}

// Returns the plan that puts each reservation on the site at the same position in `placement`, or
// none if that wouldn't leave fewer gaps.
pub fn offer(ground: Campground, placement: [Size]) -> Plan? {
  require placement.size == ground.reservations.size
  proved require is_never_double_booked(ground.reservations)

  spec before = ground.reservations
  spec after = placed(before, placement)
  spec movers = range_list(0, before.size).filter(at => placement[at] != before[at].site)
  spec is_within_limit = not (ground.limits.max_moves is some(limit) and movers.size > limit)

  claim never panics
  claim terminates

  // A proposal is refused only if it breaks a rule.
  claim (succeeds or fails BrokenRule.useless_step)
    == (is_never_double_booked(after)
      and is_within_limit
      and every at, party in before { may_have(ground, party, placement[at]) })

  // If that's for a step, then some moves that are linked to no others really do save nothing.
  claim if fails BrokenRule.useless_step {
    any parties: List<Size> { saves_nothing(ground, placement, parties) }
  }

  // Otherwise it's offered if, and only if, it leaves fewer gaps.
  claim if succeeds {
    (result is not none) == (gap_count(after, ground.today) < gap_count(before, ground.today))
  }

  // The other claims are about the plan that's offered, and their terms follow this function.
  // The first is about where the parties end up.
  claim if succeeds and result is some(plan) {
    changes_only_sites(before, placement, plan) and suits_everyone(ground, plan)
  }

  // Only parties that are free to move do so.
  claim if succeeds and result is some(plan) {
    keeps_fixed_parties(ground, plan)
      and keeps_to_the_dates(ground, plan)
      and keeps_extended_stays(before, plan)
  }

  // The list of moves has each party whose site changes, once, and keeps to the limit.
  claim if succeeds and result is some(plan) {
    plan.moved == movers and if ground.limits.max_moves is some(limit) { plan.moved.size <= limit }
  }

  // There are fewer gaps overall, and the lists of them are right.
  claim if succeeds and result is some(plan) {
    plan.created.size < plan.closed.size
      and lists_each_gap(ground, plan)
      and gaps_add_up(before, after, ground.today, plan)
  }

  // The steps can be made or skipped, each by itself.
  claim if succeeds and result is some(plan) {
    steps_share_the_moves(before, plan) and allows_any_choice_of_steps(ground, plan)
  }

  movable = ground.movable()
  var reservations = ground.reservations, moved = List<Size>()
  for at, party in ground.reservations {
    invariant moved == range_list(0, at).filter(each => placement[each] != before[each].site)

    site = ground.sites.get(placement[at]) else fail BrokenRule.unsuitable_site
    if not site.suits(party) { fail BrokenRule.unsuitable_site }
    if placement[at] == party.site { continue }
    if not movable[at] { fail BrokenRule.fixed_party_moved }
    reservations[at].site = placement[at]
    moved.push(at)
  }

  if ground.limits.max_moves is some(limit) and moved.size > limit {
    fail BrokenRule.too_many_moves
  }

  prove reservations == after
  if not calendar.clashes(reservations).is_empty() { fail BrokenRule.double_booking }

  old_gaps = calendar.gaps(ground.reservations, ground.today)
  new_gaps = calendar.gaps(reservations, ground.today)
  closed = old_gaps.difference(new_gaps)
  created = new_gaps.difference(old_gaps)
  if created.size >= closed.size { return none }

  split = steps.split(ground.reservations, placement, closed, created)
  spec whole = partial.Whole {
    before,
    placement,
    after: reservations,
    today: ground.today,
    closed,
    created,
  }

  prove partial.is_sound(whole)
  for step in split {
    if step.saving() >= 1 { continue }
    prove saves_nothing(ground, placement, step.moved) by { partial.one_step_alone(whole, step) }
    fail BrokenRule.useless_step
  }

  proof partial.steps_stand_alone(whole, split)
  Plan {
    reservations,
    moved,
    closed,
    created,
    remaining: old_gaps.intersection(new_gaps),
    steps: split,
  }
}

// Every party is still there, and nothing about it changes but its site.
spec fn changes_only_sites(before: [Reservation], placement: [Size], plan: Plan) -> Bool {
  plan.reservations.size == before.size
    and placement.size == before.size
    and every at, party in plan.reservations {
      party == Reservation { ..before[at], site: placement[at] }
    }
}

// Every party is on a site that suits it, and has that site to itself.
spec fn suits_everyone(ground: Campground, plan: Plan) -> Bool {
  is_never_double_booked(plan.reservations) and every party in plan.reservations {
    party.site < ground.sites.size and is_suitable(ground.sites[party.site], party)
  }
}

spec fn stays_put(before: [Reservation], plan: Plan, at: Int) -> Bool {
  plan.reservations.get(at)?.site == before.get(at)?.site
}

// A guarantee is kept, and so is the site of anyone who is due by today.
spec fn keeps_fixed_parties(ground: Campground, plan: Plan) -> Bool {
  every at, party in ground.reservations {
    if party.is_guaranteed or party.arrive <= ground.today {
      stays_put(ground.reservations, plan, at)
    }
  }
}

// Nobody who moves arrives outside the manager's dates.
spec fn keeps_to_the_dates(ground: Campground, plan: Plan) -> Bool {
  every at, party in ground.reservations {
    if not stays_put(ground.reservations, plan, at) {
      (if ground.limits.move_from is some(first) { party.arrive >= first })
        and (if ground.limits.move_until is some(last) { party.arrive <= last })
    }
  }
}

// A guest's bookings in a row on one site stay there.
spec fn keeps_extended_stays(before: [Reservation], plan: Plan) -> Bool {
  every first, one in before {
    every second, other in before {
      if is_extended_by(one, other) {
        stays_put(before, plan, first) and stays_put(before, plan, second)
      }
    }
  }
}

// Each gap, before or after, is listed under the right heading, and nothing else is.
spec fn lists_each_gap(ground: Campground, plan: Plan) -> Bool {
  every gap: Gap {
    was_gap = is_gap(ground.reservations, ground.today, gap)
    will_be_gap = is_gap(plan.reservations, ground.today, gap)
    plan.closed.has(gap) == (was_gap and not will_be_gap)
      and plan.created.has(gap) == (will_be_gap and not was_gap)
      and plan.remaining.has(gap) == (was_gap and will_be_gap)
  }
}

// Those lists add up to the number of gaps before and after.
spec fn gaps_add_up(before: [Reservation], after: [Reservation], today: Day, plan: Plan) -> Bool {
  plan.remaining.size + plan.closed.size == gap_count(before, today)
    and plan.remaining.size + plan.created.size == gap_count(after, today)
}

// Each move is in exactly one step, once, and each step saves a gap.
spec fn steps_share_the_moves(before: [Reservation], plan: Plan) -> Bool {
  (every at, _ in before {
    plan.steps.count(step => step.moved.has(at)) == Int(plan.moved.has(at))
  }) and every step in plan.steps { step.moved.all_distinct(at => at) and step.saving() >= 1 }
}

// Any choice of steps, with the rest skipped, books no site twice and saves just what they say.
spec fn allows_any_choice_of_steps(ground: Campground, plan: Plan) -> Bool {
  every chosen: List<Size> {
    if partial.is_choice(plan.steps, chosen) {
      now = only_moving(ground.reservations, plan.reservations, movers_in(plan.steps, chosen))
      is_never_double_booked(now)
        and gap_count(ground.reservations, ground.today) - gap_count(now, ground.today)
          == saving_in(plan.steps, chosen)
    }
  }
}
