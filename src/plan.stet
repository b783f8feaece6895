// Decides whether a proposal may be offered. The search isn't trusted: it only suggests a site for
// each reservation, and every rule is checked here.
import ./calendar { Gap, is_gap, is_never_double_booked }
import ./campground { Campground, Reservation, is_suitable }

pub type Plan {
  pub readonly reservations: List<Reservation>,  // All of them, as they'd be after the moves.
  pub readonly moved: List<Size>,                // These are positions in `reservations`.
  pub readonly closed: Set<Gap>,
  pub readonly created: Set<Gap>,
  pub readonly remaining: Set<Gap>,  // The gaps that are there both before and after.
}

// The failure for a proposal that would harm a guest, which only a bug in the search could cause.
pub type BrokenRule = unsuitable_site | fixed_party_moved | double_booking

// Returns the plan that puts each reservation on the site at the same position in `placement`, or
// none if that wouldn't leave fewer gaps.
pub fn offer(ground: Campground, placement: [Size]) -> Plan? {
  require placement.size == ground.reservations.size
  proved require is_never_double_booked(ground.reservations)

  spec before = ground.reservations

  // Every party is still there, and nothing about it changes but its site.
  claim if succeeds and result is some(plan) {
    plan.reservations.size == before.size and every at, party in plan.reservations {
      party == Reservation { ..before[at], site: placement[at] }
    }
  }

  // Every party is on a site that suits it, and has that site to itself.
  claim if succeeds and result is some(plan) {
    is_never_double_booked(plan.reservations) and every party in plan.reservations {
      party.site < ground.sites.size and is_suitable(ground.sites[party.site], party)
    }
  }

  // A guarantee is kept, and so is the site of anyone who is due by today.
  claim if succeeds and result is some(plan) {
    every at, party in before {
      if party.is_guaranteed or party.arrive <= ground.today {
        plan.reservations[at].site == party.site
      }
    }
  }

  // The list of moves has every party whose site changes, and no other.
  claim if succeeds and result is some(plan) {
    every at, party in before {
      plan.moved.has(at) == (plan.reservations[at].site != party.site)
    }
  }

  // Nobody is in that list twice, so its size is the number of parties that move.
  claim if succeeds and result is some(plan) {
    plan.moved == range_list(0, before.size).filter(at => placement[at] != before[at].site)
  }

  // Each gap, before or after, is listed under the right heading, and nothing else is.
  claim if succeeds and result is some(plan) {
    every gap: Gap {
      was_gap = is_gap(before, ground.today, gap)
      will_be_gap = is_gap(plan.reservations, ground.today, gap)
      plan.closed.has(gap) == (was_gap and not will_be_gap)
        and plan.created.has(gap) == (will_be_gap and not was_gap)
        and plan.remaining.has(gap) == (was_gap and will_be_gap)
    }
  }

  // So there are fewer gaps overall.
  claim if succeeds and result is some(plan) { plan.created.size < plan.closed.size }

  var reservations = ground.reservations, moved = List<Size>()
  for at, party in ground.reservations {
    invariant moved == range_list(0, at).filter(each => placement[each] != before[each].site)

    site = ground.sites.get(placement[at]) else fail BrokenRule.unsuitable_site
    if not site.suits(party) { fail BrokenRule.unsuitable_site }
    if placement[at] == party.site { continue }
    if not party.may_move(ground.today) { fail BrokenRule.fixed_party_moved }
    reservations[at].site = placement[at]
    moved.push(at)
  }

  if not calendar.clashes(reservations).is_empty() { fail BrokenRule.double_booking }

  old_gaps = calendar.gaps(ground.reservations, ground.today)
  new_gaps = calendar.gaps(reservations, ground.today)
  closed = old_gaps.difference(new_gaps)
  created = new_gaps.difference(old_gaps)
  if created.size >= closed.size { return none }
  Plan { reservations, moved, closed, created, remaining: old_gaps.intersection(new_gaps) }
}
