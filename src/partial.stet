// Proves what happens when some of a plan's steps are made, and the rest are skipped.
//
// Whether a night is a gap depends only on that night and the two beside it. Any two moves that
// touch those three nights on one site are linked, so just one step decides it.
import ./calendar { Gap, gap_count, is_booked, is_gap, is_never_double_booked, occupies }
import ./campground { Day, Reservation }
import ./steps { Step, is_affected, is_self_contained, is_step }

// The bookings before and after a whole plan, and the gaps that it closes and creates.
pub spec data Whole {
  before: List<Reservation>,
  placement: List<Size>,
  after: List<Reservation>,
  today: Day,
  closed: Set<Gap>,
  created: Set<Gap>,
}

spec fn are_changes(
  earlier: [Reservation],
  later: [Reservation],
  today: Day,
  closed: Set<Gap>,
  created: Set<Gap>,
) -> Bool {
  every gap: Gap {
    closed.has(gap) == (is_gap(earlier, today, gap) and not is_gap(later, today, gap))
      and created.has(gap) == (is_gap(later, today, gap) and not is_gap(earlier, today, gap))
  }
}

pub spec fn is_sound(whole: Whole) -> Bool {
  Whole { before, placement, after, today, closed, created } = whole
  placement.size == before.size
    and after.size == before.size
    and is_never_double_booked(before)
    and is_never_double_booked(after)
    and are_changes(before, after, today, closed, created)
    and every at, party in before { after[at] == Reservation { ..party, site: placement[at] } }
}

// The reservations once just these parties have moved.
pub spec fn only_moving(
  before: [Reservation],
  after: [Reservation],
  parties: [Size],
) -> [Reservation] {
  range_list(0, before.size).map(at => {
    if at < after.size and parties.any(party => party == at) { after[at] } else { before[at] }
  })
}

pub spec fn is_choice(all: [Step], chosen: [Size]) -> Bool {
  chosen.all_distinct(number => number) and every number in chosen { number < all.size }
}

// The parties that move in the steps at these positions.
pub spec fn movers_in(all: [Step], chosen: [Size]) -> [Size] {
  claim every party: Size {
    result.has(party) == any number in chosen { number < all.size and all[number].moved.has(party) }
  }

  last = chosen.last() else return []
  earlier = movers_in(all, chosen[..chosen.size - 1])
  if last < all.size { earlier + all[last].moved } else { earlier }
}

pub spec fn saving_in(all: [Step], chosen: [Size]) -> Int {
  chosen.sum(number => if number < all.size { all[number].saving() } else { 0 })
}

proof fn books_no_site_twice(whole: Whole, parties: [Size]) {
  require is_sound(whole), is_self_contained(whole.before, whole.placement, parties)
  claim is_never_double_booked(only_moving(whole.before, whole.after, parties))
}

// Around a night that these moves affect, the site is as the whole plan leaves it. Elsewhere it's
// as it was.
spec fn outcome_at(whole: Whole, parties: [Size], gap: Gap) -> [Reservation] {
  if is_affected(whole.before, whole.placement, parties, gap) { whole.after } else { whole.before }
}

proof fn night_is_decided(whole: Whole, parties: [Size], gap: Gap, night: Int) {
  require is_sound(whole), is_self_contained(whole.before, whole.placement, parties)
  require gap.night - 1 <= night <= gap.night + 1

  spec now = only_moving(whole.before, whole.after, parties)
  spec outcome = outcome_at(whole, parties, gap)
  claim is_booked(now, gap.site, night) == is_booked(outcome, gap.site, night)

  prove every at in 0..now.size {
    occupies(now[at], gap.site, night) == occupies(outcome[at], gap.site, night)
  }
}

proof fn gaps_are_decided(whole: Whole, parties: [Size]) {
  require is_sound(whole), is_self_contained(whole.before, whole.placement, parties)
  claim every gap: Gap {
    is_gap(only_moving(whole.before, whole.after, parties), whole.today, gap)
      == is_gap(outcome_at(whole, parties, gap), whole.today, gap)
  } by {
    // These are the three nights that make a gap.
    night_is_decided(whole, parties, gap, gap.night - 1)
    night_is_decided(whole, parties, gap, gap.night)
    night_is_decided(whole, parties, gap, gap.night + 1)  // The prover can find this one by itself.
  }
}

spec fn gap_list(reservations: [Reservation], today: Day) -> [Gap] {
  reservations
    .map(party => Gap { site: party.site, night: party.arrive - 1 })
    .filter(gap => is_gap(reservations, today, gap))
}

proof fn lists_each_gap_once(reservations: [Reservation], today: Day) {
  require is_never_double_booked(reservations)

  spec listed = gap_list(reservations, today)
  claim listed.size == gap_count(reservations, today) and listed.all_distinct(gap => gap)
  claim every gap: Gap { listed.has(gap) == is_gap(reservations, today, gap) }

  calendar.stays_are_apart(reservations)
}

proof fn joined_distinct(listed: [Gap], more: Set<Gap>) {
  require listed.all_distinct(gap => gap), every gap in listed { not more.has(gap) }
  claim (listed + more.keys()).all_distinct(gap => gap)
}

proof fn count_follows_gaps(earlier: [Reservation], later: [Reservation], today: Day, step: Step) {
  require is_never_double_booked(earlier), is_never_double_booked(later)
  require are_changes(earlier, later, today, step.closed, step.created)
  claim gap_count(earlier, today) - gap_count(later, today) == step.saving()

  lists_each_gap_once(earlier, today)
  lists_each_gap_once(later, today)

  // These are two ways to list every night that's a gap at either time.
  spec one = gap_list(earlier, today) + step.created.keys()
  spec other = gap_list(later, today) + step.closed.keys()
  joined_distinct(gap_list(earlier, today), step.created)
  joined_distinct(gap_list(later, today), step.closed)
  prove every gap: Gap { one.has(gap) == other.has(gap) }
  pigeonhole(one, gap => gap, other)
  pigeonhole(other, gap => gap, one)
}

// A step saves the same, whichever other moves have been made.
proof fn one_more_step(whole: Whole, made: [Size], step: Step) {
  require is_sound(whole), is_self_contained(whole.before, whole.placement, made)
  require is_step(whole.before, whole.placement, whole.closed, whole.created, step)
  require every party in step.moved { not made.has(party) }

  spec earlier = only_moving(whole.before, whole.after, made)
  spec later = only_moving(whole.before, whole.after, made + step.moved)
  claim is_self_contained(whole.before, whole.placement, made + step.moved)
  claim gap_count(earlier, whole.today) - gap_count(later, whole.today) == step.saving()

  prove every gap: Gap {
    by_earlier = is_affected(whole.before, whole.placement, made, gap)
    by_step = is_affected(whole.before, whole.placement, step.moved, gap)
    not (by_earlier and by_step)
      and is_affected(whole.before, whole.placement, made + step.moved, gap)
        == (by_earlier or by_step)
  }

  // So the gaps before and after this step differ by just its own.
  gaps_are_decided(whole, made)
  gaps_are_decided(whole, made + step.moved)
  books_no_site_twice(whole, made)
  books_no_site_twice(whole, made + step.moved)  // Counting gaps needs this of both.
  count_follows_gaps(earlier, later, whole.today, step)
}

pub proof fn one_step_alone(whole: Whole, step: Step) {
  require is_sound(whole), is_step(whole.before, whole.placement, whole.closed, whole.created, step)

  spec now = only_moving(whole.before, whole.after, step.moved)
  claim gap_count(whole.before, whole.today) - gap_count(now, whole.today) == step.saving()

  one_more_step(whole, [], step)
}

spec fn are_steps(whole: Whole, all: [Step]) -> Bool {
  (every step in all {
    is_step(whole.before, whole.placement, whole.closed, whole.created, step)
  })
    and every party: Size {
      party >= whole.before.size or all.count(step => step.moved.has(party)) <= 1
    }
}

proof fn one_choice(whole: Whole, all: [Step], chosen: [Size]) {
  require is_sound(whole), are_steps(whole, all), is_choice(all, chosen)

  spec now = only_moving(whole.before, whole.after, movers_in(all, chosen))
  claim is_self_contained(whole.before, whole.placement, movers_in(all, chosen))
  claim is_never_double_booked(now)
  claim gap_count(whole.before, whole.today) - gap_count(now, whole.today) == saving_in(all, chosen)

  if chosen.last() is some(last) {
    spec earlier = chosen[..chosen.size - 1]
    one_choice(whole, all, earlier)
    one_more_step(whole, movers_in(all, earlier), all[last])
  }

  books_no_site_twice(whole, movers_in(all, chosen))
}

pub proof fn steps_stand_alone(whole: Whole, all: [Step]) {
  require is_sound(whole), are_steps(whole, all)
  claim every chosen: List<Size> {
    if is_choice(all, chosen) {
      now = only_moving(whole.before, whole.after, movers_in(all, chosen))
      is_never_double_booked(now)
        and gap_count(whole.before, whole.today) - gap_count(now, whole.today)
          == saving_in(all, chosen)
    }
  } by {
    one_choice(whole, all, chosen)
  }
}
