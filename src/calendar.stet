// What a list of reservations means night by night: double bookings and one-night gaps.
import ./campground { Day, Reservation }

pub data Gap { site: Size, night: Int }

// Two reservations that have a night on a site in common, by their positions in the list.
pub data Clash { first: Size, second: Size }

pub spec fn occupies(party: Reservation, site: Int, night: Int) -> Bool {
  party.site == site and party.arrive <= night < party.depart
}

pub spec fn is_booked(reservations: [Reservation], site: Int, night: Int) -> Bool {
  any party in reservations { occupies(party, site, night) }
}

// A gap is an empty night, tonight or later, that can't be sold with either night beside it. The
// next night is booked, and the one before is either booked or already past.
pub spec fn is_gap(reservations: [Reservation], today: Day, gap: Gap) -> Bool {
  gap.night >= today
    and (gap.night == today or is_booked(reservations, gap.site, gap.night - 1))
    and not is_booked(reservations, gap.site, gap.night)
    and is_booked(reservations, gap.site, gap.night + 1)
}

// Every gap ends on a day when a party arrives, so each is counted with that party.
pub spec fn gap_count(reservations: [Reservation], today: Day) -> Int {
  reservations.count(party => is_gap(reservations, today, Gap {
    site: party.site,
    night: party.arrive - 1,
  }))
}

// A new guest could book the site for two nights, of which this is the first.
spec fn can_sell_from(reservations: [Reservation], today: Day, site: Int, night: Int) -> Bool {
  night >= today
    and not is_booked(reservations, site, night)
    and not is_booked(reservations, site, night + 1)
}

pub spec fn is_never_double_booked(reservations: [Reservation]) -> Bool {
  every second in 0..reservations.size {
    every first in 0..second {
      every night: Int {
        not (occupies(reservations[first], reservations[first].site, night)
          and occupies(reservations[second], reservations[first].site, night))
      }
    }
  }
}

pub spec fn share_a_night(one: Reservation, other: Reservation) -> Bool {
  any night: Int {
    occupies(one, one.site, night) and occupies(other, one.site, night)
  }
}

fn dates_overlap(one: Reservation, other: Reservation) -> Bool {
  claim share_a_night(one, other) == (result and one.site == other.site)

  spec night = max(one.arrive, other.arrive)
  prove if one.site == other.site and one.arrive < other.depart and other.arrive < one.depart {
    occupies(one, one.site, night) and occupies(other, one.site, night)
  }

  one.arrive < other.depart and other.arrive < one.depart
}

// Returns a clash for each reservation that shares a night with one that's listed before it.
pub fn clashes(reservations: [Reservation]) -> List<Clash> {
  claim result.is_empty() == is_never_double_booked(reservations)

  // Every clash is a real one.
  claim every clash in result {
    clash.first < clash.second < reservations.size
      and share_a_night(reservations[clash.first], reservations[clash.second])
  }

  // Each reservation that clashes with an earlier one is reported, and only once.
  claim every second, party in reservations {
    if any first in 0..second { share_a_night(reservations[first], party) } {
      any clash in result { clash.second == second }
    }
  }

  claim result.all_distinct(clash => clash.second)

  var found = List<Clash>(), seen_by_site = Map<Size, List<Size>>()
  for second, party in reservations {
    invariant every at in 0..second {
      seen_by_site.get(reservations[at].site) is some(seen) and seen.has(at)
    }

    invariant every site, seen in seen_by_site {
      every at in seen { at < second and reservations[at].site == site }
    }

    invariant every clash in found {
      clash.first < clash.second < second
        and share_a_night(reservations[clash.first], reservations[clash.second])
    }

    invariant every later in 0..second {
      if any first in 0..later { share_a_night(reservations[first], reservations[later]) } {
        any clash in found { clash.second == later }
      }
    }

    invariant if found.is_empty() { is_never_double_booked(reservations[..second]) }

    edit neighbors = seen_by_site.get_or_insert(party.site, [])
    if neighbors.first_where(at => dates_overlap(reservations[at], party)) is some(first) {
      found.push(Clash { first, second })
    }

    neighbors.push(second)
  }

  found
}

pub fn gaps(reservations: [Reservation], today: Day) -> Set<Gap> {
  proved require is_never_double_booked(reservations)
  claim every gap: Gap { result.has(gap) == is_gap(reservations, today, gap) }
  claim result.size == gap_count(reservations, today)

  // Those are just the empty nights, from tonight on, that no stay of two nights could use.
  claim every gap: Gap {
    result.has(gap)
      == (gap.night >= today
        and not is_booked(reservations, gap.site, gap.night)
        and not can_sell_from(reservations, today, gap.site, gap.night - 1)
        and not can_sell_from(reservations, today, gap.site, gap.night))
  }

  departures = Set.of(reservations.map(party => (party.site, Int(party.depart))))
  prove every site: Size {
    every day: Int {
      departures.has((site, day)) == has_departure(reservations, site, day)
    }
  }

  var found = Set<Gap>()
  for at, party in reservations {
    invariant every gap: Gap {
      found.has(gap)
        == (is_gap(reservations, today, gap) and any earlier in 0..at {
          reservations[earlier].site == gap.site and reservations[earlier].arrive - 1 == gap.night
        })
    }

    invariant found.size == reservations[..at].count(each => is_gap(reservations, today, Gap {
      site: each.site,
      night: each.arrive - 1,
    }))

    proof gap_before(reservations, today, party)
    night = party.arrive - 1
    if night >= today
        and not departures.has((party.site, Int(party.arrive)))
        and (night == today or departures.has((party.site, night))) {
      found.add(Gap { site: party.site, night })
    }
  }

  found
}

spec fn has_departure(reservations: [Reservation], site: Int, day: Int) -> Bool {
  any party in reservations { party.site == site and party.depart == day }
}

// With no double bookings, whoever has the site on the night before a party comes leaves that day.
proof fn gap_before(reservations: [Reservation], today: Day, party: Reservation) {
  require is_never_double_booked(reservations), reservations.has(party)
  claim is_gap(reservations, today, Gap { site: party.site, night: party.arrive - 1 })
    == (party.arrive > today
      and not has_departure(reservations, party.site, party.arrive)
      and (party.arrive - 1 == today or has_departure(reservations, party.site, party.arrive - 1)))

  stays_are_apart(reservations)
}

// With no double bookings, of any two parties on a site, one has left by the day that the other
// comes.
pub proof fn stays_are_apart(reservations: [Reservation]) {
  require is_never_double_booked(reservations)
  claim every second, other in reservations {
    every one in reservations[..second] { one.site != other.site or not dates_overlap(one, other) }
  }
}
