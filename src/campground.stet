// The sites and the reservations, and the rules about which party may go where.
import time
import unicode
import ./letters { is_accent }

// A date, as a number of days. A night has the number of the day on which it begins.
pub type Day = time.DayNumber

// Sites and vehicles are measured in the same unit, whichever that is.
pub type Hundredths = Decimal(2)
pub type Length = Hundredths where it >= 0, "can't be negative"

pub data Site { name: Text, max_length: Length, hookups: List<Text> }

// The party sleeps on the site from the night of `arrive` until the morning of `depart`.
pub data Reservation {
  id: Text,
  guest: Text,
  site: Size,  // This is a position in the list of sites.
  arrive: Day,
  depart: Day,
  vehicle_length: Length,
  hookups: List<Text>,
  is_guaranteed: Bool,
} where arrive < depart

// What the manager allows a plan to do. The dates are the first and last arrivals that may move.
pub data Limits { move_from: Day? = none, move_until: Day? = none, max_moves: Size? = none }

pub data Campground {
  sites: List<Site>,
  reservations: List<Reservation>,
  today: Day,
  limits: Limits = Limits {},
}

spec fn is_within_dates(limits: Limits, arrive: Day) -> Bool {
  not (limits.move_from is some(first) and arrive < first)
    and not (limits.move_until is some(last) and arrive > last)
}

pub fn Limits.covers(self, arrive: Day) -> Bool {
  (@move_from else arrive) <= arrive <= (@move_until else arrive)
}

pub fn Site.is_long_enough(self, party: Reservation) -> Bool { party.vehicle_length <= @max_length }

pub fn Site.missing_hookups(self, party: Reservation) -> List<Text> {
  party.hookups.filter(hookup => not @hookups.has(hookup))
}

pub spec fn is_suitable(site: Site, party: Reservation) -> Bool {
  party.vehicle_length <= site.max_length
    and every hookup in party.hookups { site.hookups.has(hookup) }
}

pub fn Site.suits(self, party: Reservation) -> Bool {
  claim result == is_suitable(self, party)

  @is_long_enough(party) and @missing_hookups(party).is_empty()
}

const dot_above: Char = '\u{307}'

// Two names with the same key are one guest. The capital of i is I in most languages, but in
// Turkish it's İ, and I is the capital of ı. So all four count as one letter.
fn guest_key(name: Str) -> Text {
  var key = "", is_on_i = false
  for c in unicode.nfd(unicode.name_key(name)).replace("ı", "i").chars {
    if not is_accent(c) { is_on_i = c == 'i' }
    if not (is_on_i and c == dot_above) { key.push_char(c) }
  }

  key
}

// The guest of `first` stays on, on the same site, under `second`.
pub spec fn is_extended_by(first: Reservation, second: Reservation) -> Bool {
  first.site == second.site
    and first.depart == second.arrive
    and guest_key(first.guest) == guest_key(second.guest)
    and guest_key(first.guest) != ""
}

// A party that's due today may have checked in already, so it counts as having arrived.
pub spec fn may_move(ground: Campground, party: Reservation) -> Bool {
  not party.is_guaranteed
    and party.arrive > ground.today
    and is_within_dates(ground.limits, party.arrive)
    and every other in ground.reservations {
      not is_extended_by(party, other) and not is_extended_by(other, party)
    }
}

// Returns whether each reservation may move.
pub fn Campground.movable(self) -> List<Bool> {
  claim result.size == @reservations.size
    and every at, party in @reservations { result[at] == may_move(self, party) }

  arrivals = Set.of(@reservations.map(party => (party.site, party.arrive, guest_key(party.guest))))
  departures =
    Set.of(@reservations.map(party => (party.site, party.depart, guest_key(party.guest))))
  @reservations.map(party => {
    guest = guest_key(party.guest)
    is_part_of_longer_stay = guest != ""
      and (arrivals.has((party.site, party.depart, guest))
        or departures.has((party.site, party.arrive, guest)))
    not party.is_guaranteed
      and party.arrive > @today
      and @limits.covers(party.arrive)
      and not is_part_of_longer_stay
  })
}

// Returns the sites that suit a party that may move. Nobody can take or leave any other.
pub fn Campground.sites_in_play(self) -> List<Size> {
  claim every at, site in @sites {
    result.has(at)
      == any party in @reservations { may_move(self, party) and is_suitable(site, party) }
  }

  movable = @movable()
  var found = List<Size>()
  for at, site in @sites {
    if any party in 0..@reservations.size { movable[party] and site.suits(@reservations[party]) } {
      found.push(at)
    }
  }

  found
}
