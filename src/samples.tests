// Short ways for tests to make sites and reservations.
import random
import ./campground { Campground, Day, Limits, Reservation, Site }
import ./model

pub fn plain_site(name: Str) -> Site { Site { name, max_length: 30, hookups: [] } }

// Returns a campground whose sites are alike, and are named by their positions.
pub fn plain_ground(
  site_count: Size,
  today: Day,
  take reservations: List<Reservation>,
) -> Campground {
  Campground {
    sites: List.filled_by(site_count, site => plain_site("{site}")),
    reservations,
    today,
  }
}

// Returns a reservation that any site suits, and that isn't guaranteed.
pub fn stay(site: Size, arrive: Day, depart: Day) -> Reservation {
  Reservation {
    id: "{site}/{arrive}",
    guest: "",
    site,
    arrive,
    depart,
    vehicle_length: 0,
    hookups: [],
    is_guaranteed: false,
  }
}

pub fn guaranteed(site: Size, arrive: Day, depart: Day) -> Reservation {
  Reservation { ..stay(site, arrive, depart), is_guaranteed: true }
}

// A generated campground is small and busy, so that its bookings are often next to each other.
pub type SmallSite = Int where 0 <= it <= 3
pub type SmallDay = Int where 0 <= it <= 14
pub type Nights = Int where 1 <= it <= 4
pub data Booking { site: SmallSite, arrive: SmallDay, nights: Nights }

pub fn Booking.reservation(self) -> Reservation { stay(@site, @arrive, @arrive + @nights) }

// Returns the requests that a campground would accept, in this order.
pub fn first_come(requests: [Reservation]) -> List<Reservation> {
  var accepted = List<Reservation>()
  for request in requests {
    if not model.is_double_booked(accepted + [request]) { accepted.push(request) }
  }

  accepted
}

// Returns a busy campground on day 1, with mixed sites and parties, and its bookings in no order.
pub fn random_ground(seed: u64, site_count: Size, day_count: Size) -> Campground {
  var rng = random.new(seed), sites = List<Site>(), reservations = List<Reservation>()
  for number in 0..site_count {
    var site = plain_site("{number}")
    if rng.chance(0.3) { site.max_length = 20 }
    if rng.chance(0.7) { site.hookups.push("power") }

    var day = rng.below(3)
    while day < day_count {
      var party = stay(number, day, day + rng.between(1, 4))
      party.is_guaranteed = rng.chance(0.15)
      if rng.chance(0.3) { party.vehicle_length = site.max_length }
      if rng.chance(0.3) { party.hookups = site.hookups }
      day = party.depart + rng.below(4)
      reservations.push(party)
    }

    sites.push(site)
  }

  rng.shuffle(edit reservations)
  Campground { sites, reservations, today: 1 }
}

const guests: List<Text> = [
  "", " ", "Ann Lee", "Ann Lee", " ANN LEE", "Bo Diaz", "İPEK YILMAZ", "ipek Yılmaz",
]

// Gives the parties so few names that some guests have bookings in a row.
pub fn with_guests(take ground: Campground, seed: u64) -> Campground {
  var rng = random.new(seed)
  for edit party in ground.reservations { party.guest = guests[rng.below(guests.size)] }
  ground
}

const stay_lengths = [1, 2, 3, 4, 17, 30, 60]

// Returns a campground on day 1 with a few stays on each site, many of which last for weeks.
pub fn ground_with_long_stays(seed: u64, site_count: Size) -> Campground {
  var rng = random.new(seed), reservations = List<Reservation>()
  for site in 0..site_count {
    var day = rng.below(4) + if rng.chance(0.3) { 28 } else { 0 }
    for _ in 0..rng.between(1, 3) {
      var party = stay(site, day, day + stay_lengths[rng.below(stay_lengths.size)])
      party.is_guaranteed = rng.chance(0.2)
      party.hookups = ["loop {site / 3}"]
      day = party.depart + rng.below(3)
      reservations.push(party)
    }
  }

  // Each party fits only three sites, or else a single move would nearly always do.
  sites = List.filled_by(site_count, site => Site {
    ..plain_site("{site}"),
    hookups: ["loop {site / 3}"],
  })

  Campground { sites, reservations, today: 1 }
}

// Gives the campground any combination of limits that could matter in its first week or so.
pub fn with_limits(take ground: Campground, seed: u64) -> Campground {
  var rng = random.new(seed), limits = Limits {}
  if rng.chance(0.4) { limits.move_from = rng.between(0, 4) }
  if rng.chance(0.4) { limits.move_until = rng.between(4, 7) }
  if rng.chance(0.7) { limits.max_moves = rng.below(3) }
  Campground { ..ground, limits }
}
