// Short ways for tests to make sites and reservations.
import ./campground { Day, Reservation, Site }

pub fn plain_site(name: Str) -> Site { Site { name, max_length: 30, hookups: [] } }

// Returns a reservation that any site suits, and that isn't guaranteed.
pub fn stay(site: Size, arrive: Day, depart: Day) -> Reservation {
  Reservation {
    id: "{site}/{arrive}",
    guest: "",
    site,
    arrive,
    depart,
    vehicle_length: 0,
    hookups: [],
    is_guaranteed: false,
  }
}

pub fn guaranteed(site: Size, arrive: Day, depart: Day) -> Reservation {
  Reservation { ..stay(site, arrive, depart), is_guaranteed: true }
}
