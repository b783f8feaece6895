// Some of a campground's sites, with their bookings, renumbered as a campground of their own.
import ./campground { Campground, Reservation }

pub type Excerpt {
  pub readonly ground: Campground,
  whole: read Campground,
  // The positions in `whole` of the excerpt's sites and reservations.
  sites: List<Size>,
  parties: List<Size>,
}

pub fn Excerpt.new(whole: read Campground, take sites: List<Size>) -> Excerpt {
  var positions = Map<Size, Size>()
  for position, site in sites { positions[site] = position }

  var parties = List<Size>(), reservations = List<Reservation>()
  for party, booking in whole.reservations {
    site = positions.get(booking.site) else continue
    parties.push(party)
    reservations.push(Reservation { ..booking, site })
  }

  ground = Campground { ..whole, sites: sites.map(site => whole.sites[site]), reservations }
  Excerpt { ground, whole, sites, parties }
}

// Turns a placement for the excerpt into one for the whole campground. Everyone else stays put.
pub fn Excerpt.whole_placement(self, placement: [Size]) -> List<Size> {
  var whole_placement = @whole.reservations.map(booking => booking.site)
  for party, site in placement { whole_placement[@parties[party]] = @sites[site] }
  whole_placement
}
