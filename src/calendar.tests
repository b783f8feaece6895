import ./model
import ./samples { Booking, SmallDay, stay }

test "a gap is exactly one empty night between two bookings of one site" {
  expect gaps([stay(0, 1, 3), stay(0, 4, 6)], -1).keys() == [Gap { site: 0, night: 3 }]
  expect gaps([stay(0, 1, 3), stay(0, 3, 6)], -1).is_empty()
  expect gaps([stay(0, 1, 3), stay(0, 5, 7)], -1).is_empty()
  expect gaps([stay(0, 1, 3), stay(1, 4, 6)], -1).is_empty()
  expect gaps([stay(0, 4, 6), stay(0, 3, 4), stay(0, 1, 3)], -1).is_empty()
  expect gaps([], -1).is_empty()
}

test "tonight can be a gap, but last night can't" {
  expect gaps([stay(0, 1, 3), stay(0, 4, 6)], 3).size == 1
  expect gaps([stay(0, 1, 3), stay(0, 4, 6)], 4).is_empty()
}

test "tonight is a gap before tomorrow's arrival, whatever last night was" {
  expect gaps([stay(0, 4, 6)], 3).keys() == [Gap { site: 0, night: 3 }]
  expect gaps([stay(0, 1, 2), stay(0, 4, 6)], 3).keys() == [Gap { site: 0, night: 3 }]
  expect gaps([stay(0, 3, 4), stay(0, 4, 6)], 3).is_empty()
  expect gaps([stay(0, 4, 6)], each(2, 4)).is_empty()
}

test "a party can arrive on the day that another leaves, but not before" {
  expect clashes([stay(0, 1, 3), stay(0, 3, 5), stay(1, 2, 4)]).is_empty()
  expect clashes([stay(0, 1, 3), stay(1, 1, 3), stay(0, 2, 5)]) == [Clash { first: 0, second: 2 }]
}

test "clashes and gaps match a night-by-night count" (bookings: List<Booking>, today: SmallDay) {
  var accepted = List<Reservation>()
  for booking in bookings {
    tried = accepted + [booking.reservation()]
    expect clashes(tried).is_empty() == not model.is_double_booked(tried)
    if clashes(tried).is_empty() { accepted = tried }
  }

  found = gaps(accepted, today).map(gap => (Int(gap.site), gap.night))
  expect found.sorted() == model.gaps(accepted, today)
}
