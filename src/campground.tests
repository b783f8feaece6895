import ./samples { guaranteed, plain_site, stay }

test "a vehicle may be as long as the site's limit, but no longer" {
  expect plain_site("A").suits(Reservation { ..stay(0, 1, 3), vehicle_length: 30 })
  expect not plain_site("A").suits(Reservation { ..stay(0, 1, 3), vehicle_length: 30.01 })
}

test "a site needs every hookup that the party does, and may have more" {
  site = Site { ..plain_site("A"), hookups: ["water", "power"] }
  expect site.suits(stay(0, 1, 3))
  expect site.suits(Reservation { ..stay(0, 1, 3), hookups: ["power", "water"] })

  party = Reservation { ..stay(0, 1, 3), hookups: ["water", "sewer"] }
  expect not site.suits(party)
  expect site.missing_hookups(party) == ["sewer"]
}

test "only a party that's due after today, with no guarantee, may move" {
  expect stay(0, 11, 13).may_move(10)
  expect not stay(0, 10, 13).may_move(10)
  expect not stay(0, 9, 13).may_move(10)
  expect not guaranteed(0, 11, 13).may_move(10)
}
