import ./samples { guaranteed, plain_ground, plain_site, stay }

test "a vehicle may be as long as the site's limit, but no longer" {
  expect plain_site("A").suits(Reservation { ..stay(0, 1, 3), vehicle_length: 30 })
  expect not plain_site("A").suits(Reservation { ..stay(0, 1, 3), vehicle_length: 30.01 })
}

test "a site needs every hookup that the party does, and may have more" {
  site = Site { ..plain_site("A"), hookups: ["water", "power"] }
  expect site.suits(stay(0, 1, 3))
  expect site.suits(Reservation { ..stay(0, 1, 3), hookups: ["power", "water"] })

  party = Reservation { ..stay(0, 1, 3), hookups: ["water", "sewer"] }
  expect not site.suits(party)
  expect site.missing_hookups(party) == ["sewer"]
}

fn movable_on_day_10(take reservations: List<Reservation>) -> List<Bool> {
  plain_ground(2, today: 10, reservations).movable()
}

test "only a party that's due after today, with no guarantee, may move" {
  expect movable_on_day_10([stay(0, 11, 13)]) == [true]
  expect movable_on_day_10([stay(0, 10, 13)]) == [false]
  expect movable_on_day_10([stay(0, 9, 13)]) == [false]
  expect movable_on_day_10([guaranteed(0, 11, 13)]) == [false]
}

fn stay_of(guest: Str, site: Size, arrive: Day, depart: Day) -> Reservation {
  Reservation { ..stay(site, arrive, depart), guest }
}

test "none of a guest's bookings in a row may move, in whatever order they're listed" {
  expect movable_on_day_10([
    stay_of("José", 0, 15, 17),
    stay_of("\u{a0}JOSÉ", 0, 11, 13),
    stay_of("Jose\u{301}", 0, 13, 15),
    stay_of("Jose", 0, 17, 19),
  ]) == [false, false, false, true]
}

test "bookings on different sites, a night apart or with no name are separate parties" {
  expect movable_on_day_10([stay_of("Ann", 0, 11, 13), stay_of("Ann", 1, 13, 15)]) == [true, true]
  expect movable_on_day_10([stay_of("Ann", 0, 11, 13), stay_of("Ann", 0, 14, 16)]) == [true, true]

  blank = each("", " ", "\u{a0}")
  expect movable_on_day_10([stay_of(blank, 0, 11, 13), stay_of(blank, 0, 13, 15)]) == [true, true]
}

fn is_one_guest(first: Str, second: Str) -> Bool {
  movable_on_day_10([stay_of(first, 0, 11, 13), stay_of(second, 0, 13, 15)]) == [false, false]
}

// Returns the name as it is, in capitals and in small letters, by the usual rules and by Turkish
// ones, and each of those with its accents typed separately.
fn spellings(name: Str) -> List<Text> {
  cased: List<Text> = [
    name,
    unicode.upper(name),
    unicode.lower(name),
    unicode.upper(name.replace("i", "İ")),
    unicode.lower(name.replace("I", "ı").replace("İ", "i")),
  ]

  cased + cased.map(each => unicode.nfd(each))
}

test "a name is one guest in any case, whatever its letters" (drawn: Char) {
  name = each("A{drawn}z", "IŞIK", "Işık", "İpek", "Díaz", "Dı\u{301}az", "İ\u{323}z", "Weiß")
  for spelling in spellings(name) { expect is_one_guest(name, spelling) }
}

test "the four kinds of i are one letter, and no other letters are" {
  letters: List<Text> = ["Iıİi", "íÍ", "ïÏ", "ịỊ", "lL", "zZ", "żŻ", "sS", "şŞ", "1"]
  (one, other) = (each(letters), each(letters))
  for first in one.chars {
    for second in other.chars {
      expect is_one_guest("Y{first}lmaz", "Y{second}lmaz") == (one == other)
    }
  }
}
