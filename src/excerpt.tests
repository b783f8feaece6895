import ./samples { plain_ground, stay }

test "an excerpt's sites and parties are renumbered, and then numbered back" {
  whole = plain_ground(4, today: 0, [stay(0, 1, 3), stay(3, 1, 3), stay(2, 1, 3), stay(1, 4, 6)])
  excerpt = Excerpt(whole, [1, 3])
  expect excerpt.ground.sites.map(site => site.name) == ["1", "3"]
  expect excerpt.ground.reservations.map(party => (party.id, party.site))
    == [("3/1", 1), ("1/4", 0)]
  expect excerpt.whole_placement([0, 1]) == [0, 1, 2, 3]
}
