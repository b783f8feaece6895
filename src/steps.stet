// Splits a plan's moves into steps, each of which can be made or skipped by itself.
//
// `placement` has the site that the plan gives each of the reservations in `before`.
import ./calendar { Gap }
import ./campground { Reservation }

// A move and all those that are linked to it, with the gaps that they close and create.
pub data Step { moved: List<Size>, closed: Set<Gap>, created: Set<Gap> }

pub fn Step.saving(self) -> Int { @closed.size - @created.size }

// Returns true if the stays overlap, or have at most one night between them.
fn are_close(one: Reservation, other: Reservation) -> Bool {
  one.arrive <= other.depart + 1 and other.arrive <= one.depart + 1
}

// Returns the parties that leave or take each site.
fn moves_by_site(before: [Reservation], placement: [Size]) -> Map<Size, List<Size>> {
  require placement.size == before.size

  var found = Map<Size, List<Size>>()
  for at, party in before {
    if placement[at] == party.site { continue }
    found.get_or_insert(party.site, []).push(at)
    found.get_or_insert(placement[at], []).push(at)
  }

  found
}

// Returns the parties that move in each step, by their positions in `before`.
pub fn linked_groups(before: [Reservation], placement: [Size]) -> List<List<Size>> {
  require placement.size == before.size

  by_site = moves_by_site(before, placement)
  var groups = List<List<Size>>(), is_grouped = List.filled(before.size, false)
  for first, party in before {
    if placement[first] == party.site or is_grouped[first] { continue }

    var group: List<Size> = [first], visited = 0
    is_grouped[first] = true
    while visited < group.size {
      one = group[visited]
      for site in [before[one].site, placement[one]] {
        for other in by_site.get(site) else panic("a move is listed under both its sites") {
          if is_grouped[other] or not are_close(before[one], before[other]) { continue }
          is_grouped[other] = true
          group.push(other)
        }
      }

      visited += 1
    }

    groups.push(group)
  }

  groups
}

// Returns true if the party, on its way to `site`, frees or takes the gap's night or one beside it.
fn affects(party: Reservation, site: Size, gap: Gap) -> Bool {
  (gap.site == party.site or gap.site == site) and party.arrive - 1 <= gap.night <= party.depart
}

fn affected_gaps(
  before: [Reservation],
  placement: [Size],
  group: [Size],
  gaps: Set<Gap>,
) -> Set<Gap> {
  gaps.filter(gap => group.any(at => affects(before[at], placement[at], gap)))
}

// Shares out the moves, and the gaps that the whole plan closes and creates.
pub fn split(
  before: [Reservation],
  placement: [Size],
  closed: Set<Gap>,
  created: Set<Gap>,
) -> List<Step> {
  linked_groups(before, placement).map(group => Step {
    moved: group,
    closed: affected_gaps(before, placement, group, closed),
    created: affected_gaps(before, placement, group, created),
  })
}
