// Splits a plan's moves into steps, each of which can be made or skipped by itself.
//
// `placement` has the site that the plan gives each of the reservations in `before`.
import ./calendar { Gap }
import ./campground { Reservation }

// A move and all those that are linked to it, with the gaps that they close and create.
pub data Step { moved: List<Size>, closed: Set<Gap>, created: Set<Gap> }

pub fn Step.saving(self) -> Int { @closed.size - @created.size }

spec fn is_move(before: [Reservation], placement: [Size], at: Int) -> Bool {
  0 <= at < before.size and at < placement.size and placement[at] != before[at].site
}

spec fn leaves_or_takes(before: [Reservation], placement: [Size], at: Int, site: Size) -> Bool {
  is_move(before, placement, at) and (site == before[at].site or site == placement[at])
}

spec fn are_linked(before: [Reservation], placement: [Size], one: Int, other: Int) -> Bool {
  is_move(before, placement, one)
    and (leaves_or_takes(before, placement, other, before[one].site)
      or leaves_or_takes(before, placement, other, placement[one]))
    and max(before[one].arrive, before[other].arrive)
        - min(before[one].depart, before[other].depart)
      <= 1
}

// These parties all move, and no other move is linked to theirs.
pub spec fn is_self_contained(before: [Reservation], placement: [Size], parties: [Size]) -> Bool {
  every one in parties {
    is_move(before, placement, one) and every other in 0..before.size {
      if are_linked(before, placement, one, other) { parties.has(other) }
    }
  }
}

// Returns true if the stays overlap, or have at most one night between them.
fn are_close(one: Reservation, other: Reservation) -> Bool {
  one.arrive <= other.depart + 1 and other.arrive <= one.depart + 1
}

spec fn lists_moves(
  before: [Reservation],
  placement: [Size],
  by_site: Map<Size, List<Size>>,
) -> Bool {
  (every site, parties in by_site {
    every at in parties { leaves_or_takes(before, placement, at, site) }
  })
    and every at in 0..before.size {
      if is_move(before, placement, at) {
        (by_site.get(before[at].site) is some(leaving) and leaving.has(at))
          and (by_site.get(placement[at]) is some(taking) and taking.has(at))
      }
    }
}

// Returns the parties that leave or take each site.
fn moves_by_site(before: [Reservation], placement: [Size]) -> Map<Size, List<Size>> {
  require placement.size == before.size
  claim lists_moves(before, placement, result)

  var found = Map<Size, List<Size>>()
  for at, party in before {
    invariant lists_moves(before[..at], placement, found)

    if placement[at] == party.site { continue }
    found.get_or_insert(party.site, []).push(at)
    found.get_or_insert(placement[at], []).push(at)
  }

  found
}

fn links_of(
  before: [Reservation],
  placement: [Size],
  by_site: Map<Size, List<Size>>,
  one: Size,
) -> List<Size> {
  proved require lists_moves(before, placement, by_site), is_move(before, placement, one)
  claim never panics
  claim every other in result { are_linked(before, placement, one, other) }
  claim every other in 0..before.size {
    if are_linked(before, placement, one, other) { result.has(other) }
  }

  on_old_site =
    by_site.get(before[one].site) else panic("a move is listed under the site it leaves")
  on_new_site = by_site.get(placement[one]) else panic("a move is listed under the site it takes")
  on_old_site.filter(other => are_close(before[one], before[other]))
    + on_new_site.filter(other => are_close(before[one], before[other]))
}

// Returns a party that moves, and all those that are linked to it, directly or through others.
fn group_of(
  before: [Reservation],
  placement: [Size],
  by_site: Map<Size, List<Size>>,
  first: Size,
  edit is_grouped: List<Bool>,
) -> List<Size> {
  proved require lists_moves(before, placement, by_site), is_move(before, placement, first)
  proved require is_grouped.size == before.size, not is_grouped[first]
  proved require cuts_no_link(before, placement, is_grouped)
  claim never panics
  claim terminates
  claim result.has(first) and result.all_distinct(at => at)
  claim is_self_contained(before, placement, result)
  claim marks(old is_grouped, result, is_grouped)

  var group: List<Size> = [first], visited = 0
  is_grouped[first] = true
  while visited < group.size {
    invariant 0 <= visited <= group.size and group.has(first) and group.all_distinct(at => at)
    invariant marks(old is_grouped, group, is_grouped)
    invariant every at in group { is_move(before, placement, at) }

    // Every link from a party that's been visited has been followed.
    invariant every done in 0..visited {
      every other in 0..before.size {
        if are_linked(before, placement, group[done], other) { is_grouped[other] }
      }
    }

    decreases is_grouped.count(is_marked => not is_marked) + group.size - visited

    add_ungrouped(edit group, links_of(before, placement, by_site, group[visited]), edit is_grouped)
    visited += 1
  }

  group
}

spec fn cuts_no_link(before: [Reservation], placement: [Size], is_grouped: [Bool]) -> Bool {
  every one in 0..is_grouped.size {
    every other in 0..is_grouped.size {
      if are_linked(before, placement, one, other) { is_grouped[one] == is_grouped[other] }
    }
  }
}

// The group has just the parties that are marked now, and weren't earlier.
spec fn marks(earlier: [Bool], group: [Size], now: [Bool]) -> Bool {
  now.size == earlier.size
    and (every at in group { at < earlier.size and not earlier[at] })
    and every at in 0..now.size { now[at] == (earlier[at] or group.has(at)) }
}

fn add_ungrouped(edit group: List<Size>, parties: [Size], edit is_grouped: List<Bool>) {
  proved require every at in parties { at < is_grouped.size }
  proved require group.all_distinct(at => at),
    every at in group { at < is_grouped.size and is_grouped[at] }
  claim never panics
  claim is_grouped.size == (old is_grouped).size and group.all_distinct(at => at)
  claim group.size >= (old group).size and every index, at in old group { group[index] == at }
  claim every at: Size {
    group.has(at) == ((old group).has(at) or (parties.has(at) and not (old is_grouped)[at]))
  }

  claim every at in 0..is_grouped.size {
    is_grouped[at] == ((old is_grouped)[at] or parties.has(at))
  }

  claim is_grouped.count(is_marked => not is_marked) + group.size
    == (old is_grouped).count(is_marked => not is_marked) + (old group).size

  for party in parties {
    if is_grouped[party] { continue }
    is_grouped[party] = true
    group.push(party)
  }
}

// Returns the parties that move in each step, by their positions in `before`.
pub fn linked_groups(before: [Reservation], placement: [Size]) -> List<List<Size>> {
  require placement.size == before.size
  claim every group in result {
    not group.is_empty()
      and is_self_contained(before, placement, group)
      and group.all_distinct(at => at)
  }

  // Each move is in exactly one group.
  claim every at in 0..before.size {
    result.count(group => group.has(at)) == Int(is_move(before, placement, at))
  }

  by_site = moves_by_site(before, placement)
  var groups = List<List<Size>>(), is_grouped = List.filled(before.size, false)
  for first, party in before {
    invariant is_grouped.size == before.size and cuts_no_link(before, placement, is_grouped)

    invariant every at in 0..before.size {
      groups.count(group => group.has(at)) == Int(is_grouped[at])
    }

    invariant every at in 0..first {
      if is_move(before, placement, at) { is_grouped[at] }
    }

    if placement[first] == party.site or is_grouped[first] { continue }
    groups.push(group_of(before, placement, by_site, first, edit is_grouped))
  }

  groups
}

// Returns true if the party, on its way to `site`, frees or takes the gap's night or one beside it.
fn affects(party: Reservation, site: Size, gap: Gap) -> Bool {
  (gap.site == party.site or gap.site == site) and party.arrive - 1 <= gap.night <= party.depart
}

fn affected_gaps(
  before: [Reservation],
  placement: [Size],
  group: [Size],
  gaps: Set<Gap>,
) -> Set<Gap> {
  proved require is_self_contained(before, placement, group)
  claim every gap: Gap {
    result.has(gap) == (gaps.has(gap) and is_affected(before, placement, group, gap))
  }

  gaps.filter(gap => group.any(at => affects(before[at], placement[at], gap)))
}

pub spec fn is_affected(
  before: [Reservation],
  placement: [Size],
  parties: [Size],
  gap: Gap,
) -> Bool {
  any at in parties {
    leaves_or_takes(before, placement, at, gap.site)
      and before[at].arrive - 1 <= gap.night <= before[at].depart
  }
}

pub spec fn is_step(
  before: [Reservation],
  placement: [Size],
  closed: Set<Gap>,
  created: Set<Gap>,
  step: Step,
) -> Bool {
  not step.moved.is_empty()
    and is_self_contained(before, placement, step.moved)
    and step.moved.all_distinct(at => at)
    and every gap: Gap {
      is_own = is_affected(before, placement, step.moved, gap)
      step.closed.has(gap) == (is_own and closed.has(gap))
        and step.created.has(gap) == (is_own and created.has(gap))
    }
}

// Shares out the moves, and the gaps that the whole plan closes and creates.
pub fn split(
  before: [Reservation],
  placement: [Size],
  closed: Set<Gap>,
  created: Set<Gap>,
) -> List<Step> {
  require placement.size == before.size
  claim every step in result { is_step(before, placement, closed, created, step) }
  claim every at in 0..before.size {
    result.count(step => step.moved.has(at)) == Int(is_move(before, placement, at))
  }

  linked_groups(before, placement).map(group => Step {
    moved: group,
    closed: affected_gaps(before, placement, group, closed),
    created: affected_gaps(before, placement, group, created),
  })
}
