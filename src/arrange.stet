// Finds the very best way to put some stays on a handful of sites, which are called lanes here.
//
// It takes the stays in order of arrival. All that matters to the stays still to come is the day on
// which each lane falls empty, so of the arrangements that agree on that, it keeps the cheapest.
import ./campground { Day }
import ./routes { Edge, Network, Tally }

// The work grows with the factorial of this.
pub const max_lanes = 5

pub type Lane = Int where 0 <= it < max_lanes

pub data Stay {
  arrive: Day,
  depart: Day,
  allowed: [Bool; max_lanes],
  // Any other lane counts as a move. It's none if the party's own site isn't a lane.
  booked: Lane?,
}

// Stands for any day that's more than a night before the next arrival.
pub const long_ago = Int.min_value()

// The day on which each lane falls empty.
type EmptyFrom = [Int; max_lanes]

// An arrangement of the stays so far.
data Partial { cost: Int, last_choice: Size? }

// Any real arrangement is cheaper than this.
const unreached = Partial { cost: Int.max_value(), last_choice: none }

data Choice { lane: Lane, previous: Size? }

// Returns true if a site that falls empty on one day has just one night left to sell before an
// arrival.
pub fn leaves_gap(empty_from: Int, arrive: Day, today: Day) -> Bool {
  max(empty_from, today) == arrive - 1
}

fn Stay.fits(self, lane: Lane, empty_from: EmptyFrom) -> Bool {
  @allowed[lane] and empty_from[lane] <= @arrive
}

fn Stay.empty_after(self, lane: Lane, before: EmptyFrom, next_arrival: Int) -> EmptyFrom {
  var empty_from = copy before
  empty_from[lane] = @depart
  for edit day in empty_from {
    if day < next_arrival - 1 { day = long_ago }
  }

  empty_from
}

// Returns a lane for each stay, at the lowest cost. A move costs 1, and a gap costs `gap_cost`.
// It's none if the stays don't fit.
pub fn cheapest(stays: [Stay], today: Day, gap_cost: Size) -> List<Lane>? {
  require every at in 1..stays.size { stays[at - 1].arrive <= stays[at].arrive }

  var partials = Map<EmptyFrom, Partial>(), extended = Map<EmptyFrom, Partial>()
  partials[[long_ago; max_lanes]] = Partial { cost: 0, last_choice: none }
  var choices = List<Choice>()
  for at, stay in stays {
    next_arrival = stays.get(at + 1)?.arrive else Int.max_value()
    for before, partial in partials {
      for lane in 0..max_lanes {
        if not stay.fits(lane, before) { continue }

        var cost = partial.cost
        if stay.booked != lane { cost += 1 }
        if leaves_gap(before[lane], stay.arrive, today) { cost += gap_cost }

        edit best = extended.get_or_insert(stay.empty_after(lane, before, next_arrival), unreached)
        if best.cost <= cost { continue }
        best = Partial { cost, last_choice: choices.size }
        choices.push(Choice { lane, previous: partial.last_choice })
      }
    }

    swap(edit partials, edit extended)
    extended.clear()
  }

  best = try partials.values().min_by(partial => partial.cost)
  lanes_chosen(choices, best.last_choice)
}

fn lanes_chosen(choices: [Choice], last: Size?) -> List<Lane> {
  var lanes = List<Lane>(), current = last
  while current is some(at) {
    lanes.push(choices[at].lane)
    current = choices[at].previous
  }

  lanes.reverse()
  lanes
}

// Returns a lane for each stay, with the fewest gaps that `max_moves` allows, and then the fewest
// moves. The stays have to fit on the lanes that they booked.
pub fn best_within(stays: [Stay], today: Day, max_moves: Size) -> List<Lane> {
  require every at in 1..stays.size { stays[at - 1].arrive <= stays[at].arrive }

  var network = Network(), nodes = Map<EmptyFrom, u32>(), next_nodes = Map<EmptyFrom, u32>()
  nodes[[long_ago; max_lanes]] = 0
  for at, stay in stays {
    next_arrival = stays.get(at + 1)?.arrive else Int.max_value()
    first_next = network.node_count() + nodes.size
    for before, _ in nodes {
      for lane in 0..max_lanes {
        if not stay.fits(lane, before) { continue }

        after = stay.empty_after(lane, before, next_arrival)
        to = next_nodes.get_or_insert(after, u32(first_next + next_nodes.size))
        var tally = Tally {}
        if stay.booked != lane { tally.moves = 1 }
        if leaves_gap(before[lane], stay.arrive, today) { tally.gaps = 1 }
        network.add(Edge { choice: u8(lane), to, tally })
      }

      network.end_node()
    }

    swap(edit nodes, edit next_nodes)
    next_nodes.clear()
  }

  network.best_choices(max_moves).map(choice => Lane(choice))
}
