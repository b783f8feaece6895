// Finds the very best way to put some stays on a handful of sites, which are called lanes here.
//
// It takes the stays in order of arrival. All that matters to the stays still to come is the day on
// which each lane falls empty. So the arrangements that agree on that are one node of a network,
// and the best arrangement is the best route through it.
import ./campground { Day }
import ./routes { Builder, CheapestRoute, Edge, Network, Tally }

// The work grows with the factorial of this.
pub const max_lanes = 5

pub type Lane = Int where 0 <= it < max_lanes

pub data Stay {
  arrive: Day,
  depart: Day,
  allowed: [Bool; max_lanes],
  // Any other lane counts as a move. It's none if the party's own site isn't a lane.
  booked: Lane?,
}

// Stands for any day that's more than a night before the next arrival.
pub const long_ago = Int.min_value()

// The day on which each lane falls empty.
type EmptyFrom = [Int; max_lanes]

// Returns true if a site that falls empty on one day has just one night left to sell before an
// arrival.
pub fn leaves_gap(empty_from: Int, arrive: Day, today: Day) -> Bool {
  max(empty_from, today) == arrive - 1
}

fn Stay.fits(self, lane: Lane, empty_from: EmptyFrom) -> Bool {
  @allowed[lane] and empty_from[lane] <= @arrive
}

fn Stay.empty_after(self, lane: Lane, before: EmptyFrom, next_arrival: Int) -> EmptyFrom {
  var empty_from = copy before
  empty_from[lane] = @depart
  for edit day in empty_from {
    if day < next_arrival - 1 { day = long_ago }
  }

  empty_from
}

// Describes the network of arrangements, in which each edge puts the next stay on a lane.
fn walk(stays: [Stay], today: Day, edit builder: any Builder) {
  require every at in 1..stays.size { stays[at - 1].arrive <= stays[at].arrive }

  var nodes = Map<EmptyFrom, u32>(), next_nodes = Map<EmptyFrom, u32>(), node_count = 0
  nodes[[long_ago; max_lanes]] = 0
  for at, stay in stays {
    next_arrival = stays.get(at + 1)?.arrive else Int.max_value()
    node_count += nodes.size
    for before, _ in nodes {
      for lane in 0..max_lanes {
        if not stay.fits(lane, before) { continue }

        after = stay.empty_after(lane, before, next_arrival)
        to = next_nodes.get_or_insert(after, u32(node_count + next_nodes.size))
        is_gap = leaves_gap(before[lane], stay.arrive, today)
        tally = Tally { gaps: i32(is_gap), moves: i32(stay.booked != lane) }
        builder.add(Edge { choice: u8(lane), to, tally })
      }

      builder.end_node()
    }

    swap(edit nodes, edit next_nodes)
    next_nodes.clear()
  }
}

// Returns a lane for each stay, at the lowest cost. A move costs 1, and a gap costs `gap_cost`.
// It's none if the stays don't fit.
pub fn cheapest(stays: [Stay], today: Day, gap_cost: Size) -> List<Lane>? {
  var route = CheapestRoute(gap_cost)
  walk(stays, today, edit route)
  (try route.choices()).map(choice => Lane(choice))
}

// Returns a lane for each stay, with the fewest gaps that `max_moves` allows, and then the fewest
// moves. The stays have to fit on the lanes that they booked.
pub fn best_within(stays: [Stay], today: Day, max_moves: Size) -> List<Lane> {
  var network = Network()
  walk(stays, today, edit network)
  network.best_choices(max_moves).map(choice => Lane(choice))
}
