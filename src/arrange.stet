// Finds the very best way to put some stays on a handful of sites, which are called lanes here.
//
// It takes the stays in order of arrival. All that matters to the stays still to come is the day on
// which each lane falls empty, so of the arrangements that agree on that, it keeps the cheapest.
import ./campground { Day }

// The work grows with the factorial of this.
pub const max_lanes = 5

pub type Lane = Int where 0 <= it < max_lanes

pub data Stay {
  arrive: Day,
  depart: Day,
  allowed: [Bool; max_lanes],
  // Any other lane counts as a move. It's none if the party's own site isn't a lane.
  booked: Lane?,
}

// Stands for any day that's too far back to leave a gap.
const long_ago = Int.min_value()

// An arrangement of the stays so far.
data Partial { empty_from: [Int; max_lanes], cost: Int, last_choice: Size? }

data Choice { lane: Lane, previous: Size? }

// Returns a lane for each stay, at the lowest cost. A move costs 1, and a gap costs `gap_cost`.
// It's none if the stays don't fit.
pub fn cheapest(stays: [Stay], today: Day, gap_cost: Size) -> List<Lane>? {
  require every at in 1..stays.size { stays[at - 1].arrive <= stays[at].arrive }

  var partials: List<Partial> = [
    Partial { empty_from: [long_ago; max_lanes], cost: 0, last_choice: none },
  ]
  var extended = List<Partial>(), choices = List<Choice>()
  for at, stay in stays {
    next_arrival = stays.get(at + 1)?.arrive else Int.max_value()
    for partial in partials {
      for lane in 0..max_lanes {
        if not stay.allowed[lane] or partial.empty_from[lane] > stay.arrive { continue }

        var cost = partial.cost, empty_from = partial.empty_from
        if stay.booked != lane { cost += 1 }
        if empty_from[lane] == stay.arrive - 1 and empty_from[lane] >= today { cost += gap_cost }
        empty_from[lane] = stay.depart
        for edit day in empty_from {
          if day < next_arrival - 1 { day = long_ago }
        }

        rival = extended.find_where(other => other.empty_from == empty_from)
        if rival is some(index) and extended[index].cost <= cost { continue }
        candidate = Partial { empty_from, cost, last_choice: choices.size }
        choices.push(Choice { lane, previous: partial.last_choice })
        if rival is some(index) { extended[index] = candidate } else { extended.push(candidate) }
      }
    }

    swap(edit partials, edit extended)
    extended.clear()
  }

  best = try partials.min_by(partial => partial.cost)
  lanes_chosen(choices, best.last_choice)
}

fn lanes_chosen(choices: [Choice], last: Size?) -> List<Lane> {
  var lanes = List<Lane>(), current = last
  while current is some(at) {
    lanes.push(choices[at].lane)
    current = choices[at].previous
  }

  lanes.reverse()
  lanes
}
