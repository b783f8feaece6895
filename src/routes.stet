// Finds the very best series of choices. They form a network, in which each edge adds some gaps and
// some moves.

// These are narrow because a long season has millions of them.
pub data Tally { gaps: i32 = 0, moves: i32 = 0 }

fn Tally.plus(self, other: Tally) -> Tally {
  Tally { gaps: @gaps + other.gaps, moves: @moves + other.moves }
}

pub data Edge { choice: u8, to: u32, tally: Tally }

// Takes in a network, one node at a time. Nodes are numbered from 0 as they're added, and every
// edge leads to a later one. Routes go from node 0 to the finish, whose number follows the last
// node's.
pub trait Builder {
  add(edit self, edge: Edge)  // Adds an edge from the node that's being added.
  end_node(edit self)
}

data Prices { gap: Int, move: Int }

fn Prices.cost(self, tally: Tally) -> Int { @gap * tally.gaps + @move * tally.moves }

// The cheapest way to a node, and the edge that it ends with.
data Way { cost: Int, previous: u32, choice: u8 }

// With no limit on moves, only the cheapest way to each node needs to be kept. Edges have to reach
// new nodes in the order of their numbers. Of two ways that cost the same, the first is kept.
pub type CheapestRoute { prices: Prices, ways: List<Way>, node: u32 }

// A move costs 1.
pub fn CheapestRoute.new(gap_cost: Size) -> CheapestRoute {
  start = Way { cost: 0, previous: 0, choice: 0 }
  CheapestRoute { prices: Prices { gap: gap_cost, move: 1 }, ways: [start], node: 0 }
}

pub CheapestRoute is Builder {
  fn add(edit self, edge: Edge) {
    cost = @ways[@node].cost + @prices.cost(edge.tally)
    way = Way { cost, previous: @node, choice: edge.choice }
    if edge.to == @ways.size {
      @ways.push(way)
    } else if cost < @ways[edge.to].cost {
      @ways[edge.to] = way
    }
  }

  fn end_node(edit self) { @node += 1 }
}

// It's none if no route reaches the finish.
pub fn CheapestRoute.choices(self) -> List<u8>? {
  var choices = List<u8>(), node = @node
  while node != 0 {
    way = try @ways.get(node)
    choices.push(way.choice)
    node = way.previous
  }

  choices.reversed()
}

// A limit on moves needs the whole network. Keeping the best route from each node for every number
// of moves would multiply the work by the limit. So `best_choices` first finds how many gaps a move
// is worth at the limit. At those prices, the answer costs little more than the cheapest route
// does, which rules out most nodes.
pub type Network { edges: List<Edge>, first_edges: List<Size> }

pub fn Network.new() -> Network { Network { edges: [], first_edges: [0] } }

pub Network is Builder {
  fn add(edit self, edge: Edge) { @edges.push(edge) }

  fn end_node(edit self) { @first_edges.push(@edges.size) }
}

fn Network.node_count(self) -> Size { @first_edges.size - 1 }

fn Network.edges_from(self, node: Size) -> [Edge] {
  @edges[@first_edges[node]..@first_edges[node + 1]]
}

// Any real route costs less than this, and there's room to add to it.
const unreachable = 1 << 62

const gaps_first = Prices { gap: 1 << 31, move: 1 }
const moves_first = Prices { gap: 1, move: 1 << 31 }

// Returns the cost of the cheapest route from each node, and then from the finish.
fn Network.costs_onward(self, prices: Prices) -> List<Int> {
  var costs = List.filled(@node_count() + 1, 0)
  for node in reverse 0..@node_count() {
    var least = unreachable
    for edge in @edges_from(node) { least = min(least, prices.cost(edge.tally) + costs[edge.to]) }
    costs[node] = least
  }

  costs
}

// Returns the cost of the cheapest route to each node, and then to the finish.
fn Network.costs_to_reach(self, prices: Prices) -> List<Int> {
  var costs = List.filled(@node_count() + 1, unreachable)
  costs[0] = 0
  for node in 0..@node_count() {
    so_far = costs[node]
    for edge in @edges_from(node) {
      costs[edge.to] = min(costs[edge.to], so_far + prices.cost(edge.tally))
    }
  }

  costs
}

// Returns the tally of the cheapest route.
fn Network.cheapest(self, prices: Prices) -> Tally {
  costs = @costs_onward(prices)
  var node = 0, total = Tally {}
  while node < @node_count() {
    next = @edges_from(node).min_by(edge => prices.cost(edge.tally) + costs[edge.to])
      else panic("a route reaches the finish")
    (node, total) = (next.to, total.plus(next.tally))
  }

  total
}

// Returns prices at which a route within the limit is the cheapest, and the fewest gaps that any
// route within the limit could have. If the limit matters, a route beyond it is just as cheap.
fn Network.prices_at(self, max_moves: Size) -> (Prices, Int) {
  var beyond = @cheapest(gaps_first)
  if beyond.moves <= max_moves { return (Prices { gap: 1, move: 0 }, beyond.gaps) }

  var inside = @cheapest(moves_first)
  loop {
    prices = Prices { gap: beyond.moves - inside.moves, move: inside.gaps - beyond.gaps }
    found = @cheapest(prices)
    if prices.cost(found) == prices.cost(inside) {
      return (prices, (prices.cost(found) - prices.move * max_moves).ceil_div(prices.gap))
    }

    if found.moves <= max_moves { inside = found } else { beyond = found }
  }
}

// The tallies of the routes from a node to the finish that no other beats. Each has more moves than
// the one before, and fewer gaps.
type Front = List<Tally>

fn merged(one: [Tally], other: [Tally]) -> Front {
  var front = List<Tally>(), left = 0, right = 0
  while left < one.size or right < other.size {
    is_left_next = right == other.size
      or (left < one.size and moves_first.cost(one[left]) < moves_first.cost(other[right]))
    next = if is_left_next { one[left] } else { other[right] }
    if is_left_next { left += 1 } else { right += 1 }
    if not (front.last() is some(last) and last.gaps <= next.gaps) { front.push(next) }
  }

  front
}

// Returns each node's front, and then the finish's, with just the routes that `is_wanted` accepts.
fn Network.fronts(self, is_wanted: fn(Size, Tally) -> Bool) -> List<Front> {
  var fronts = List.filled(@node_count(), List<Tally>())
  fronts.push([Tally {}])
  for node in reverse 0..@node_count() {
    for edge in @edges_from(node) {
      if fronts[edge.to].is_empty() { continue }
      var onward = fronts[edge.to].map(rest => rest.plus(edge.tally))
      onward.retain(tally => is_wanted(node, tally))
      fronts[node] = if fronts[node].is_empty() { onward } else { merged(fronts[node], onward) }
    }
  }

  fronts
}

// Follows a route that has this tally, by the first edge from each node that will do.
fn Network.choices_for(self, total: Tally, fronts: [Front]) -> List<u8> {
  var choices = List<u8>(), node = 0, wanted = total
  while node < @node_count() {
    onward = @edges_from(node).filter_map(edge => {
      (edge, try fronts[edge.to].first_where(rest => rest.plus(edge.tally) == wanted))
    })

    (taken, remaining) = onward[0]
    choices.push(taken.choice)
    (node, wanted) = (taken.to, remaining)
  }

  choices
}

// Returns the choices on the route that has the fewest gaps within the limit, and then the fewest
// moves. Some route has to be within the limit.
pub fn Network.best_choices(self, max_moves: Size) -> List<u8> {
  (prices, fewest_gaps) = @prices_at(max_moves)
  to_reach = @costs_to_reach(prices)
  var leeway = 0
  loop {
    most_gaps = fewest_gaps + leeway
    ceiling = prices.gap * most_gaps + prices.move * max_moves
    fronts = @fronts((node, rest) => {
      rest.moves <= max_moves
        and rest.gaps <= most_gaps
        and to_reach[node] + prices.cost(rest) <= ceiling
    })

    if fronts[0].last() is some(best) { return @choices_for(best, fronts) }
    leeway = 2 * leeway + 1
  }
}
