type Few = Int where 0 <= it <= 9
type Stride = Int where 1 <= it <= 2
data Branch { stride: Stride, gaps: Few, moves: Few }

// Each node's first edge goes to the next node with no moves, so one route is within any limit.
fn network_of(nodes: [[Branch; 3]]) -> Network {
  var network = Network()
  for node, branches in nodes {
    for choice, branch in branches {
      (stride, moves) = if choice == 0 { (1, 0) } else { (branch.stride, branch.moves) }
      network.add(Edge {
        choice: u8(choice),
        to: u32(min(node + stride, nodes.size)),
        tally: Tally { gaps: i32(branch.gaps), moves: i32(moves) },
      })
    }

    network.end_node()
  }

  network
}

fn Network.all_routes(self, node: Size) -> List<Tally> {
  if node == @node_count() { return [Tally {}] }
  @edges_from(node).flat_map(edge => @all_routes(edge.to).map(rest => rest.plus(edge.tally)))
}

expect Network().best_choices(0).is_empty()

test "no route within the limit is better" (nodes: [[Branch; 3]; 6]) {
  network = network_of(nodes)
  scores = network.all_routes(0).map(tally => (tally.gaps, tally.moves))
  for max_moves in 0..=30 {
    var node = 0, total = Tally {}
    for choice in network.best_choices(max_moves) {
      edge = network.edges_from(node)[choice]
      (node, total) = (edge.to, total.plus(edge.tally))
    }

    expect node == network.node_count()
    expect (total.gaps, total.moves) == scores.filter(score => score.1 <= max_moves).min()
  }
}
