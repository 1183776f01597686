// The swaps that this many timeouts lead to.
fn Spares.swaps(edit self, count: Int, awaited: [NodeId]) -> List<Swap> {
  var swaps = List<Swap>()
  for _ in 0..count {
    if @on_timeout(awaited) is some(swap) { swaps.push(swap) }
  }

  swaps
}

test "a node is swapped at its third timeout in a row, however many entries await it" {
  var spares = Spares(4, [0, 2])
  expect spares.swaps(2, [2, 2, 2]).is_empty()
  spares.on_answer(2)
  expect spares.swaps(2, [2]).is_empty()
  expect spares.swaps(1, [2]) == [Swap { failed: 2, spare: 1 }]
}

test "a failed node is tried again after the other spares" {
  var spares = Spares(3, [0])
  expect spares.swaps(3, [0]) == [Swap { failed: 0, spare: 1 }]
  expect spares.swaps(3, [1]) == [Swap { failed: 1, spare: 2 }]
  expect spares.swaps(3, [2]) == [Swap { failed: 2, spare: 0 }]
}

test "with no spare, there's no swap" {
  var spares = Spares(2, [0, 1])
  expect spares.swaps(9, [0, 1]).is_empty()
}

test "with any number of nodes, unused spares come in order, and then those that failed" (
  extra: u32,
  places: [Bool; 8],
) {
  var group = List.filled_by(8, node => NodeId(node)).filter(node => node == 3 or places[node])
  node_count = 9 + Int(extra)
  var spares = Spares(node_count, group)

  // Twenty swaps can't reach past the first 28 nodes.
  var queue = List.filled_by(min(node_count, 28), node => NodeId(node))
  queue.retain(node => not group.has(node))
  for turn in 0..20 {
    place = turn % group.size
    swap = Swap { failed: group[place], spare: queue.remove(0) }
    expect spares.swaps(3, [swap.failed]) == [swap]
    queue.push(swap.failed)
    group[place] = swap.spare
  }
}

test "after eight of the nodes that the writer has used, the unused come first" {
  var spares = Spares(15, [3, 12]), node: NodeId = 3, tried = List<NodeId>()
  for _ in 0..14 {
    node = spares.swaps(3, [node])[0].spare
    tried.push(node)
  }

  expect tried == [0, 1, 2, 4, 5, 6, 7, 8, 13, 14, 9, 10, 11, 3]
}
