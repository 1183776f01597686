// Decides when a silent node is swapped out, and for which spare. This is only a guess, since a
// slow node looks like a dead one, so no rule of the log depends on its being right.
import ./layout { NodeId, Swap }

const timeouts_before_swap = 3

pub type Spares {
  // A node that's swapped out goes to the back, so it's only tried again after all the others.
  queue: Deque<NodeId>,

  // How many timeouts each node has caused since it last answered.
  timeouts: Map<NodeId, Size>,
}

pub fn Spares.new(node_count: Size, group: [NodeId]) -> Spares {
  members = Set.of(group)
  var queue = Deque<NodeId>()
  for node in 0..node_count {
    if not members.has(node) { queue.push_back(node) }
  }

  Spares { queue, timeouts: Map() }
}

pub fn Spares.on_answer(edit self, node: NodeId) { _ = @timeouts.swap_remove(node) }

// Counts a timeout against each member of the group that's awaited. If this returns a swap, the
// caller has to make it.
pub fn Spares.on_timeout(edit self, awaited: [NodeId]) -> Swap? {
  for node in Set.of(awaited) { @timeouts.get_or_insert(node, 0) += 1 }

  failed = try awaited.first_where(node => @timeouts[node] >= timeouts_before_swap)
  spare = try @queue.pop_front()
  @queue.push_back(failed)
  _ = @timeouts.swap_remove(failed)
  Swap { failed, spare }
}
