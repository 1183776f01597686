// Decides when a silent node is swapped out, and for which spare. This is only a guess, since a
// slow node looks like a dead one, so no rule of the log depends on its being right.
import ./layout { NodeId, Swap }

const timeouts_before_swap = 3

pub type Spares {
  // The spare that was last swapped in.
  pub readonly latest: NodeId? = none,
  node_count: Size,
  first_group: Set<NodeId>,

  // From this node on, those outside the first group are unused. They aren't listed, since every
  // reader has its own Spares, and there may be very many nodes.
  next_unused: NodeId = 0,

  // A node that's swapped out is only tried again after all the others.
  swapped_out: Deque<NodeId> = Deque(),

  // How many timeouts each node has caused since it last answered.
  timeouts: Map<NodeId, Size> = Map(),
}

pub fn Spares.new(node_count: Size, group: [NodeId]) -> Spares {
  Spares { node_count, first_group: Set.of(group) }
}

pub fn Spares.on_answer(edit self, node: NodeId) { _ = @timeouts.swap_remove(node) }

// Counts a timeout against each member of the group that's awaited. If this returns a swap, the
// caller has to make it.
pub fn Spares.on_timeout(edit self, awaited: [NodeId]) -> Swap? {
  for node in Set.of(awaited) { @timeouts.get_or_insert(node, 0) += 1 }

  failed = try awaited.first_where(node => @timeouts[node] >= timeouts_before_swap)
  spare = try @take_spare()
  @latest = spare
  @swapped_out.push_back(failed)
  _ = @timeouts.swap_remove(failed)
  Swap { failed, spare }
}

fn Spares.take_spare(edit self) -> NodeId? {
  while @next_unused < @node_count {
    node = @next_unused
    @next_unused += 1
    if not @first_group.has(node) { return node }
  }

  @swapped_out.pop_front()
}
