// Decides when a silent node is swapped out, and for which spare. This is only a guess, since a
// slow node looks like a dead one, so no rule of the log depends on its being right.
import ./layout { NodeId, Swap }

const timeouts_before_swap = 3

// The writer takes its spares in order, so it has swapped out those that are below the highest node
// of its last group. A reader tries only this many of them before the higher ones, since more nodes
// can fail while it works through the dead.
const early_tries = 8

// The nodes from `next` up to `end`.
type Unused { next: NodeId, end: NodeId }

fn Unused.take_outside(edit self, group: Set<NodeId>) -> NodeId? {
  while @next < @end {
    node = @next
    @next += 1
    if not group.has(node) { return node }
  }

  none
}

pub type Spares {
  // How many spares have been swapped in.
  pub readonly taken: Size = 0,
  first_group: Set<NodeId>,

  // The unused nodes below the first group's highest, and those above it. They aren't listed, since
  // every reader has its own Spares, and there may be very many nodes.
  lower: Unused,
  higher: Unused,

  // A node that's swapped out is only tried again after all the others.
  swapped_out: Deque<NodeId> = Deque(),

  // How many timeouts each node has caused since it last answered.
  timeouts: Map<NodeId, Size> = Map(),
}

pub fn Spares.new(node_count: Size, group: [NodeId]) -> Spares {
  highest = group.max() else panic("a group has a node")
  Spares {
    first_group: Set.of(group),
    lower: Unused { next: 0, end: highest },
    higher: Unused { next: highest + 1, end: node_count },
  }
}

pub fn Spares.on_answer(edit self, node: NodeId) { _ = @timeouts.swap_remove(node) }

// Counts a timeout against each member of the group that's awaited. If this returns a swap, the
// caller has to make it.
pub fn Spares.on_timeout(edit self, awaited: [NodeId]) -> Swap? {
  for node in Set.of(awaited) { @timeouts.get_or_insert(node, 0) += 1 }

  failed = try awaited.first_where(node => @timeouts[node] >= timeouts_before_swap)
  spare = try @take_spare()
  @taken += 1
  @swapped_out.push_back(failed)
  _ = @timeouts.swap_remove(failed)
  Swap { failed, spare }
}

fn Spares.take_spare(edit self) -> NodeId? {
  if @taken < early_tries and @lower.take_outside(@first_group) is some(node) { return node }

  @higher.take_outside(@first_group)
    else @lower.take_outside(@first_group)
    else @swapped_out.pop_front()
}
