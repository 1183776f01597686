// Decides which nodes the repairer takes for lost. Like a swap, this is only a guess, so no rule of
// the log depends on its being right.
import ./layout { NodeId }

pub type Contacts {
  // A node is lost once it has been asked for this many whole periods between timeouts.
  timeouts_before_lost: Size,
  pub readonly lost: Set<NodeId> = Set(),

  // The nodes that have answered, and haven't been lost since.
  pub readonly answering: Set<NodeId> = Set(),

  // How many timeouts each node has caused since it last answered.
  timeouts: Map<NodeId, Size> = Map(),
}

pub fn Contacts.new(timeouts_before_lost: Size) -> Contacts { Contacts { timeouts_before_lost } }

// Returns true if the node was lost until now.
pub fn Contacts.on_answer(edit self, node: NodeId) -> Bool {
  @answering.add(node)
  _ = @timeouts.swap_remove(node)
  @lost.swap_remove(node)
}

// Counts a timeout against a node that's being asked. Returns true if that's what makes it lost.
pub fn Contacts.on_timeout(edit self, node: NodeId) -> Bool {
  edit timeouts = @timeouts.get_or_insert(node, 0)
  timeouts += 1

  // The first may come just after the node was asked, so it doesn't end a whole period.
  if timeouts <= @timeouts_before_lost { return false }
  _ = @answering.swap_remove(node)
  @lost.add(node)
}

// The node has never answered, and isn't lost yet.
pub fn Contacts.is_untried(self, node: NodeId) -> Bool {
  not @answering.has(node) and not @lost.has(node)
}

pub fn Contacts.has_been_lost_for(self, node: NodeId, timeouts: Size) -> Bool {
  @timeouts.get(node) is some(count) and count > @timeouts_before_lost + timeouts
}

test "a node is lost after whole periods of silence, and only until it answers" {
  var contacts = Contacts(2)
  for _ in 0..2 { expect not contacts.on_timeout(7) }
  expect not contacts.on_answer(7) and contacts.answering.has(7)

  for _ in 0..2 { expect not contacts.on_timeout(7) }
  expect contacts.on_timeout(7) and not contacts.on_timeout(7)
  expect contacts.lost == Set.of([7]) and contacts.answering.is_empty()
  expect contacts.on_answer(7) and contacts.lost.is_empty()
}
