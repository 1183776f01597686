// The entries that the repairer still has to ask each node about. Each node has its own queue, so a
// silent one holds up no other.
import ./layout { EntryId, NodeId }

// A node is asked about at most this many entries at once, which also limits what a timeout
// repeats.
const max_window = 64

// Very many nodes share this many instead, since a crowded network is slow to simulate.
const all_windows = 32_768

type Queue { waiting: Deque<EntryId> = Deque(), asked: Set<EntryId> = Set() }

pub type Errands {
  queues: Map<NodeId, Queue> = Map(),

  // The queues of nodes that are only asked now and then, and so cost nothing at most timeouts.
  resting: Map<NodeId, Queue> = Map(),
  next_turn: Size = 0,
}

pub fn Errands.new() -> Errands { Errands {} }

pub fn Errands.is_empty(self) -> Bool { @queues.is_empty() and @resting.is_empty() }

// The nodes that are listed, and aren't resting.
pub fn Errands.nodes(self) -> List<NodeId> { @queues.keys() }

pub fn Errands.add(edit self, node: NodeId, entry: EntryId) {
  edit queues = if @resting.has(node) { @resting } else { @queues }
  queues.get_or_insert(node, Queue {}).waiting.push_back(entry)
}

// Puts a node on the list, even with no entries to ask it about.
pub fn Errands.list(edit self, node: NodeId) {
  if not @resting.has(node) { _ = @queues.get_or_insert(node, Queue {}) }
}

pub fn Errands.drop(edit self, node: NodeId) {
  _ = @queues.swap_remove(node)
  _ = @resting.swap_remove(node)
}

pub fn Errands.rest(edit self, node: NodeId) {
  if @queues.swap_remove(node) is some(queue) { @resting[node] = queue }
}

pub fn Errands.wake(edit self, node: NodeId) {
  if @resting.swap_remove(node) is some(queue) { @queues[node] = queue }
}

// The resting nodes to ask at this timeout, so that each has its turn once in `period` timeouts.
pub fn Errands.take_turns(edit self, period: Size) -> List<NodeId> {
  require period > 0

  List.filled_by(@resting.size.ceil_div(period), _ => {
    @next_turn = (@next_turn + 1) % @resting.size
    @resting.key_at(@next_turn)
  })
}

// The next entry to ask a node about, if its window has room. The entry stays in the window until
// it's finished or put back. A node with nothing left is taken off the list.
pub fn Errands.next(edit self, node: NodeId) -> EntryId? {
  if not @queues.has(node) { return none }

  window = min(max_window, all_windows.ceil_div(@queues.size))
  edit queue = @queues[node]
  while queue.asked.size < window and queue.waiting.pop_front() is some(entry) {
    if queue.asked.add(entry) { return entry }
  }

  if queue.asked.is_empty() { _ = @queues.swap_remove(node) }
  none
}

pub fn Errands.finish(edit self, node: NodeId, entry: EntryId) {
  if edit @queues.get(node) is some(queue) { _ = queue.asked.swap_remove(entry) }
}

// If the entry is in the node's window, it's the next to be asked about.
pub fn Errands.put_back(edit self, node: NodeId, entry: EntryId) {
  if edit @queues.get(node) is some(queue) and queue.asked.swap_remove(entry) {
    queue.waiting.push_front(entry)
  }
}

pub fn Errands.put_all_back(edit self) {
  for _, edit queue in @queues {
    for entry in queue.asked { queue.waiting.push_front(entry) }
    queue.asked.clear()
  }
}
