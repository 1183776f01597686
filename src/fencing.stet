// A reader's first job: to stop the writer, and learn where the search can start.
import ./layout { EntryId, NodeId }
import ./messages { Request }
import ./metadata { Record }

pub type Fencing {
  pub readonly record: Record,

  // The writer has acknowledged every entry before this one.
  pub readonly start: EntryId,
  fenced: Set<NodeId>,

  // A group has one stripe for each of its nodes, and this many are known to be blocked.
  blocked_stripes: Size = 0,
}

// The writer starts a range at its first unacknowledged entry, so only the last group matters.
pub fn Fencing.new(record: Record) -> Fencing {
  Fencing { record, start: record.layout.current().first, fenced: Set() }
}

// Asks each node that hasn't answered yet.
pub fn Fencing.requests(self) -> List<Request> {
  claim every request in result { request is :node(_, :fence) }

  group = @record.layout.current().group
  group.filter(node => not @fenced.has(node)).map(node => Request.node(node, :fence))
}

pub fn Fencing.on_fenced(edit self, node: NodeId, acknowledged: Size) {
  claim @record == old @record and @start == max(old @start, acknowledged)

  @fenced.add(node)
  @start = max(@start, acknowledged)
  while not @is_complete() and @is_blocked(@blocked_stripes) { @blocked_stripes += 1 }
}

// True once the writer can't get a new entry acknowledged anywhere in the group.
pub fn Fencing.is_complete(self) -> Bool { @blocked_stripes == @record.layout.quorums.group_size }

// The stripe has too few unfenced nodes left to acknowledge an entry.
fn Fencing.is_blocked(self, stripe: Size) -> Bool {
  layout = @record.layout
  nodes = layout.stripe(layout.current().first + stripe)
  nodes.count(node => not @fenced.has(node)) < layout.quorums.acks
}
