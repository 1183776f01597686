// A reader's first job: to stop the writer, and learn where the search can start.
import ./layout { EntryId, NodeId }
import ./messages { Request }
import ./metadata { Record }

pub type Fencing {
  pub readonly record: Record,

  // The writer has acknowledged every entry before this one.
  pub readonly start: EntryId,
  fenced: Set<NodeId>,
}

// The writer starts a segment at its first unacknowledged entry, so only the last group matters.
pub fn Fencing.new(record: Record) -> Fencing {
  Fencing { record, start: record.layout.current().first, fenced: Set() }
}

// Asks each node that hasn't answered yet.
pub fn Fencing.requests(self) -> List<Request> {
  group = @record.layout.current().group
  group.filter(node => not @fenced.has(node)).map(node => Request.node(node, :fence))
}

pub fn Fencing.on_fenced(edit self, node: NodeId, acknowledged: Size) {
  @fenced.add(node)
  @start = max(@start, acknowledged)
}

// True once no stripe of the group has enough unfenced nodes left to acknowledge an entry.
pub fn Fencing.is_complete(self) -> Bool {
  layout = @record.layout
  first = layout.current().first
  for entry in first..first + layout.quorums.group_size {
    unfenced = layout.stripe(entry).count(node => not @fenced.has(node))
    if unfenced >= layout.quorums.acks { return false }
  }

  true
}
