// The rules that the writer follows. Each method takes one event, and returns the requests to send.
import ./layout { EntryId, NodeId }
import ./messages { Reply, Request }
import ./metadata { Record }
import ./replication { Receipt, Replication }
import ./spares { Spares }

pub type Writer {
  // The latest version that the writer knows the store has taken.
  pub readonly record: Record,

  // Every entry that it has been given, whether or not that's acknowledged yet.
  pub readonly entries: List<Text>,
  pub readonly replication: Replication,

  // The replication's layout has a swap that the store hasn't confirmed. Until it does, a reader
  // may look in either group, so nothing is acknowledged.
  pub readonly is_swapping: Bool = false,

  // A reader has taken over, so the writer has stopped for good.
  pub readonly is_fenced: Bool = false,

  // The members that haven't answered since an entry was acknowledged without them, each with the
  // latest such entry. The writer keeps sending it, to tell a dead node from a lost packet.
  stragglers: Map<NodeId, EntryId> = Map(),
  pub readonly spares: Spares,
}
  claim @record.state == :open
  claim @replication.start == 0 and @replication.end <= @entries.size
  claim @record.layout.current().first <= @replication.end
  claim @replication.layout.agrees_before(@record.layout, @replication.end)
  claim @is_swapping or @replication.layout == @record.layout

  // Once it's fenced, it stays so and acknowledges nothing more.
  claim every pub method {
    if old @is_fenced { @is_fenced and @acknowledged() == (old self).acknowledged() }
  }

pub fn Writer.new(record: Record, node_count: Size) -> Writer {
  require record.state == :open, record.layout.current().first == 0

  Writer {
    record,
    entries: [],
    replication: Replication(record.layout, 0),
    spares: Spares(node_count, record.layout.current().group),
  }
}

// The writer has told its application that the entries before this one are safe.
pub fn Writer.acknowledged(self) -> Size { @replication.end }

pub spec fn Writer.wrote(self, entry: EntryId, payload: Text) -> Bool {
  entry < @entries.size and @entries[entry] == payload
}

pub spec fn Writer.proposes(self, record: Record) -> Bool {
  @is_swapping
    and record.version == @record.version + 1
    and record.state == :open
    and record.layout == @replication.layout
}

// The writer sends only its own entries, a count that it has reached, and its pending swap. Once
// it's fenced, it sends nothing.
pub spec fn Writer.may_send(self, request: Request) -> Bool {
  not @is_fenced and match request {
    :node(_, :append(entry, payload, count)) => @wrote(entry, payload) and count <= @acknowledged()
    :store(:replace(record)) => @proposes(record)
    else => false
  }
}

pub fn Writer.append(edit self, take payload: Text) -> List<Request> {
  claim @entries == old @entries + [old payload]
  claim identical(self, Writer { ..old self, entries: @entries })
  claim every request in result { @may_send(request) }

  @entries.push(payload)
  if @is_fenced or @is_swapping { [] } else { @appends_from(@entries.size - 1) }
}

pub fn Writer.on_reply(edit self, reply: Reply) -> List<Request> {
  claim @entries == old @entries and @replication.layout == old @replication.layout
  claim @acknowledged() >= (old self).acknowledged()
  claim every receipt in @replication.receipts {
    (old @replication).receipts.has(receipt)
      or reply == :node(receipt.node, :appended(receipt.entry))
  }

  // It stops at the first sign of a reader, and at nothing else.
  claim @is_fenced
    == (old @is_fenced
      or reply is :node(_, :refused)
      or reply is :store(record) and record.state != :open)

  // Only the store can end a swap.
  claim (@record == old @record and @is_swapping == old @is_swapping)
    or (reply == :store(@record) and (old self).proposes(@record) and not @is_swapping)
  claim every request in result { @may_send(request) }

  if @is_fenced { return [] }

  match reply {
    :node(node, :appended(entry)) => {
      @spares.on_answer(node)
      _ = @stragglers.swap_remove(node)
      @replication.add(Receipt { node, entry })
      @acknowledge()
    }
    :node(_, :refused) => @is_fenced = true
    :node(_, _) => {}  // The other replies are for readers.
    :store(record) => if record.state != :open {
      @is_fenced = true
    } else if @is_swapping and record == @proposal() {
      @record = record
      @is_swapping = false
      @acknowledge()
      return @unanswered()
    }
  }

  []
}

// Sends again whatever is unanswered, or starts to swap out a node that has stayed silent.
pub fn Writer.on_timeout(edit self) -> List<Request> {
  // Silence acknowledges nothing.
  claim @acknowledged() == (old self).acknowledged()
  claim identical(@replication.receipts, old @replication.receipts)
  claim @entries == old @entries and @record == old @record
  claim if old @is_swapping { identical(self, old self) }
  claim every request in result { @may_send(request) }

  if @is_fenced { return [] }
  if not @is_swapping {
    swap = @spares.on_timeout(@awaited()) else return @unanswered()

    // allow(slow-guard): it looks at one group, once for each swap.
    @replication.swap(swap)
    _ = @stragglers.swap_remove(swap.failed)
    @is_swapping = true
  }

  [:store(:replace(@proposal()))]
}

// The record with the swap in it.
pub fn Writer.proposal(self) -> Record { @record.next(:open, @replication.layout) }

fn Writer.acknowledge(edit self) {
  claim identical(self, Writer { ..old self, replication: @replication, stragglers: @stragglers })
  claim @replication.layout == old @replication.layout and @replication.end >= old @replication.end
  claim identical(@replication.receipts, old @replication.receipts)

  if @is_swapping { return }
  while @replication.end < @entries.size and @replication.confirm_next() {
    entry = @replication.end - 1
    for node in @replication.awaited(entry) { @stragglers[node] = entry }
  }
}

fn Writer.awaited(self) -> List<NodeId> {
  var nodes = List<NodeId>()
  for entry in @acknowledged()..@entries.size { nodes.append(@replication.awaited(entry)) }
  nodes + @stragglers.keys()
}

fn Writer.unanswered(self) -> List<Request> {
  proved require not @is_fenced
  claim every request in result { @may_send(request) }

  var requests = @appends_from(@acknowledged())
  for node, entry in @stragglers { requests.push(@request_for(node, entry)) }
  requests
}

fn Writer.appends_from(self, first: EntryId) -> List<Request> {
  proved require not @is_fenced
  claim every request in result { @may_send(request) }

  var requests = List<Request>()
  for entry in first..@entries.size {
    for node in @replication.awaited(entry) { requests.push(@request_for(node, entry)) }
  }

  requests
}

fn Writer.request_for(self, node: NodeId, entry: EntryId) -> Request {
  :node(node, :append(entry, @entries[entry], @acknowledged()))
}
