// A reader's second job: to search forward for the end of the log. An entry that any node has is
// restored to a quorum before the search moves on. It ends at the first entry that so many nodes
// deny that the writer can't have acknowledged it, and never will.
import ./layout { EntryId, NodeId }
import ./messages { Request }
import ./metadata { Record }
import ./replication { Receipt, Replication }
import ./spares { Spares }
import ./storage

pub type Step = reading | restoring(payload: Text) | finished

pub type Search {
  // Reads go by this record's layout, since that's where the writer sent its entries.
  pub readonly record: Record,

  // Restores go by this layout, which has the reader's own swaps. Those are only published with the
  // seal, or another reader would take a spare's empty disk as proof that an entry is absent.
  pub readonly replication: Replication,
  pub readonly step: Step = :reading,

  // The nodes that have said that they don't have the current entry.
  pub readonly denials: Set<NodeId> = Set(),
  pub readonly spares: Spares,
}
  claim @replication.layout.agrees_before(@record.layout, @replication.start)
  claim if @step == :finished { is_ruled_out(@record, @denials, @replication.end) }

// Too few of the entry's nodes are left to make a quorum.
pub spec fn is_ruled_out(record: Record, denials: Set<NodeId>, entry: EntryId) -> Bool {
  quorums = record.layout.quorums
  record.layout.nodes_for(entry).count(node => denials.has(node)) > quorums.copies - quorums.acks
}

pub fn Search.new(take record: Record, start: EntryId, node_count: Size) -> Search {
  replication = Replication(copy record.layout, start)
  spares = Spares(node_count, record.layout.current().group)
  Search { record, replication, spares }
}

// The entry that's being searched for. Once the search has finished, it's the log's length.
pub fn Search.entry(self) -> EntryId { @replication.end }

// It restores only the payload that it found.
pub spec fn Search.may_send(self, request: Request) -> Bool {
  match request {
    :node(_, :read(_)) => true
    :node(_, :restore(entry, payload)) => entry == @entry() and @step == :restoring(payload)
    else => false
  }
}

// Asks each node whose answer the current step still awaits.
pub fn Search.requests(self) -> List<Request> {
  claim every request in result { @may_send(request) }

  entry = @entry()
  match @step {
    :reading => {
      awaited = @record.layout.stripe(entry).filter(node => not @denials.has(node))
      awaited.map(node => Request.node(node, :read(entry)))
    }
    :restoring(payload) => {
      @replication.awaited(entry).map(node => Request.node(node, :restore(entry, payload)))
    }
    :finished => []
  }
}

// Returns true if the search has moved on to another step.
pub fn Search.on_reply(edit self, node: NodeId, reply: storage.Reply) -> Bool {
  claim @record == old @record and @replication.start == old @replication.start
  claim @replication.layout == old @replication.layout
  claim if old @step == :finished { @step == :finished and @entry() == (old self).entry() }

  // It believes only what a node has told it.
  claim every other in @denials {
    ((old @denials).has(other) and @entry() == (old self).entry())
      or (other == node and reply == :absent(@entry()))
  }

  claim every receipt in @replication.receipts {
    (old @replication).receipts.has(receipt)
      or (receipt.node == node and reply == :restored(receipt.entry))
  }

  claim if @step is :restoring(payload) {
    (@step == old @step and @entry() == (old self).entry()) or reply == :found(@entry(), payload)
  }

  @spares.on_answer(node)
  match reply {
    :found(entry, payload) if entry == @entry() and @step == :reading => {
      @step = :restoring(payload)
      true
    }
    :absent(entry) if entry == @entry() and @step == :reading => @on_denial(node)
    :restored(entry) if entry == @entry() and @step is :restoring(_) => @on_restored(node)
    else => false  // It's late, or it's a repeat.
  }
}

fn Search.on_denial(edit self, node: NodeId) -> Bool {
  require @step == :reading

  @denials.add(node)
  layout = @record.layout
  denied = layout.stripe(@entry()).count(member => @denials.has(member))
  if denied <= layout.quorums.copies - layout.quorums.acks { return false }
  @step = :finished
  true
}

fn Search.on_restored(edit self, node: NodeId) -> Bool {
  require @step is :restoring(_)

  // A receipt from a node that's swapped out isn't kept. If the node were swapped back in, that
  // could complete the quorum with no reply left to move the search on.
  if not @replication.awaited(@entry()).has(node) { return false }

  @replication.add(Receipt { node, entry: @entry() })
  if not @replication.confirm_next() { return false }
  @step = :reading
  @denials.clear()
  true
}

// A node that stays silent may be swapped out of a restore. A read can only be sent again.
pub fn Search.on_timeout(edit self) {
  // A timeout never counts as proof that an entry is absent.
  claim @step == old @step and @entry() == (old self).entry()
  claim identical(@denials, old @denials)
    and identical(@replication.receipts, old @replication.receipts)
  claim @record == old @record and @replication.start == old @replication.start
  claim if @step == :finished { identical(self, old self) }

  if @step is :restoring(_) and @spares.on_timeout(@replication.awaited(@entry())) is some(swap) {
    // allow(slow-guard): it looks at one group, once for each swap.
    @replication.swap(swap)
  }
}
