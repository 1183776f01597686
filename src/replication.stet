// Tracks which nodes have stored which entries. The writer uses this for new entries, and a reader
// for the ones that it restores.
import ./layout { EntryId, Layout, NodeId, Swap }

// A node's word that it has stored an entry.
pub data Receipt { node: NodeId, entry: EntryId }

pub type Replication {
  pub readonly layout: Layout,
  pub readonly receipts: Set<Receipt>,

  // The entries from `start` up to `end` are confirmed.
  pub readonly start: EntryId,
  pub readonly end: EntryId,
}
  claim @layout.current().first <= @end and @start <= @end
  claim every entry in @start..@end { has_quorum(@layout, @receipts, entry) }

// Only the nodes that the layout names count, so a swap cancels the failed node's receipts for the
// entries that it moves.
pub spec fn has_quorum(layout: Layout, receipts: Set<Receipt>, entry: EntryId) -> Bool {
  layout.nodes_for(entry).count(node => receipts.has(Receipt { node, entry }))
    >= layout.quorums.acks
}

pub fn Replication.new(layout: Layout, start: EntryId) -> Replication {
  require layout.current().first <= start

  Replication { layout, receipts: Set(), start, end: start }
}

pub fn Replication.add(edit self, receipt: Receipt) {
  claim identical(self, Replication { ..old self, receipts: @receipts })
  claim every other: Receipt {
    @receipts.has(other) == (other == receipt or (old @receipts).has(other))
  }

  @receipts.add(receipt)
}

// The nodes that should have an entry, and haven't said that they do.
pub fn Replication.awaited(self, entry: EntryId) -> List<NodeId> {
  @layout.stripe(entry).filter(node => not @receipts.has(Receipt { node, entry }))
}

// Confirms the entry at `end` if enough nodes have it. Going in order is what rules out holes.
pub fn Replication.confirm_next(edit self) -> Bool {
  claim result == has_quorum(old @layout, old @receipts, old @end)
  claim @end == old @end + Int(result)
  claim @start == old @start and @layout == old @layout and identical(@receipts, old @receipts)

  entry = @end
  stored = @layout.stripe(entry).count(node => @receipts.has(Receipt { node, entry }))
  if stored < @layout.quorums.acks { return false }
  @end += 1
  true
}

// Moves the entries that aren't confirmed yet.
pub fn Replication.swap(edit self, swap: Swap) {
  require not @layout.current().group.has(swap.spare)
  claim @layout.agrees_before(old @layout, @end)
  claim @start == old @start and @end == old @end and identical(@receipts, old @receipts)

  @layout = @layout.swapped(swap, @end)
}
