// Where entries go: which group of nodes holds each range of the log, and how entries are striped
// over a group.
import ./versioned_list { VersionedList }

// Nodes, entries and ranges are all numbered from 0.
pub type NodeId = Size
pub type EntryId = Size
pub type RangeId = Size

// Each entry is sent to `copies` nodes of a group, and is safe once `acks` of them have stored it.
pub data Quorums { group_size: Size, copies: Size, acks: Size }
  where 1 <= acks <= copies <= group_size

// A group holds the entries from `first` up to where the next range starts.
pub data Range { first: EntryId, group: List<NodeId> }

// Every client, and every packet from the store, has a layout, so they share its ranges. A long
// log has very many, so a swap or a move doesn't copy them all either.
pub type Layout { pub readonly quorums: Quorums, pub readonly ranges: VersionedList<Frozen<Range>> }
  claim @ranges.size > 0 and @ranges.at(0).first == 0
  claim every j in 0..@ranges.size {
    every i in 0..j { @ranges.at(i).first < @ranges.at(j).first }
  }
  claim every at in 0..@ranges.size {
    @ranges.at(at).group.size == @quorums.group_size and are_distinct(@ranges.at(at).group)
  }

pub spec fn are_distinct(nodes: [NodeId]) -> Bool {
  every j in 0..nodes.size {
    every i in 0..j { nodes[i] != nodes[j] }
  }
}

// A new log starts on the lowest-numbered nodes.
pub fn Layout.new(quorums: Quorums) -> Layout {
  claim result.quorums == quorums and result.current().first == 0

  group = List.filled_by(quorums.group_size, node => NodeId(node))
  ranges = VersionedList<Frozen<Range>>().with_item(0, Frozen.of(Range { first: 0, group }))
  Layout { quorums, ranges }
}

// The last range, which has no end until the log is sealed.
pub fn Layout.current(self) -> read Range { @ranges.at(@ranges.size - 1) }

pub fn Layout.range_id_of(self, entry: EntryId) -> RangeId {
  claim result < @ranges.size and @ranges.at(result).first <= entry
  claim every at in result + 1..@ranges.size { @ranges.at(at).first > entry }

  // Until the log is sealed, nearly every entry that's asked about is in the last one.
  if @current().first <= entry { return @ranges.size - 1 }

  var low = 0, high = @ranges.size - 1
  while high - low > 1 {
    invariant @ranges.at(low).first <= entry < @ranges.at(high).first

    middle = (low + high) / 2
    if @ranges.at(middle).first <= entry { low = middle } else { high = middle }
  }

  low
}

pub fn Layout.range_of(self, entry: EntryId) -> read Range {
  claim result == @ranges.at(@range_id_of(entry)) and result.first <= entry
  claim every at in 0..@ranges.size {
    @ranges.at(at).first <= result.first or @ranges.at(at).first > entry
  }

  @ranges.at(@range_id_of(entry))
}

// Where a range ends, in a log that's sealed at `length`.
pub fn Layout.end_of(self, range_id: RangeId, length: Size) -> EntryId {
  if range_id + 1 < @ranges.size { @ranges.at(range_id + 1).first } else { length }
}

// The nodes that an entry is sent to.
pub fn Layout.stripe(self, entry: EntryId) -> List<NodeId> {
  claim result == @nodes_for(entry)

  stripe_of(@range_of(entry).group, @quorums.copies, entry)
}

// `stripe`, for claims.
pub spec fn Layout.nodes_for(self, entry: EntryId) -> [NodeId] {
  opaque

  claim result.size == @quorums.copies and are_distinct(result)

  nodes_in(@range_of(entry).group, @quorums.copies, entry)
}

// Each entry starts one place further round its group.
pub fn stripe_of(group: [NodeId], copies: Size, entry: EntryId) -> List<NodeId> {
  require 1 <= copies <= group.size
  claim result == nodes_in(group, copies, entry)

  first_place = entry % group.size
  List.filled_by(copies, offset => {
    place = first_place + offset
    group[if place < group.size { place } else { place - group.size }]
  })
}

// `stripe_of`, for claims.
pub spec fn nodes_in(group: [NodeId], copies: Size, entry: EntryId) -> [NodeId] {
  require 1 <= copies <= group.size
  claim result.size == copies

  first_place = entry % group.size
  (group + group)[first_place..first_place + copies]
}

// Both layouts put every entry before `end` on the same nodes.
pub spec fn Layout.agrees_before(self, other: Layout, end: EntryId) -> Bool {
  @quorums == other.quorums
    and every entry in 0..end { @nodes_for(entry) == other.nodes_for(entry) }
}

// One node takes another's place in the group.
pub data Swap { failed: NodeId, spare: NodeId }

// Makes the swap for the entries from `first` on.
pub fn Layout.swapped(self, swap: Swap, first: EntryId) -> Layout {
  require first >= @current().first, not @current().group.has(swap.spare)
  claim result.agrees_before(self, first)
  claim result.current().first == first

  group = @current().group.map(node => if node == swap.failed { swap.spare } else { node })

  // The last range is replaced if it would hold nothing.
  range_id = if @current().first == first { @ranges.size - 1 } else { @ranges.size }
  Layout {
    quorums: @quorums,
    ranges: @ranges.with_item(range_id, Frozen.of(Range { first, group })),
  }
}

// The layouts differ at most in their groups.
pub spec fn Layout.has_ranges_of(self, other: Layout) -> Bool {
  @quorums == other.quorums
    and @ranges.size == other.ranges.size
    and every at in 0..@ranges.size { @ranges.at(at).first == other.ranges.at(at).first }
}

// Gives a whole range to another group.
pub fn Layout.regrouped(self, range_id: RangeId, group: [NodeId]) -> Layout {
  require range_id < @ranges.size, group.size == @quorums.group_size
  proved require are_distinct(group)
  claim result.has_ranges_of(self)
  claim every entry: EntryId {
    result.nodes_for(entry)
      == if @range_id_of(entry) == range_id {
        nodes_in(group, @quorums.copies, entry)
      } else {
        @nodes_for(entry)
      }
  }

  range = Frozen.of(Range { first: @ranges.at(range_id).first, group })
  Layout { quorums: @quorums, ranges: @ranges.with_item(range_id, range) }
}
