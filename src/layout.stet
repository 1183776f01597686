// Where entries go: which group of nodes holds each range of the log, and how entries are striped
// over a group.
import ./versioned_list { VersionedList }

// Nodes and entries are both numbered from 0.
pub type NodeId = Size
pub type EntryId = Size

// Each entry is sent to `copies` nodes of a group, and is safe once `acks` of them have stored it.
pub data Quorums { group_size: Size, copies: Size, acks: Size }
  where 1 <= acks <= copies <= group_size

// A group holds the entries from `first` up to where the next segment starts.
pub data Segment { first: EntryId, group: List<NodeId> }

// Every client, and every packet from the store, has a layout, so they share its segments. A long
// log has very many, so a swap or a move doesn't copy them all either.
pub type Layout {
  pub readonly quorums: Quorums,
  pub readonly segments: VersionedList<Frozen<Segment>>,
}
  claim @segments.size > 0 and @segments.at(0).first == 0
  claim every j in 0..@segments.size {
    every i in 0..j { @segments.at(i).first < @segments.at(j).first }
  }
  claim every at in 0..@segments.size {
    @segments.at(at).group.size == @quorums.group_size and are_distinct(@segments.at(at).group)
  }

pub spec fn are_distinct(nodes: [NodeId]) -> Bool {
  every j in 0..nodes.size {
    every i in 0..j { nodes[i] != nodes[j] }
  }
}

// A new log starts on the lowest-numbered nodes.
pub fn Layout.new(quorums: Quorums) -> Layout {
  claim result.quorums == quorums and result.current().first == 0

  group = List.filled_by(quorums.group_size, node => NodeId(node))
  segments = VersionedList<Frozen<Segment>>().with_item(0, Frozen.of(Segment { first: 0, group }))
  Layout { quorums, segments }
}

// The last segment, which has no end until the log is sealed.
pub fn Layout.current(self) -> read Segment { @segments.at(@segments.size - 1) }

// The position of the segment that holds an entry.
pub fn Layout.range_of(self, entry: EntryId) -> Size {
  claim result < @segments.size and @segments.at(result).first <= entry
  claim every at in result + 1..@segments.size { @segments.at(at).first > entry }

  // Until the log is sealed, nearly every entry that's asked about is in the last one.
  if @current().first <= entry { return @segments.size - 1 }

  var low = 0, high = @segments.size - 1
  while high - low > 1 {
    invariant @segments.at(low).first <= entry < @segments.at(high).first

    middle = (low + high) / 2
    if @segments.at(middle).first <= entry { low = middle } else { high = middle }
  }

  low
}

pub fn Layout.segment_of(self, entry: EntryId) -> read Segment {
  claim result == @segments.at(@range_of(entry)) and result.first <= entry
  claim every at in 0..@segments.size {
    @segments.at(at).first <= result.first or @segments.at(at).first > entry
  }

  @segments.at(@range_of(entry))
}

// Where a range ends, in a log that's sealed at `length`.
pub fn Layout.end_of(self, range: Size, length: Size) -> EntryId {
  if range + 1 < @segments.size { @segments.at(range + 1).first } else { length }
}

// The nodes that an entry is sent to.
pub fn Layout.stripe(self, entry: EntryId) -> List<NodeId> {
  claim result == @nodes_for(entry)

  stripe_of(@segment_of(entry).group, @quorums.copies, entry)
}

// `stripe`, for claims.
pub spec fn Layout.nodes_for(self, entry: EntryId) -> [NodeId] {
  opaque

  claim result.size == @quorums.copies and are_distinct(result)

  nodes_in(@segment_of(entry).group, @quorums.copies, entry)
}

// Each entry starts one place further round its group.
pub fn stripe_of(group: [NodeId], copies: Size, entry: EntryId) -> List<NodeId> {
  require 1 <= copies <= group.size
  claim result == nodes_in(group, copies, entry)

  first_place = entry % group.size
  List.filled_by(copies, offset => {
    place = first_place + offset
    group[if place < group.size { place } else { place - group.size }]
  })
}

// `stripe_of`, for claims.
pub spec fn nodes_in(group: [NodeId], copies: Size, entry: EntryId) -> [NodeId] {
  require 1 <= copies <= group.size
  claim result.size == copies

  first_place = entry % group.size
  (group + group)[first_place..first_place + copies]
}

// Both layouts put every entry before `end` on the same nodes.
pub spec fn Layout.agrees_before(self, other: Layout, end: EntryId) -> Bool {
  @quorums == other.quorums
    and every entry in 0..end { @nodes_for(entry) == other.nodes_for(entry) }
}

// One node takes another's place in the group.
pub data Swap { failed: NodeId, spare: NodeId }

// Makes the swap for the entries from `first` on.
pub fn Layout.swapped(self, swap: Swap, first: EntryId) -> Layout {
  require first >= @current().first, not @current().group.has(swap.spare)
  claim result.agrees_before(self, first)
  claim result.current().first == first

  group = @current().group.map(node => if node == swap.failed { swap.spare } else { node })

  // The last segment is replaced if it would hold nothing.
  range = if @current().first == first { @segments.size - 1 } else { @segments.size }
  Layout {
    quorums: @quorums,
    segments: @segments.with_item(range, Frozen.of(Segment { first, group })),
  }
}

// The layouts differ at most in their groups.
pub spec fn Layout.has_ranges_of(self, other: Layout) -> Bool {
  @quorums == other.quorums
    and @segments.size == other.segments.size
    and every at in 0..@segments.size { @segments.at(at).first == other.segments.at(at).first }
}

// Gives a whole range to another group.
pub fn Layout.regrouped(self, range: Size, group: [NodeId]) -> Layout {
  require range < @segments.size, group.size == @quorums.group_size
  proved require are_distinct(group)
  claim result.has_ranges_of(self)
  claim every entry: EntryId {
    result.nodes_for(entry)
      == if @range_of(entry) == range {
        nodes_in(group, @quorums.copies, entry)
      } else {
        @nodes_for(entry)
      }
  }

  segment = Frozen.of(Segment { first: @segments.at(range).first, group })
  Layout { quorums: @quorums, segments: @segments.with_item(range, segment) }
}
