// Where one range of a sealed log should go, given the nodes that are lost, and when it may go
// there.
import ./inventory { Inventory }
import ./layout { EntryId, Layout, NodeId, RangeId, are_distinct, nodes_in, stripe_of }

// The lowest-numbered nodes that aren't lost. A group's worth is enough for any range, since each
// of them that's in its group already leaves one place fewer to fill.
pub type Candidates { lowest: List<NodeId>, node_count: Size }

pub fn Candidates.new(node_count: Size, group_size: Size, lost: Set<NodeId>) -> Candidates {
  var lowest = List<NodeId>()
  for node in 0..node_count {
    if lowest.size == group_size { break }
    if not lost.has(node) { lowest.push(node) }
  }

  Candidates { lowest, node_count }
}

pub type Plan {
  // The group that the range is to move to, if it's to move.
  pub readonly group: List<NodeId>? = none,

  // The nodes that this plan depends on: those that are named for an entry from `repair_from` on,
  // the spares that it picked, and the nodes that the spares' earlier entries have to be read from.
  pub readonly needed: List<NodeId>,

  // If it would rather have picked spares that are lost, they're below this node. They aren't
  // listed, since thousands of ranges may pass over the same thousands of nodes.
  pub readonly passed_below: NodeId? = none,

  // Where the repair starts. An earlier entry only matters if the move names a spare for it.
  repair_from: EntryId = 0,

  // The entry that held up the move when it was last looked at.
  pub readonly obstacle: EntryId? = none,
}
  claim if @group is some(group) { are_distinct(group) }

pub fn Plan.new(
  layout: Layout,
  range_id: RangeId,
  length: Size,
  candidates: Candidates,
  lost: Set<NodeId>,
  repair_from: EntryId = 0,
) -> Plan {
  old_group = layout.ranges.at(range_id).group
  places = named_places(layout, range_id, length, repair_from)
  var needed = places.map(place => old_group[place])
  vacant = places.filter(place => lost.has(old_group[place]))
  if vacant.is_empty() { return Plan { needed, repair_from } }

  var members = Set.of(old_group), group = copy old_group, filled = 0, end = candidates.node_count
  for node in candidates.lowest {
    invariant are_distinct(group) and every member in group { members.has(member) }

    if not members.add(node) { continue }
    needed.push(node)
    group[vacant[filled]] = node
    filled += 1
    if filled == vacant.size {
      end = node + 1
      break
    }
  }

  // Each node before `end` is an old member, a spare that was picked, or a spare that's lost.
  passed_below = if members.count(node => node < end) < end { some(end) } else { none }
  if filled == 0 { return Plan { needed, passed_below, repair_from } }
  needed.append(earlier_sources(layout, range_id, group, repair_from))
  Plan { group, needed, passed_below, repair_from }
}

// The places that a range's entries from `repair_from` on go to, from the left. A few entries may
// leave some out.
fn named_places(
  layout: Layout,
  range_id: RangeId,
  length: Size,
  repair_from: EntryId,
) -> List<Size> {
  first = max(layout.ranges.at(range_id).first, repair_from)
  entries = layout.end_of(range_id, length) - first
  if entries <= 0 { return [] }

  size = layout.quorums.group_size
  count = min(size, entries + layout.quorums.copies - 1)
  List.filled_by(count, at => Size((first + at) % size)).sorted()
}

// The nodes that are named for those entries before `repair_from` that a move to `group` gives a
// spare.
fn earlier_sources(
  layout: Layout,
  range_id: RangeId,
  group: [NodeId],
  repair_from: EntryId,
) -> List<NodeId> {
  first = layout.ranges.at(range_id).first
  var sources = Set<NodeId>()

  // The stripes repeat once they've gone round the group.
  for entry in first..min(repair_from, first + group.size) {
    named = layout.stripe(entry)
    if stripe_of(group, layout.quorums.copies, entry) != named { sources.extend(named) }
  }

  sources.keys()
}

// The nodes that this plan moves to places that they don't have in `old_group`.
pub fn Plan.newcomers(self, old_group: [NodeId]) -> Set<NodeId> {
  var newcomers = Set<NodeId>()
  group = @group else return newcomers
  for place, node in group {
    if node != old_group[place] { newcomers.add(node) }
  }

  newcomers
}

// The layout with the range moved, once each of its entries is in place.
pub fn Plan.try_move(
  edit self,
  layout: Layout,
  range_id: RangeId,
  length: Size,
  inventory: Inventory,
  lost: Set<NodeId>,
) -> Layout? {
  claim if result is some(moved) { inventory.allows_move(layout, moved, length) }

  group = try @group

  // This may be asked many times, so it starts with the entries that are likeliest to be missing.
  if @obstacle is some(entry)
      and not is_in_place(entry, layout, group, inventory, lost, @repair_from) {
    return none
  }

  for entry in reverse layout.ranges.at(range_id).first..layout.end_of(range_id, length) {
    if not is_in_place(entry, layout, group, inventory, lost, @repair_from) {
      @obstacle = entry
      return none
    }
  }

  layout.regrouped(range_id, group)
}

// The entry has been read, and is on all its nodes in the new group, apart from lost ones that
// stay. An entry before `repair_from` only has to be on the nodes that are new to it.
fn is_in_place(
  entry: EntryId,
  layout: Layout,
  group: [NodeId],
  inventory: Inventory,
  lost: Set<NodeId>,
  repair_from: EntryId,
) -> Bool {
  require group.size == layout.quorums.group_size
  claim if result {
    inventory.covers(entry, layout.nodes_for(entry), nodes_in(group, layout.quorums.copies, entry))
  }

  old_nodes = layout.stripe(entry)
  for at, node in stripe_of(group, layout.quorums.copies, entry) {
    is_excused = node == old_nodes[at] and (entry < repair_from or lost.has(node))
    if not is_excused and not inventory.has_copy(node, entry) { return false }
  }

  entry < repair_from or inventory.payloads.has(entry)
}
