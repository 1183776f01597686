// Where one range of a sealed log should go, given the nodes that are lost, and when it may go
// there.
import ./inventory { Inventory }
import ./layout { EntryId, Layout, NodeId, are_distinct, nodes_in, stripe_of }

pub type Plan {
  // The group that the range is to move to, if it's to move.
  pub readonly group: List<NodeId>? = none,

  // The nodes that this plan depends on: those that are named for an entry, the spares that it
  // picked, and the lost nodes that it would rather have picked.
  pub readonly needed: List<NodeId>,

  // The entry that held up the move when it was last looked at.
  obstacle: EntryId? = none,
}
  claim if @group is some(group) { are_distinct(group) }

pub fn Plan.new(
  layout: Layout,
  range: Size,
  length: Size,
  node_count: Size,
  lost: Set<NodeId>,
) -> Plan {
  old_group = layout.segments[range].group
  places = named_places(layout, range, length)
  var needed = places.map(place => old_group[place])
  vacant = places.filter(place => lost.has(old_group[place]))
  if vacant.is_empty() { return Plan { needed } }

  members = Set.of(old_group)
  var group = copy old_group, filled = 0
  for node in 0..node_count {
    invariant are_distinct(group) and every member in group { members.has(member) or member < node }

    if filled == vacant.size { break }
    if members.has(node) { continue }
    needed.push(node)
    if lost.has(node) { continue }
    group[vacant[filled]] = node
    filled += 1
  }

  if filled == 0 { Plan { needed } } else { Plan { group, needed } }
}

// The places that any of a range's entries go to, from the left. A short range may leave some out.
fn named_places(layout: Layout, range: Size, length: Size) -> List<Size> {
  first = layout.segments[range].first
  entries = layout.end_of(range, length) - first
  if entries == 0 { return [] }

  size = layout.quorums.group_size
  count = min(size, entries + layout.quorums.copies - 1)
  List.filled_by(count, at => Size((first + at) % size)).sorted()
}

// The layout with the range moved, once each of its entries is in place.
pub fn Plan.try_move(
  edit self,
  layout: Layout,
  range: Size,
  length: Size,
  inventory: Inventory,
  lost: Set<NodeId>,
) -> Layout? {
  claim if result is some(moved) { inventory.allows_move(layout, moved, length) }

  group = try @group

  // This is asked at every timeout, so it starts with the entries that are likeliest to be missing.
  if @obstacle is some(entry) and not is_in_place(entry, layout, group, inventory, lost) {
    return none
  }

  for entry in reverse layout.segments[range].first..layout.end_of(range, length) {
    if not is_in_place(entry, layout, group, inventory, lost) {
      @obstacle = entry
      return none
    }
  }

  layout.regrouped(range, group)
}

// The entry has been read, and is on all its nodes in the new group, apart from lost ones that
// stay.
fn is_in_place(
  entry: EntryId,
  layout: Layout,
  group: [NodeId],
  inventory: Inventory,
  lost: Set<NodeId>,
) -> Bool {
  require group.size == layout.quorums.group_size
  claim if result {
    inventory.covers(entry, layout.nodes_for(entry), nodes_in(group, layout.quorums.copies, entry))
  }

  old_nodes = layout.stripe(entry)
  for at, node in stripe_of(group, layout.quorums.copies, entry) {
    is_excused = node == old_nodes[at] and lost.has(node)
    if not is_excused and not inventory.has_copy(node, entry) { return false }
  }

  inventory.payloads.has(entry)
}
